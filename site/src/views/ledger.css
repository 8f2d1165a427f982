.ledger { display: flex; justify-content: space-between; margin: 0 }
dt { color: var(--faded); font-size: 0.8rem }
dd { margin: 0; font: 700 1.6rem/1.15 var(--font-heading) }
