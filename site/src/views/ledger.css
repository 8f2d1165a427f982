.ledger { display: flex; justify-content: space-between; margin: 0 }
dt { color: var(--faded); font-size: 0.8rem }
dd { margin: 0; font: 700 1.6rem/1.15 var(--font-heading) }

.standing { display: grid; gap: 3px; margin-top: auto }
.standing h2 { margin: 0; font-size: 1.2rem }
.standing progress { width: 100% }

.harvest { display: grid; grid-template-columns: 1.1fr 1fr; gap: 2px 12px; margin: 0; padding: 0; font-size: 0.8rem }
.harvest li { display: flex; align-items: center; gap: 5px; margin: 0; white-space: nowrap }
.harvest b { margin-inline-start: auto }
.swatch { flex: none; width: 10px; height: 10px; border-radius: 3px; background: #529fb0 }
.swatch-field { background: #9bc662 }
.swatch-tulips { background: #f472a6 }
.swatch-cottage { background: #d9622f }

.next { position: sticky; bottom: 0; flex: none; flex-direction: column; gap: 0; height: auto; padding: 8px; font: 700 1.2rem/1.3 var(--font-heading) }
.next small { color: inherit; font: 0.8rem var(--font-sans) }
