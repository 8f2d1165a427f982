h2 { color: var(--delft); font-size: 1.4rem; outline: none }
.help { width: 52rem }
.help ol { display: grid; gap: 4px; margin: 0 0 14px; padding-inline-start: 1.3rem; list-style: decimal }
.help :global(dl.shortcuts) { display: block; columns: 15rem; column-gap: 2rem }
