.weather { display: grid; grid-template-columns: auto 1fr; align-items: center; gap: 8px; min-height: 2.3rem; margin: 0; font-size: 0.9rem; line-height: 1.25 }
.weather b { color: var(--delft) }
.due b { color: var(--alarm) }
