.reeve { min-height: 8.5rem; padding: 10px 14px; border: 1px solid var(--rule); border-radius: 10px; background: #fff }
h2 { margin: 0 0 2px; color: var(--delft); font-size: 1.2rem }
p { line-height: 1.4 }
.urgent { border-color: var(--alarm) }
.urgent h2 { color: var(--alarm) }

@media (width < 960px) { .reeve { min-height: 0 } }
