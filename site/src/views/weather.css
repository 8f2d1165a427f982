.weather { flex: none; display: grid; grid-template-columns: auto 1fr; align-items: center; gap: 8px; min-height: 2.3rem; margin: 0; font-size: 0.9rem; line-height: 1.25 }
.weather b { color: var(--delft) }
.due b { color: var(--alarm) }

.news { position: absolute; top: 8px; pointer-events: none }
.news p { margin: 0; padding: 4px 14px; border-radius: 10px; background: #0d2a5c; color: #fff; font: 700 1.05rem var(--font-heading) }
