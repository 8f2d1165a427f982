.gale { position: absolute; inset: 0; width: 100%; height: 100%; background: #08142880; opacity: 0; pointer-events: none; animation: darken 3s }
path { fill: none; stroke: #fff; stroke-linecap: round }
.rain { stroke-opacity: 0.55; stroke-width: 2; animation: blow 1s linear 3 }
.breakers { stroke-width: 6; animation: blow 3s linear }

@keyframes darken { 8%, 65% { opacity: 1 } }
@keyframes blow { to { translate: 1400px 0 } }
