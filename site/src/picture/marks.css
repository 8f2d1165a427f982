path { stroke-linecap: round; stroke-linejoin: round }
.cursor { fill: #ffffff22; stroke: #fff; stroke-width: 2.5 }
.would-drain { fill: #b9ec6f; fill-opacity: 0.5; stroke: #e9ffc9; stroke-opacity: 0.7 }
.would-flood { fill: #d3123a; fill-opacity: 0.7; stroke: #ffe2d9; stroke-width: 1.5 }
.unchained { fill: #5b21b6; fill-opacity: 0.8; stroke: #eadcff }
.wave, .link { fill: none; stroke: #fff; stroke-width: 2 }
.edge { fill: none; stroke: #0b3d91; stroke-width: 2.2 }
.drop { fill: #1565e0; stroke: #fff; stroke-width: 1.5 }
.would-break { fill: #ffe14d; stroke: #0d2a5c; stroke-width: 2 }
.bolt { fill: #0d2a5c; stroke: none }
.foam { fill: #ffffff88; stroke: #fff; stroke-width: 4; stroke-dasharray: 5 6; animation: burst 0.8s ease-out 3 }
.clods { stroke: #457a3c; stroke-width: 6 }
.sketch { fill: none; opacity: 0.8 }
.sketch-dike { stroke: #fff3c9; stroke-width: 20 }
.sketch-stone { stroke: #dde2e8; stroke-width: 28 }
.sketch-ditch { stroke: #c5efff; stroke-width: 10 }
.cross { stroke: #fff; stroke-width: 4.5; filter: drop-shadow(0 0 2px #7a1408) }
.depth { fill: #fff; paint-order: stroke; stroke: #123a52; stroke-width: 4; stroke-linejoin: round; font-size: 16px; font-weight: 700; text-anchor: middle }
.chain { fill: none; stroke: #fff36b; stroke-opacity: 0.6; stroke-width: 16 }
.sinking { fill: #ffb020; stroke: #5c3200; stroke-width: 1.3 }
.suggestion { fill: none; stroke: #1d4788; stroke-width: 5; stroke-linecap: round; stroke-dasharray: 0 12; animation: march 1s linear infinite }

@keyframes burst { from { scale: 0.3 } 70% { scale: 1.6 } }
@keyframes march { to { stroke-dashoffset: -12 } }
