.atlas { --ink: #3b2f22; width: min(96cqw, 96cqh * 1164 / 754); box-shadow: 0 8px 30px #06233888; animation: appear 0.8s }
path { stroke-linecap: round; stroke-linejoin: round }
text { fill: var(--ink); font-family: var(--font-heading); text-anchor: middle }

.paper { fill: #f3e9cf }
.frame { fill: #dfe6d6; stroke: var(--ink); stroke-width: 2 }
.shoals { fill: none; stroke: var(--ink); stroke-opacity: 0.5; stroke-width: 1.6; stroke-dasharray: 0 7 }
.ripple { fill: none; stroke: #8ba8a6 }
.calm { fill: none; stroke: #dfe6d6 }
.compass circle { fill: none; stroke: var(--ink) }
.compass path { stroke: var(--ink) }
.sea-name { font-size: 26px; font-style: italic; letter-spacing: 3px; opacity: 0.7 }

.margins { stroke-width: 40; clip-path: url(#dry) }
.lands { stroke-width: 0 }
.ring { color: var(--tint); fill: currentColor; stroke: currentColor; transition: color 0.2s; animation: appear 0.7s }
.dimmed { color: color-mix(in srgb, var(--tint) 25%, #dfe6d6) }
.parcels { fill: var(--lines); stroke: var(--lines); opacity: 0.16; animation: appear 0.7s }
.parcels-0 { --lines: url(#parcels-0) }
.parcels-1 { --lines: url(#parcels-1) }
.parcels-2 { --lines: url(#parcels-2) }
.parcel, .hill { fill: none; stroke: var(--ink) }
.dike { fill: none; stroke: var(--ink); stroke-width: 11 }
.road { fill: none; stroke: #f3e9cf; stroke-width: 7 }
.stones { fill: none; stroke: var(--ink); stroke-width: 4.5; stroke-dasharray: 0 8 }
.junctions { fill: #f3e9cf }
.dunes, .mound { fill: #f3e9cf; stroke: var(--ink); stroke-width: 2 }
.church { fill: var(--ink); stroke: var(--ink) }
.openings { stroke: #f3e9cf; stroke-width: 2.2 }
.mill { fill: var(--ink); stroke: var(--ink); stroke-width: 1.5; opacity: 0.6 }

.ring-label { animation: appear 0.7s }
.ring-label circle { fill: var(--ink) }
.order { fill: #faf5e8; font-size: 18px; font-weight: 700 }
.name, .year { paint-order: stroke; stroke: #faf5e8aa; stroke-width: 3; stroke-linejoin: round }
.name { font-size: 20px; font-style: italic; font-weight: 700 }
.year { font-size: 14px }

@keyframes appear { from { opacity: 0 } }
