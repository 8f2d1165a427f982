.section { display: block; width: 100%; max-width: 26rem; border-radius: 8px; background: #e2eff1 }
rect { shape-rendering: crispEdges }
.water { fill: #58a9c9 }
.sand { fill: #d5c594 }
.clay { fill: #8a6f4d }
.grass { fill: #6ea94f }
.wanted { opacity: 0.3 }
.sea-level { stroke: #1d4788; stroke-opacity: 0.45; stroke-dasharray: 3 3 }
text { fill: #1d4788; font-size: 9.5px; text-anchor: end }
