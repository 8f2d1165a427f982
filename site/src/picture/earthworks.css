path { stroke-linecap: round; stroke-linejoin: round }
.dikes, .ditches { fill: none }

.dike-shadow { stroke: #12384533; stroke-width: 36; translate: 1px 7px }
.dike-foot { stroke: #8d8e7f; stroke-width: 32; translate: 0 3px }
.dike-face { stroke: #457a3c; stroke-width: 28 }
.dike-crest { stroke: #6ea94f; stroke-width: 19; translate: 0 -4px }
.dike-road, .dike-junctions { stroke: #f0e3b8; stroke-width: 4; translate: 0 -5px }
.dike-junctions { fill: #f0e3b8 }

.faced { fill: url(#masonry) }
.facing { stroke: url(#masonry); stroke-width: 34; stroke-linecap: butt }
.block { fill: #b4b9c0 }
.joints { fill: none; stroke: #4c535e; stroke-width: 1.3 }

.dune-foot { fill: #c4aa72; stroke: #c9b27c; stroke-width: 14; translate: 0 3px }
.dune { fill: #eddcaa; stroke: #eddcaa; stroke-width: 12 }
.marram { fill: none; stroke: #7f9a4e; stroke-width: 1.3 }
.mound-foot { fill: #457a3c; stroke: #457a3c; stroke-width: 14; translate: 0 3px }
.mound { fill: #8fc362; stroke: #8fc362; stroke-width: 10; translate: 0 -3px }

.ditch-bank { stroke: #3f6b3a; stroke-width: 14 }
.ditch { stroke-width: 9 }
.running { stroke: #58b4dc }
.stagnant { stroke: #8a7a55 }
.current { stroke: #fff; stroke-opacity: 0.85; stroke-width: 2; stroke-dasharray: 3 11; animation: run 0.9s linear infinite }
.outfall { fill: none; stroke: #fff; stroke-width: 2; animation: ripple 2s ease-out infinite }
.outfall + .outfall { animation-delay: -1s }

@keyframes run { to { stroke-dashoffset: -14 } }
@keyframes ripple { from { scale: 0.2 } to { opacity: 0 } }
