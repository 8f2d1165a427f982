.shoal { stroke-width: 16; stroke-opacity: 0.4; stroke-linejoin: round }
.depth-3 { fill: #357c9b; stroke: #357c9b; stroke-width: 30 }
.depth-2 { fill: #529fb0; stroke: #529fb0 }
.depth-1 { fill: #86c3c0; stroke: #86c3c0 }
.sandbank { fill: #c9d8bd; opacity: 0.45; animation: tide 9s steps(40) infinite alternate }
.grid { fill: none; stroke: #fff; stroke-opacity: 0.13 }
.waves { fill: none; stroke: #fff; stroke-opacity: 0.16; stroke-width: 1.5; stroke-linecap: round }
.boat { animation: sail 24s ease-in-out infinite alternate }

@keyframes tide { from { opacity: 0.6 } to { opacity: 0 } }
@keyframes sail { to { transform: translateX(46px) } }
