.shadow { fill: #10302a38 }

.cloth { fill: #b9ad98; stroke: #6a5540; stroke-width: 0.7 }
.stock { stroke: #3a2d22; stroke-width: 1.8; stroke-linecap: round }
.turning .cloth { fill: #fffaf0 }
.turning .sails { animation: turn 5s linear infinite }

.house .wall { fill: #2f6b4f }
.house .roof { fill: #d9622f }
.house.kind-1 .wall { fill: #f5ead2 }
.house.kind-1 .roof { fill: #bd4530 }
.house.kind-2 .wall { fill: #a9543b }
.house.kind-2 .roof { fill: #4d5a6b }

.pile { fill: #cf9247; stroke: #2e1a0b; stroke-width: 1.4; stroke-linejoin: round }
.splinters { fill: #fdeec9 }

.lift circle { fill: #1d4788; stroke: #fff; stroke-width: 1.5 }
.lift.idle circle { fill: #c2371f }
.lift text { fill: #fff; font: 700 11px var(--font-sans); text-anchor: middle }

@keyframes turn { to { rotate: -360deg } }
