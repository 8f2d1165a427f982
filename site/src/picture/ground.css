.verge, .pond, .plot {
  visibility: hidden;
  opacity: 0;
  transition: 0.9s ease-in-out;
  transition-property: opacity, visibility, scale, translate;
}

.verge { fill: #6b9a4c }
.pond { fill: #5aa5b8; stroke: #5aa5b8; stroke-width: 20; stroke-linejoin: round; scale: 0.3 }
.pond.shown { scale: 0.8 }
.shown { visibility: visible; opacity: 1 }
.drowned { visibility: visible; opacity: 0.16 }
.hollow { fill: #1d5c80; opacity: 0.3 }

.bank { fill: #6b5337 }
.soil { stroke: #5d8a45; stroke-width: 1; stroke-linejoin: round }
.shade { fill: #123c36; transition: opacity 0.9s }
.lawn { fill: #8fbd5f }
.bed { fill: #58853f }
.field.kind-0 { fill: #9bc662 }
.field.kind-1 { fill: #b3d16e }
.field.kind-2 { fill: #e3cd6b }
.field.kind-3 { fill: #89ba5a }
.field.kind-4 { fill: #c9d173 }
.furrows { stroke: #4c5f22; stroke-opacity: 0.17; stroke-width: 2; stroke-linecap: round }

.tulips { stroke: var(--first); stroke-width: 7; stroke-linecap: round; stroke-dasharray: 0.1 5.2; animation: bloom 1.6s }
.tulips path + path { stroke: var(--second) }
.tulips.kind-0 { --first: #e23b3b; --second: #f2554a }
.tulips.kind-1 { --first: #ffd23f; --second: #ff9a2e }
.tulips.kind-2 { --first: #f472a6; --second: #ffd9e6 }
.tulips.kind-3 { --first: #a468d1; --second: #e685c4 }
.tulips.kind-4 { --first: #e23b3b; --second: #ffd23f }

@keyframes bloom { from { stroke-width: 0 } }
