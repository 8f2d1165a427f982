.board {
  position: relative;
  width: min(100cqw, 100cqh * 1104 / 714);
  aspect-ratio: 1104 / 714;
  user-select: none;
}

#board { position: absolute; inset: 0; width: 100%; height: 100%; overflow: visible; cursor: crosshair; touch-action: none }
