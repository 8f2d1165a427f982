#board {
  position: relative;
  width: min(100cqw, 100cqh * 1104 / 714);
  aspect-ratio: 1104 / 714;
  cursor: crosshair;
  touch-action: none;
  user-select: none;
}
