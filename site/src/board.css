.board {
  position: absolute;
  inset: 0;
  width: 100%;
  height: 100%;
  touch-action: pinch-zoom;
  user-select: none;
  -webkit-user-select: none;
}
