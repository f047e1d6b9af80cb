.board { touch-action: pinch-zoom }
