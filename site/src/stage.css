.stage {
  position: relative;
  aspect-ratio: 1;
  border-radius: 50%;
  cursor: pointer;
  user-select: none;
  touch-action: manipulation;
  -webkit-tap-highlight-color: transparent;
}

.wall, .carriage, svg { position: absolute; inset: 0; width: 100%; height: 100%; pointer-events: none }
.wall { filter: drop-shadow(0 1px 0 #fff6) drop-shadow(0 6px 14px #3b210a40) }
.carriage { perspective: 220vmin; will-change: rotate }

.sheet {
  filter: drop-shadow(0 0 1.2vmin #000c);
  will-change: rotate;
  animation: arrive 0.3s ease-out;
}

@keyframes arrive { from { opacity: 0; scale: 1.12 } }
