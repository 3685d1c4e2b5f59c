.stage {
  position: relative;
  aspect-ratio: 1;
  border-radius: 50%;
  cursor: pointer;
  user-select: none;
  touch-action: manipulation;
  -webkit-tap-highlight-color: transparent;
}

.wall, .carriage, svg { position: absolute; inset: 0; width: 100%; height: 100%; pointer-events: none }
.wall { will-change: transform; filter: drop-shadow(0 1px 0 #fff6) drop-shadow(0 6px 14px #3b210a40) }
.carriage { perspective: 220vmin; will-change: rotate }

.sheet {
  filter: drop-shadow(0 0 1.2vmin #000c);
  will-change: rotate;
  animation: arrive 0.3s ease-out;
}

@keyframes arrive { from { opacity: 0; scale: 1.12 } }

/* A finished wall is wiped clean, and the light passes over it once. */
.finished { cursor: auto }

.finished::after {
  content: "";
  position: absolute;
  inset: 1.5%;
  border-radius: 50%;
  background: linear-gradient(115deg, #fff0 42%, #fffa 50%, #fff0 58%) 0 0 / 350% 100% no-repeat;
  animation: polish 1.6s ease-in-out;
}

@keyframes polish { from { background-position: 100% 0 } }
