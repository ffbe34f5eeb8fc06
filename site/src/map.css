.map {
  position: relative;
  align-self: start;
  aspect-ratio: 8 / 5;
  overflow: hidden;
  outline: none;
  cursor: crosshair;
  touch-action: none;
  user-select: none;
  border-radius: 10px;
  background: #b4c783;
  box-shadow: 0 2px 14px #3a2a1040;
}

canvas {
  position: absolute;
  inset: 0;
  width: 100%;
  height: 100%;
}

/* The light turns to sunset once the last bale has stopped. */
.map::after {
  content: "";
  position: absolute;
  inset: 0;
  background: linear-gradient(110deg, #ff9a3c55, #4a2a7055);
  opacity: 0;
  transition: opacity 1.2s;
}

.map.evening::after { opacity: 1 }

/* A tall map is drawn with east at the top. It leaves room below for the Push button. */
@media (max-width: 600px) and (orientation: portrait) {
  .map {
    width: min(100%, max(15rem, (100svh - 12.5rem) * 5 / 8));
    aspect-ratio: 5 / 8;
    justify-self: center;
  }
}
