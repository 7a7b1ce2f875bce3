.easel { grid-area: easel; container-type: size; display: grid; place-items: center }

/* The board is exactly the room's shape, so a pointer's place on it gives the square. */
.board {
  position: relative;
  width: min(100cqw, 100cqh * var(--columns) / var(--rows));
  aspect-ratio: var(--columns) / var(--rows);
  box-shadow: 0 0 0 3px #2e3363, 0 12px 18px #0007;
  touch-action: none;
  user-select: none;
}

.squares { position: absolute; inset: 0; display: grid; grid-template: repeat(var(--rows), 1fr) / repeat(var(--columns), 1fr) }
button { width: auto; min-width: 0; height: auto; min-height: 0; padding: 0; border-radius: 0; cursor: crosshair; touch-action: none }
button:focus-visible { outline: 3px solid var(--ink); outline-offset: -3px; box-shadow: inset 0 0 0 6px var(--rewind) }

@media (hover: hover) {
  button:hover { background: #ffbe3d40 }
}
