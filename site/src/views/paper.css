.wall {
  container-type: size;
  display: grid;
  place-items: center;
  flex: 1;
}

.frame {
  --molding: 12px;
  position: relative;
  box-sizing: content-box;
  width: min(100cqw - 2 * var(--molding), 1.5 * (100cqh - 2 * var(--molding)));
  padding: var(--molding);
  border-radius: 4px;
  background: linear-gradient(135deg, #f0d083, #b3822c 35%, #e3b653 60%, #94671e);
  box-shadow: inset 0 0 0 2px #7a5210, inset 0 0 0 5px #f6df9f80, 0 12px 30px #0008;
}

#paper {
  display: block;
  width: 100%;
  background: var(--paper);
  outline: 2px solid #7a5210;
  touch-action: none;
  user-select: none;
}

#guide { opacity: 0.28; }
#guide :global(.edge) { stroke: var(--pencil); }
.editable { cursor: crosshair; }

.trail {
  fill: none;
  stroke: var(--pencil);
  stroke-width: 4;
  stroke-dasharray: 1 12;
  opacity: 0.6;
}

/* These lie over the ink, so that a stroke that's covered shows as gathered too. */
#gathered { fill: none; stroke: var(--highlight); stroke-opacity: 0.35; }

#lasso {
  fill: var(--highlight);
  fill-opacity: 0.1;
  stroke: var(--highlight);
  stroke-width: 2.5;
  stroke-dasharray: 7 7;
  vector-effect: non-scaling-stroke;
}

/* The guard's torch shines in from the right, and dims gently while he blinks. */
.night {
  position: absolute;
  inset: var(--molding);
  background: conic-gradient(at 112% 72%, #5a68a8 245deg, #5a68a800 256deg 301deg, #5a68a8 312deg);
  background-color: #fff8d8;
  mix-blend-mode: multiply;
  pointer-events: none;
  transition: background-color 200ms;
}

@media (prefers-reduced-motion: no-preference) {
  .night.unwatched { background-color: #9aa4d2; }
}

@media (max-width: 900px) {
  .wall { flex: none; width: 100%; max-height: 85dvh; aspect-ratio: 1.47; }
  .frame { --molding: 6px; }
}
