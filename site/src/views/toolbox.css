.toolbox {
  display: flex;
  flex: none;
  flex-direction: column;
  justify-content: center;
  gap: 10px;
  width: 156px;
}

fieldset { margin: 0; padding: 0; border: 0; }

legend {
  margin-bottom: 4px;
  padding: 0;
  font-size: 0.72rem;
  letter-spacing: 0.1em;
  text-transform: uppercase;
  color: var(--muted-foreground);
}

.choices { display: grid; grid-template-columns: 1fr 1fr; gap: 6px; }
.helpers { display: grid; gap: 6px; }

.choice {
  flex-direction: column;
  gap: 2px;
  line-height: 1.2;
  height: 52px;
  padding: 0;
  background: var(--card);
}

.choice:hover { background: var(--accent); }
.choice[aria-pressed="true"] { background: var(--brass); color: var(--ink); }
.dab { width: 44px; height: 22px; border-radius: 5px; background: var(--paper); }
.swatches { display: grid; grid-template-columns: repeat(3, 1fr); gap: 10px; padding: 5px 0; }
.swatch { justify-self: center; width: 32px; height: 32px; min-height: 0; border-radius: 50%; }
.swatch[aria-pressed="true"] { box-shadow: 0 0 0 2px var(--background), 0 0 0 5px var(--brass); }

@media (max-width: 900px) {
  .toolbox { order: 1; width: auto; gap: 6px; }
  .choices { grid-template-columns: repeat(4, 1fr); }
  .helpers { grid-template-columns: 1fr 1fr; }
  .swatches { grid-template-columns: repeat(6, 1fr); }
  legend { position: absolute; opacity: 0; pointer-events: none; }
}
