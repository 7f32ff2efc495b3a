.sheet { position: relative; margin: 0; }
.sheet svg { display: block; width: 100%; border-radius: 6px; background: var(--paper); user-select: none; }
figcaption { position: absolute; top: 6px; left: 12px; margin: 0; color: var(--ink); font-weight: 600; pointer-events: none; }

path { fill: none; }
.stroke { cursor: pointer; }
.halo { stroke: transparent; }
.rim { stroke: oklch(0.48 0.16 var(--hue)); }
.core { stroke: oklch(0.82 0.13 var(--hue)); }
.fading .rim { stroke: #9b978c; }
.fading .core { stroke: #e4dfd2; }
.lit .halo, .stroke:hover .halo { stroke: #2b2a3355; }
.stroke.picked .halo { stroke: var(--ink); }

text {
  fill: var(--ink);
  stroke: #fff;
  stroke-width: 7;
  stroke-linejoin: round;
  paint-order: stroke;
  font-size: 26px;
  font-weight: 700;
  text-anchor: middle;
  dominant-baseline: central;
}

.links { display: flex; flex-wrap: wrap; gap: 6px; margin: 0; padding: 0; list-style: none; outline: none; }
li { display: flex; align-items: center; gap: 5px; margin: 0; padding: 4px 7px; border-radius: 8px; background: var(--muted); }
li.lit { background: #46776d; }
strong { color: var(--brass); }
li button { width: 34px; height: 34px; min-height: 0; padding: 3px; border-radius: 6px; background: var(--paper); }
li button[aria-pressed="true"] { box-shadow: 0 0 0 3px var(--brass); }
li svg { width: 100%; height: 100%; overflow: visible; }
