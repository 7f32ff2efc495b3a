.transport {
  display: flex;
  flex-wrap: wrap;
  align-items: center;
  gap: 8px 12px;
  max-width: 1240px;
  margin-inline: auto;
  padding: 10px 20px 6px;
}

.play[aria-pressed="true"] { background: var(--paper); color: var(--ink); }

input { flex: 1 1 160px; width: auto; }

#counter {
  min-width: 7.5em;
  text-align: end;
  font-variant-numeric: tabular-nums;
}

@media (max-width: 900px) {
  .transport { width: 100%; margin-top: auto; padding: 8px 12px; border-top: 3px solid #7a5a22; background: var(--card); }
  button { flex: auto; }
}

/* On an upright phone these stay in reach, so the drawing needn't be scrolled away to play it. */
@media (max-width: 900px) and (min-height: 600px) {
  .transport { position: sticky; bottom: 0; order: 1; row-gap: 4px; }
}
