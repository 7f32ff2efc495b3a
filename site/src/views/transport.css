.transport {
  display: flex;
  flex-wrap: wrap;
  align-items: center;
  gap: 8px 12px;
  max-width: 1240px;
  margin-inline: auto;
  padding: 10px 20px 6px;
}

.play[aria-pressed="true"] { background: var(--paper); color: var(--ink); }

input { flex: 1 1 160px; width: auto; }

#counter {
  min-width: 7.5em;
  text-align: end;
  font-variant-numeric: tabular-nums;
}
