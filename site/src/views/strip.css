.strip {
  display: flex;
  align-items: center;
  justify-content: safe center;
  gap: 2px;
  min-height: 102px;
  padding: 6px 20px 24px;
  overflow-x: auto;
}

.leaf {
  position: relative;
  flex: none;
  width: 9px;
  min-width: 0;
  height: 72px;
  padding: 0;
  border-radius: 2px;
  background: linear-gradient(transparent 12%, #f6eedb55 0 88%, transparent 0);
}

.leaf:hover { background: #f6eedbaa; }
.leaf[aria-current="page"] { background: var(--brass); }

.leaf.key {
  width: 108px;
  margin-inline: 3px;
  background: var(--paper);
}

.leaf.fresh { width: 108px; margin-inline: 3px; border: 2px dashed #f6eedb99; background: #f6eedb22; }
:is(.key, .fresh)[aria-current="page"] { box-shadow: 0 0 0 2px var(--card), 0 0 0 5px var(--brass); }
.leaf svg { display: block; width: 100%; height: 100%; }

.leaf span {
  position: absolute;
  top: calc(100% + 5px);
  left: 50%;
  translate: -50%;
  font-size: 0.75rem;
  color: var(--muted-foreground);
  white-space: nowrap;
  visibility: hidden;
}

.key span, .fresh span, .leaf:hover span { visibility: visible; }
.leaf[aria-current="page"] span { visibility: visible; color: var(--brass); font-weight: 700; }
