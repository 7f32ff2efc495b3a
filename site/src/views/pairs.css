.pairs {
  width: min(100vw - 24px, max(720px, 300dvh - 1140px), 1500px);
  max-width: none;
  max-height: calc(100dvh - 24px);
  margin-block: 12px auto;
  padding: 16px 20px;
}

.top { display: flex; flex-wrap: wrap; align-items: center; gap: 4px 24px; }
.top h2 { margin: 0; font: 600 1.3rem var(--font-heading); }
.top .primary { margin-inline-start: auto; }
.sheets { display: grid; grid-template-columns: 1fr 1fr; gap: 6px 14px; }
.below { display: flex; align-items: start; gap: 14px; margin-top: 10px; }
#preview { display: grid; flex: none; gap: 2px; width: 240px; margin-inline: auto; padding: 0; text-align: center; }
#preview svg { width: 240px; height: auto; border-radius: 6px; background: var(--paper); }
.prompt { display: flex; flex-wrap: wrap; align-items: center; gap: 4px 10px; min-height: 36px; margin: -8px 0 6px; outline: none; }
.prompt p { margin: 0; }

@media (max-width: 700px) {
  .pairs { padding: 12px; }
  .top h2 { font-size: 1.05rem; }
  .top :global([role="tablist"]) { order: 1; }
  .prompt { min-height: 68px; }
  .prompt p { width: 100%; }
  .sheets { grid-template-columns: 1fr; }
  .below { flex-direction: column; align-items: stretch; }
}
