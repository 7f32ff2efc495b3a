.gallery {
  display: grid;
  grid-template: auto minmax(min-content, 1fr) auto / minmax(0, 1fr);
  min-height: 100dvh;
  background: radial-gradient(ellipse 60% 70% at 50% 25%, #28564d, transparent), var(--background);
}

header {
  display: flex;
  flex-wrap: wrap;
  align-items: center;
  gap: 4px 28px;
  padding: 10px 20px;
}

h1 { margin: 0; font-size: 1.7rem; font-weight: 600; }

/* The last word has crept out of line. */
h1 em { display: inline-block; color: var(--brass); rotate: -5deg; translate: 2px -2px; }

main {
  display: flex;
  gap: 20px;
  padding: 4px 20px 12px;
}

.exhibit {
  display: flex;
  flex: 1;
  flex-direction: column;
  gap: 10px;
  min-width: 0;
}

footer { background: var(--card); border-top: 3px solid #7a5a22; }

@media (max-width: 900px) {
  header { padding-inline: 12px; }
  h1 { font-size: 1.4rem; }
  main { flex-direction: column; gap: 12px; padding-inline: 12px; }
  .exhibit { flex: none; }
}
