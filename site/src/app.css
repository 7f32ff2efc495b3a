.gallery {
  display: grid;
  grid-template: auto minmax(min-content, 1fr) auto / minmax(0, 1fr);
  min-height: 100dvh;
  background: radial-gradient(ellipse 60% 70% at 50% 25%, #28564d, transparent), var(--background);
}

main {
  display: flex;
  gap: 20px;
  padding: 4px 20px 12px;
}

.exhibit {
  container-type: inline-size;
  display: flex;
  flex: 1;
  flex-direction: column;
  gap: 10px;
  min-width: 0;
}

footer { background: var(--card); border-top: 3px solid #7a5a22; }

@media (max-width: 900px) {
  main { flex-direction: column; gap: 12px; padding-inline: 12px; }
  .exhibit { flex: none; }
  .gallery { display: flex; flex-direction: column; }
  footer { display: contents; }
}
