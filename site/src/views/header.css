header {
  display: flex;
  flex-wrap: wrap;
  align-items: center;
  gap: 4px 28px;
  padding: 10px 20px;
}

h1 { margin: 0; font-size: 1.7rem; font-weight: 600; }

/* The last word has crept out of line. */
h1 em { display: inline-block; color: var(--brass); rotate: -5deg; translate: 2px -2px; }

p { margin: 6px 0 0; color: #c3d2cd; }
.row { --gap: 4px; }

@media (max-width: 1150px) {
  p { display: none; }
}

@media (max-width: 900px) {
  header { padding-inline: 12px; }
  h1 { font-size: 1.4rem; }
}
