.plaque, .placing, form, label {
  display: flex;
  flex-direction: row;
  align-items: center;
  gap: 6px;
  margin: 0;
  white-space: nowrap;
}

.plaque, .placing { flex-wrap: wrap; justify-content: center; gap: 6px 16px; }
.plaque { min-height: 36px; outline: none; }

h2 {
  position: relative;
  font-family: var(--font-heading);
  margin: 0;
  padding: 5px 18px;
  border-radius: 3px;
  background: linear-gradient(#efd08a, #cfa043);
  box-shadow: inset 0 0 0 1px #7a5210, 0 2px 5px #0006;
  font-size: 1rem;
  color: #3a2705;
}

input { width: 3.8em; height: 30px; min-height: 0; padding-block: 0; text-align: center; }
form button { align-self: center; margin: 0; }

/* Two rows are kept free, so that nothing below jumps as the pages go by. */
@container (max-width: 640px) {
  .plaque { align-content: start; min-height: 76px; }
  .wide { margin-inline: 15%; }
}
