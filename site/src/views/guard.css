.post {
  display: flex;
  flex: none;
  flex-direction: column;
  align-items: center;
  justify-content: end;
  gap: 14px;
  width: 230px;
}

#remark {
  position: relative;
  margin: 0;
  padding: 12px 15px;
  border-radius: 16px;
  background: var(--paper);
  color: var(--ink);
  font: 1.08rem/1.3 var(--font-heading);
}

#remark::after {
  content: "";
  position: absolute;
  inset: calc(100% - 8px) auto auto 50%;
  width: 14px;
  height: 14px;
  background: inherit;
  rotate: 45deg;
}

#guard { flex: none; width: min(210px, 26dvh); padding: 0; background: none; opacity: 1; }
#guard svg { width: 100%; height: auto; stroke: #10161f; stroke-width: 3; overflow: visible; }

.shadow { fill: #0005; stroke: none; }
.navy { fill: #2b4078; }
.blue { fill: #4266b8; }
.black { fill: #1c2230; }
.white { fill: #fff; }
.brass { fill: var(--brass); stroke-width: 2; }
.skin { fill: #e9b48c; }
.nose { fill: #dd8d72; }
.whiskers { fill: #ebe7df; }
.lens { fill: #7d8696; }
.shut-eye { fill: none; stroke-width: 4.5; }

.head { transform-origin: 125px 150px; transition: rotate 150ms; }
.watching .head { rotate: -6deg; }
.blinking .head { rotate: 5deg; }
.watching .lens { fill: #fff3b8; filter: drop-shadow(-8px 0 8px #ffe680); }

@media (prefers-reduced-motion: no-preference) {
  .watching .pupil { animation: double-take 700ms; }
}

@keyframes double-take {
  20%, 45% { translate: 12px 0; }
  60% { translate: 0 0; }
}

@media (max-width: 900px) {
  .post { flex-direction: row; width: auto; }
  #guard { width: 76px; }
  #remark { font-size: 1rem; }
  #remark::after { inset: calc(50% - 7px) -6px auto auto; }
}
