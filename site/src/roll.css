.roll {
  position: relative;
  height: 7.6rem;
  overflow: hidden;
  border: 1px solid var(--line);
  border-radius: var(--radius);
  background: #00000038;
}
.roll > *, .note { position: absolute }
.coda { inset-block: 0; right: 0; border-left: 1px dashed var(--line); background: #00000030 }
.now { inset-block: 0; background: #ffffff12; transition: left 0.4s }
.notes { inset: 0.8rem 0 1.7rem }

.note {
  height: 5px;
  border-radius: 3px;
  background: linear-gradient(90deg, var(--seat) 10%, color-mix(in srgb, var(--seat) 25%, transparent));
  opacity: 0.5;
  transform-origin: left;
  transition: opacity 0.5s;
  animation: ring 0.9s ease-out;
}
.note.counting { opacity: 1; box-shadow: 0 0 8px color-mix(in srgb, var(--seat) 45%, transparent) }

.earned { bottom: 0.2rem; color: var(--seat); font-size: 0.75rem; text-align: center }
.earned.loss { color: var(--clash) }
p {
  inset: 0;
  display: grid;
  place-content: center;
  margin: 0;
  padding: 1rem;
  color: var(--dim);
  font: italic 1rem var(--font-heading);
  text-align: center;
}

.thumbnail { width: 100%; border-radius: 8px; background: #00000048 }
.thumbnail rect { fill: var(--seat); opacity: 0.85 }

@keyframes ring { from { transform: scaleX(0) } }

@media (max-width: 760px) {
  .roll { height: 5.5rem }
  .notes { bottom: 0.5rem }
  .note { height: 4px }
  .earned { display: none }
}
