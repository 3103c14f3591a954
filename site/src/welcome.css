.welcome {
  display: grid;
  grid-template-columns: minmax(0, min(38rem, 84dvh)) minmax(20rem, 28rem);
  gap: clamp(2rem, 5vw, 4.5rem);
  place-content: center;
  align-items: center;
  min-height: 100dvh;
  padding: 1.5rem 2rem;
}
section { display: grid; gap: 1.1rem }
h1 { margin: 0; font-size: clamp(2.1rem, 4.2vw, 3.3rem); line-height: 1.05 }
.lead { margin: 0; color: var(--dim); font-size: 1.05rem; line-height: 1.55 }

form { display: grid; gap: 1.1rem }
fieldset { display: grid; gap: 0.4rem; margin: 0; padding: 0; border: 0 }
legend { margin-bottom: 0.4rem; padding: 0; color: var(--dim); font-weight: 400 }
label {
  display: flex;
  align-items: center;
  gap: 0.8rem;
  padding: 0.5rem 0.9rem;
  border: 1px solid var(--line);
  border-radius: var(--radius);
  background: var(--panel);
  cursor: pointer;
}
label:has(:checked) { border-color: var(--lamp); background: #f2bd6614 }
label b { display: block; font: 1.15rem/1.25 var(--font-heading) }
label small { color: var(--dim) }
label .record { display: block; margin-top: 0.1rem; color: var(--lamp) }
.primary { min-width: 9rem }
.row > :global(button) { min-height: 2.75rem }

@media (max-width: 760px) {
  .welcome { grid-template-columns: minmax(0, 28rem); gap: 1rem; padding: 1rem }
  .tank { width: min(68%, 30dvh); margin-inline: auto }
  section, form { gap: 0.7rem }
  .lead { font-size: 0.9rem; line-height: 1.4 }
  fieldset { grid-template-columns: 1fr 1fr }
  label { align-items: start; gap: 0.5rem; padding: 0.45rem 0.6rem }
  label small { display: block; font-size: 0.72rem; line-height: 1.25 }
}
