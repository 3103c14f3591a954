.welcome {
  display: grid;
  grid-template-columns: minmax(0, min(38rem, 84dvh)) minmax(20rem, 28rem);
  gap: clamp(2rem, 5vw, 4.5rem);
  place-content: center;
  align-items: center;
  min-height: 100dvh;
  padding: 1.5rem 2rem;
}
section { display: grid; gap: 1.1rem }
h1 { margin: 0; font-size: clamp(2.1rem, 4.2vw, 3.3rem); line-height: 1.05 }
.lead { margin: 0; color: var(--dim); font-size: 1.05rem; line-height: 1.55 }

@media (max-width: 760px) {
  .welcome { grid-template-columns: minmax(0, 28rem); gap: 1.25rem; padding: 1.25rem }
  .tank { width: min(68%, 32dvh); margin-inline: auto }
  .lead { font-size: 0.95rem }
}
