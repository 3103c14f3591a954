.shelf { display: grid; grid-template-columns: minmax(0, 1fr); gap: 0.8rem; max-width: 52rem; margin-inline: auto; padding: 1rem 1.5rem 2rem }
header { display: flex; align-items: center; gap: 0.8rem }
h1 { margin: 0; font-size: 1.9rem }
.empty { color: var(--dim) }

ul { display: grid; grid-template-columns: minmax(0, 1fr); gap: 0.5rem; margin: 0; padding: 0; list-style: none; outline: none }
li {
  position: relative;
  display: grid;
  grid-template-columns: 9rem minmax(0, 1fr) auto;
  gap: 0.3rem 1rem;
  align-items: center;
  margin: 0;
  padding: 0.6rem;
  border: 1px solid var(--line);
  border-radius: 14px;
  background: var(--panel);
}
h2 { margin: 0; font-size: 1.25rem; overflow-wrap: anywhere }

/* A press anywhere in the row opens its piece. */
.open { position: static; font: inherit; text-align: start; white-space: normal }
.open::after { content: ""; position: absolute; inset: 0 }
li:has(.open:hover) { border-color: var(--lamp) }

.about p { display: flex; flex-wrap: wrap; align-items: center; gap: 0.1rem 0.8rem; margin: 0.15rem 0 0 }
.player { color: var(--seat) }
.player b { color: var(--ink) }
.actions { position: relative; display: flex; justify-self: end }
.actions button { min-height: 2.5rem; color: var(--dim) }

.renaming { width: 26rem; max-width: calc(100vw - 1.5rem) }
.renaming p { margin: 0 }

@media (max-width: 560px) {
  .shelf { padding: 0.5rem 0.6rem 1.5rem }
  li { grid-template-columns: 6.5rem minmax(0, 1fr); column-gap: 0.7rem; padding-bottom: 0.1rem }
  .actions { grid-column: 1 / -1 }
}
