/* The host is always amber, whichever seat is theirs. */
.host-second { --first: var(--moon); --second: var(--lamp) }

.room {
  --tank-size: max(24rem, 100dvh - 13rem);
  display: grid;
  grid-template-columns: minmax(0, 1fr);
  gap: 0.6rem;
  align-content: start;
  max-width: 92rem;
  margin-inline: auto;
  padding: 0.5rem 1.5rem 1rem;
}

header { display: flex; align-items: center; gap: 0.25rem }
h1 { margin: 0 1rem 0 0; font-size: 1.35rem; white-space: nowrap }
.turn { margin: 0; color: var(--dim); white-space: nowrap }
.tools { display: flex; gap: 0.25rem; margin-inline-start: auto }
.tools button { background: none; color: var(--dim) }
.tools button:hover, .tools [aria-pressed="true"] { color: var(--ink) }

@media (max-width: 760px) {
  .room { --tank-size: max(15rem, 100dvh - 26rem); gap: 0.2rem; padding: 0.2rem 0.6rem 1rem }
  h1 { position: absolute; clip-path: inset(50%) }
  .turn { padding-left: 0.5rem }
}
