header { display: flex; align-items: center; gap: 0.25rem }
h1 { margin: 0 1rem 0 0; font-size: 1.35rem; white-space: nowrap }

/* If the label has to go under the turn, the two are still no higher than the buttons. */
.standing { display: flex; flex-wrap: wrap; align-items: center; gap: 0 0.6rem }
.standing .badge { min-height: 0; padding-block: 0; line-height: 1.1rem }
.turn { margin: 0; color: var(--dim); line-height: 1.1rem; white-space: nowrap }

.tools { display: flex; gap: 0.25rem; margin-inline-start: auto }
.tools button { background: none; color: var(--dim) }
.tools button:hover, .tools [aria-pressed="true"] { color: var(--ink) }

@media (max-width: 760px) {
  h1 { position: absolute; clip-path: inset(50%) }
  .standing { padding-left: 0.5rem }
}
