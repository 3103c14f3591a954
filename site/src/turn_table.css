.turns { width: 60rem; max-width: calc(100vw - 1.5rem) }
header { display: flex; align-items: center; justify-content: space-between; margin-bottom: 0.8rem }
h2 { margin: 0; font-size: 1.5rem }

/* Where the columns wouldn't fit, a turn takes two lines: its play and points, and what it made. */
@media (max-width: 880px) {
  .turns { padding: 0.9rem }
  header { margin-bottom: 0.2rem }
  .turns :global(.table-order) { display: flex; align-items: center; gap: 0.5rem; white-space: nowrap }
  .turns :global(thead) { display: none }
  .turns :global(:is(table, tbody)) { display: block }
  .turns :global(tbody tr) {
    display: grid;
    grid-template-columns: 1.3rem 4.4rem minmax(0, 1fr) 4rem 4.2rem;
    gap: 0 0.3rem;
    align-items: center;
    padding: 0.25rem 0;
    border-bottom: 1px solid var(--line);
  }
  .turns :global(td) {
    display: block;
    width: auto;
    max-width: none;
    height: auto;
    margin: 0;
    padding: 0;
    border: 0;
  }
  .turns :global(:is(tr, td)::before) { content: none }
  .turns :global(td[data-label="Turn"]) { color: var(--dim); text-align: start }
  .turns :global(td[data-label="Made"]) {
    grid-area: 2 / 2 / 3 / -1;
    color: var(--dim);
    font-size: 0.8rem;
    line-height: 1.2;
  }
  .turns :global(tr:has(.try) td[data-label="Made"]) { grid-column-end: 4 }
  .turns :global(td:has(.try)) { grid-area: 2 / 4 / 3 / -1; justify-self: end }
  .turns :global(td[data-label="Second try"]:not(:has(.try))) { display: none }
  .try { min-height: 2rem; padding-inline: 0.4rem; font-size: 0.8rem }
  .turns :global(td:is([data-label="Points"], [data-label="Total"])) { text-align: end }
  .turns :global(td[data-label="Total"]::before) { all: unset; content: "Total " / ""; color: var(--dim) }
}
