.help { width: 46rem; max-width: calc(100vw - 1.5rem) }
header { display: flex; align-items: center; justify-content: space-between }
h2 { margin: 0; font-size: 1.7rem }
h3 { margin: 1.2rem 0 0.5rem; font: 1.1rem var(--font-heading) }
ol {
  display: grid;
  gap: 0.55rem;
  margin: 0.9rem 0 0;
  padding-left: 1.3rem;
  color: var(--dim);
  line-height: 1.45;
}
li { margin: 0 }
b { color: var(--ink) }
.keys { display: block; columns: 2; column-gap: 2rem }
.keys > :global(*) { break-inside: avoid }
