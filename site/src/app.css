.room {
  --tank-size: max(24rem, 100dvh - 13.6rem);
  display: grid;
  grid-template-columns: minmax(0, 1fr);
  gap: 0.6rem;
  align-content: start;
  max-width: 92rem;
  margin-inline: auto;
  padding: 0.5rem 1.5rem 0.2rem;
}

.unkept { margin: 0 }

.broken-link {
  display: grid;
  gap: 1rem;
  place-content: center;
  justify-items: center;
  min-height: 100dvh;
  padding: 2rem;
  text-align: center;
}
.broken-link p { color: var(--dim) }

@media (max-width: 760px) {
  .room { --tank-size: max(15rem, 100dvh - 24.5rem); gap: 0.2rem; padding: 0.2rem 0.6rem 1rem }
}

@media (orientation: landscape) and (max-width: 1000px) and (max-height: 480px) {
  .room { gap: 0; padding: 0.2rem 0.6rem 1rem }
}
