.cards {
  display: grid;
  grid-template-columns: 5.2rem repeat(4, minmax(0, 1fr));
  gap: 0.6rem;
  align-items: center;
  min-height: calc(var(--card-height) + 1.4rem);
  padding: 0.7rem;
  border-radius: 14px;
  outline: none;
  transition: background-color 0.4s;
}
.cards.active { background-color: color-mix(in srgb, var(--seat) 10%, transparent) }

header { text-align: center }
h2 { margin: 0; color: var(--seat); font-size: 1.1rem }
.market:not(.active) h2 { color: var(--dim) }
.score {
  margin: 0;
  font: 2.4rem/1.1 var(--font-heading);
  font-variant-numeric: lining-nums;
  animation: tally 0.7s ease-out;
}

@keyframes tally { from { scale: 1.5; color: var(--seat) } }

@media (max-width: 760px) {
  .cards {
    grid-template-columns: 4.2rem repeat(4, minmax(0, 1fr));
    gap: 0.45rem;
    min-height: calc(var(--card-height) + 0.9rem);
    padding: 0.45rem;
  }
  h2 { font-size: 0.95rem }
  .score { font-size: 1.8rem }
}

/* The room above each row is for its hints. board.css sets it, with the cards' height. */
@media (orientation: landscape) and (max-width: 1000px) and (max-height: 480px) {
  .cards {
    grid-template-columns: minmax(4.2rem, 1fr) repeat(4, minmax(0, 1fr));
    gap: 0.35rem;
    min-height: 0;
    padding: var(--room-above-cards) 0.35rem var(--room-below-cards) 0.15rem;
  }
  h2 { font-size: 0.9rem }
  .score { font-size: 1.8rem }
}

/* A name and its score have to be no higher than the cards beside them. */
@media (orientation: landscape) and (max-width: 1000px) and (max-height: 320px) {
  h2 { line-height: 1 }
  .score { font-size: 1.35rem }
}
