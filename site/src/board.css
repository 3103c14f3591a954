.board {
  --card-height: clamp(5.2rem, 14dvh, 7.6rem);
  display: grid;
  grid-template: "tank rival" "tank market" "tank own" "tank prompt" 1fr / minmax(0, 1fr) minmax(22rem, 28rem);
  gap: 0.2rem 2rem;
}
.tank { grid-area: tank; place-self: center; width: min(100%, var(--tank-size)) }
.rival { grid-area: rival }
.market { grid-area: market }
.own { grid-area: own }

@media (max-width: 760px) {
  .board { --card-height: 4.4rem; grid-template: "rival" "tank" "market" "own" "prompt" / minmax(0, 1fr) }
}
