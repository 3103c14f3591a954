.board {
  --card-height: clamp(5.2rem, 14dvh, 7.6rem);
  display: grid;
  grid-template:
    "key tank ." 1fr
    "key tank rival"
    "key tank market"
    "key tank own"
    "key tank prompt"
    "key tank ." 1fr
    "strip strip strip"
    / 12rem minmax(0, 1fr) minmax(22rem, 28rem);
  gap: 0.2rem 1.5rem;
}
.key { grid-area: key; align-self: center }
.tank { grid-area: tank; place-self: center; width: min(100%, var(--tank-size)) }
.rival { grid-area: rival }
.market { grid-area: market }
.own { grid-area: own }
.strip { grid-area: strip; margin-block: 0.6rem }
.prompt { grid-area: prompt }

@media (max-width: 1150px) {
  .board {
    --card-height: clamp(4.6rem, min(10vw, 14dvh), 7rem);
    grid-template: "tank rival" "tank market" "tank own" "tank prompt" "strip strip" "key key" / minmax(0, 1fr) minmax(22rem, 44%);
  }
}

@media (max-width: 760px) {
  .board {
    --card-height: 4.4rem;
    grid-template: "rival" "tank" "market" "own" "prompt" "strip" "key" / minmax(0, 1fr);
  }
}

/* On a phone that's held sideways, the dial and the rows each fill the height under the top bar. */
@media (orientation: landscape) and (max-width: 1000px) and (max-height: 480px) {
  .board {
    --tank-size: min(100dvh - 3.2rem, 100vw - 21rem);
    --card-height: calc((100dvh - 7rem) / 3 - 1.1rem);
    grid-template:
      "tank rival"
      "tank market"
      "tank own"
      "tank prompt" 1fr
      "strip strip"
      "key key"
      / var(--tank-size) minmax(0, 1fr);
    gap: 0 0.5rem;
  }
  .tank { align-self: start }
}
