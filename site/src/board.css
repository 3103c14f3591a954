.board {
  --card-height: clamp(5.2rem, 14dvh, 7.6rem);
  display: grid;
  grid-template:
    "legend tank ." 1fr
    "legend tank rival"
    "legend tank market"
    "legend tank own"
    "legend tank prompt"
    "legend tank ." 1fr
    "strip strip strip"
    / 12rem minmax(0, 1fr) minmax(22rem, 28rem);
  gap: 0.2rem 1.5rem;
}
.legend { grid-area: legend; align-self: center }
.tank { grid-area: tank; place-self: center; width: min(100%, var(--tank-size)) }
.rival { grid-area: rival }
.market { grid-area: market }
.own { grid-area: own }
.strip { grid-area: strip; margin-block: 0.6rem }
.prompt { grid-area: prompt }

@media (max-width: 1150px) {
  .board {
    --card-height: clamp(4.6rem, min(10vw, 14dvh), 7rem);
    grid-template:
      "tank rival" "tank market" "tank own" "tank prompt" "strip strip" "legend legend"
      / minmax(0, 1fr) minmax(22rem, 44%);
  }
}

@media (max-width: 760px) {
  .board {
    --card-height: 4.4rem;
    grid-template: "rival" "tank" "market" "own" "prompt" "strip" "legend" / minmax(0, 1fr);
  }
}

/* On a phone that's held sideways, the dial and the rows each fill the height under the top bar. */
@media (orientation: landscape) and (max-width: 1000px) and (max-height: 480px) {
  .board {
    --tank-size: min(100dvh - 3.2rem, 100vw - 21rem);

    /* The three rows share what the top bar and the prompt leave. rows.css pads each with these. */
    --top-bar-and-prompt: 7rem;
    --row-height: calc((100dvh - var(--top-bar-and-prompt)) / 3);
    --room-above-cards: 0.85rem;
    --room-below-cards: 0.25rem;
    --card-height: calc(var(--row-height) - var(--room-above-cards) - var(--room-below-cards));
    grid-template:
      "tank rival"
      "tank market"
      "tank own"
      "tank prompt" 1fr
      "strip strip"
      "legend legend"
      / var(--tank-size) minmax(0, 1fr);
    gap: 0 0.5rem;
  }
  .tank { align-self: start }
}
