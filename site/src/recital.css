.recital {
  display: grid;
  grid-template:
    "tank ." 1fr
    "tank result"
    "tank player"
    "tank next"
    "tank ." 1fr
    "strip strip"
    / minmax(0, 1fr) minmax(20rem, 30rem);
  gap: 0 1.5rem;
}
.tank { grid-area: tank; place-self: center; width: min(100%, var(--tank-size)) }
.strip { grid-area: strip; margin-top: 0.8rem; cursor: pointer }

.result { grid-area: result }
h2 { margin: 0; font-size: clamp(1.9rem, 3.6vw, 2.8rem); line-height: 1.1 }
.title { overflow-wrap: anywhere }
.title + h2 { margin-top: 0.3rem; color: var(--dim); font-size: 1.25rem }
dl { display: grid; grid-template-columns: 1fr 1fr; gap: 0.8rem; margin: 1.1rem 0 0 }
dl div {
  padding: 0.8rem 1rem;
  border-radius: 14px;
  background: color-mix(in srgb, var(--seat) 9%, transparent);
}
dt { color: var(--seat); font: 1.15rem var(--font-heading) }
dd { margin: 0 }
.score { font: 3rem/1.1 var(--font-heading); font-variant-numeric: lining-nums }
.tally { color: var(--dim); font-size: 0.85rem }

.player { grid-area: player; margin-top: 1.5rem }
.transport { display: flex; align-items: center; gap: 1rem }
.transport button { flex: none; min-width: 10rem; min-height: 2.75rem }
.transport input { flex: 1; min-width: 0 }
.key-buttons {
  display: grid;
  grid-template-columns: 1fr 6.5rem 1fr;
  align-items: center;
  margin-top: 0.6rem;
}
.key-buttons button { min-height: 2.5rem; scroll-margin: 0.5rem; touch-action: manipulation }
.key-buttons output {
  font: 1.15rem var(--font-heading);
  font-variant-numeric: lining-nums;
  text-align: center;
}
.caption {
  min-height: 2.8em;
  margin: 0.7rem 0 0.6rem;
  color: var(--dim);
  font-size: 0.95rem;
  line-height: 1.4;
}

.next { grid-area: next; display: grid; grid-template-columns: 1fr 1fr; gap: 0.5rem }
.next > :global(button) { min-height: 2.5rem }
.next > :global(button:nth-of-type(odd):last-of-type) { grid-column: 1 / -1 }

@media (max-width: 760px) {
  .recital {
    grid-template: "result" "tank" "player" "strip" "next" / minmax(0, 1fr);
    gap: 0.7rem;
    padding-inline: 0.4rem;
  }
  h2 { text-align: center }
  dl { margin-top: 0.6rem }
  dl div { padding: 0.4rem 0.8rem }
  .score { font-size: 2rem }
  .player, .strip { margin-top: 0 }
  .caption { margin-bottom: 0 }
}

/* If the dial were centered beside the buttons, a sideways phone would cut it off. */
@media (orientation: landscape) and (max-width: 1000px) and (max-height: 480px) {
  .tank { align-self: start }
}
