.face {
  position: relative;
  display: grid;
  grid-template: auto minmax(0, 1fr) auto / minmax(0, 1fr);
  justify-items: center;
  gap: 0;
  width: 100%;
  height: var(--card-height);
  padding: 0.3rem 0.3rem 0.25rem;
  border: 1px solid #ffffff30;
  border-radius: 9px;
  box-shadow: 0 3px 10px #0008;
  opacity: 1;
  line-height: 1.1;
  touch-action: manipulation;
  user-select: none;
  transition: translate 0.15s, box-shadow 0.15s, filter 0.3s;
  animation: deal 0.5s ease-out;
}

/* The lower the note, the deeper the water. */
.face.low { background: linear-gradient(#2c3c73, #172149); color: #e7ebff }
.face.middle { background: linear-gradient(#23736f, #134a4d); color: #ecfffb }
.face.high { background: linear-gradient(#f1ecd9, #cdd5c6); color: #17292d }

.face:disabled { filter: brightness(0.78) saturate(0.8); cursor: default }
.face:enabled { cursor: pointer; box-shadow: 0 0 0 1.5px var(--seat), 0 3px 10px #0008 }
.face:enabled:hover { box-shadow: 0 0 0 3px var(--seat), 0 3px 14px #000a }
.face:enabled[aria-pressed="true"] {
  translate: 0 -0.5rem;
  box-shadow: 0 0 0 3px var(--seat), 0 6px 22px var(--seat);
}
.face:focus-visible { outline: 2px solid white; outline-offset: 4px }

.turns { justify-self: start; padding-left: 0.1rem; font-size: 0.66rem; white-space: nowrap }
.turns b { font-size: 1.05rem }
.register { font: italic 0.78rem/1 var(--font-heading) }

/* A pitch has to show in type of 14 pixels or more. It's drawn on a dial of 72 units, and shrinks
   with it. At the least, that's 32 units on a dial of 32 pixels, and 32 × 32 / 72 is just over 14.
   A wide window's cards have room for a larger dial, and so need fewer units. */
svg {
  --least-dial-size: 32px;
  --small-card-pitch-units: 32px;
  --large-card-pitch-units: 27px;
  width: 100%;
  min-width: var(--least-dial-size);
  height: 100%;
  min-height: var(--least-dial-size);
}
circle { fill: currentColor; opacity: 0.45 }
circle.own { opacity: 1 }
text {
  fill: currentColor;
  font: 600 var(--large-card-pitch-units) var(--font-heading);
  text-anchor: middle;
  dominant-baseline: central;
}

.hint {
  --tone: var(--glow);
  position: absolute;
  top: -0.6rem;
  right: -0.4rem;
  padding: 0.15rem 0.4rem;
  border: 1.5px solid var(--night);
  border-radius: 1rem;
  background: var(--tone);
  color: var(--night);
  font-size: 0.85rem;
  font-weight: 700;
}
.hint.loss { --tone: var(--clash) }
.hint.forecast { border: 1.5px dashed var(--tone); background: var(--night); color: var(--tone) }

@keyframes deal { from { opacity: 0; transform: translateY(-0.8rem) rotateY(70deg) } }

/* Each block below is for smaller cards than the one before, and adds to it. */

/* On a small card, the pitch takes more of its dial, and a hint stands on the top edge. */
@media (max-width: 1150px) {
  text { font-size: var(--small-card-pitch-units) }
  .hint {
    inset: auto -0.2rem calc(100% - 0.15rem) auto;
    padding: 0 0.35rem;
    font-size: 0.78rem;
    line-height: 1;
  }
}

/* A phone, held either way, has no room to name the octave. */
@media (max-width: 760px), (orientation: landscape) and (max-width: 1000px) and (max-height: 480px) {
  .register { display: none }
  .turns b { font-size: 0.9rem }
}

/* A sideways phone has little height, for padding or for lifting a card. */
@media (orientation: landscape) and (max-width: 1000px) and (max-height: 480px) {
  .face { padding: 0.2rem 0.2rem 0 }
  .face:enabled[aria-pressed="true"] { translate: 0 -0.2rem }

  /* A card that's too low for its pitch to go under its turns has them side by side. */
  @media (max-height: 320px) {
    .face {
      grid-template: minmax(0, 1fr) / auto minmax(0, 1fr);
      align-items: center;
      padding-inline: 0.1rem;
    }
    .turns b { display: block }
  }
}
