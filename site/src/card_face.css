.face {
  position: relative;
  display: grid;
  grid-template: auto minmax(0, 1fr) auto / minmax(0, 1fr);
  justify-items: center;
  gap: 0;
  width: 100%;
  height: var(--card-height);
  padding: 0.3rem 0.3rem 0.25rem;
  border: 1px solid #ffffff30;
  border-radius: 9px;
  box-shadow: 0 3px 10px #0008;
  opacity: 1;
  line-height: 1.1;
  touch-action: manipulation;
  user-select: none;
  transition: translate 0.15s, box-shadow 0.15s, filter 0.3s;
  animation: deal 0.5s ease-out;
}

/* The lower the note, the deeper the water. */
.face.low { background: linear-gradient(#2c3c73, #172149); color: #e7ebff }
.face.middle { background: linear-gradient(#23736f, #134a4d); color: #ecfffb }
.face.high { background: linear-gradient(#f1ecd9, #cdd5c6); color: #17292d }

.face:disabled { filter: brightness(0.78) saturate(0.8); cursor: default }
.face:enabled { cursor: pointer; box-shadow: 0 0 0 1.5px var(--seat), 0 3px 10px #0008 }
.face:enabled:hover { box-shadow: 0 0 0 3px var(--seat), 0 3px 14px #000a }
.face:enabled[aria-pressed="true"] {
  translate: 0 -0.5rem;
  box-shadow: 0 0 0 3px var(--seat), 0 6px 22px var(--seat);
}
.face:focus-visible { outline: 2px solid white; outline-offset: 4px }

.turns { justify-self: start; padding-left: 0.1rem; font-size: 0.66rem; white-space: nowrap }
.turns b { font-size: 1.05rem }
.register { font: italic 0.78rem/1 var(--font-heading) }

/* The pitch is drawn to this scale, so it has a least size. */
svg { width: 100%; min-width: 32px; height: 100%; min-height: 32px }
circle { fill: currentColor; opacity: 0.45 }
circle.own { opacity: 1 }
text {
  fill: currentColor;
  font: 600 27px var(--font-heading);
  text-anchor: middle;
  dominant-baseline: central;
}

.hint {
  --tone: var(--glow);
  position: absolute;
  top: -0.6rem;
  right: -0.4rem;
  padding: 0.15rem 0.4rem;
  border: 1.5px solid var(--night);
  border-radius: 1rem;
  background: var(--tone);
  color: var(--night);
  font-size: 0.85rem;
  font-weight: 700;
}
.hint.loss { --tone: var(--clash) }
.hint.forecast { border: 1.5px dashed var(--tone); background: var(--night); color: var(--tone) }

@keyframes deal { from { opacity: 0; transform: translateY(-0.8rem) rotateY(70deg) } }

/* These cards are small, so the pitch takes more of its dial, and a hint stands on the top edge. */
@media (max-width: 1150px) {
  text { font-size: 32px }
  .hint {
    inset: auto -0.2rem calc(100% - 0.15rem) auto;
    padding: 0 0.35rem;
    font-size: 0.78rem;
    line-height: 1;
  }
}

@media (max-width: 760px) {
  .register { display: none }
  .turns b { font-size: 0.9rem }
}

@media (orientation: landscape) and (max-width: 1000px) and (max-height: 480px) {
  .face { padding: 0.2rem 0.2rem 0 }
  .face:enabled[aria-pressed="true"] { translate: 0 -0.2rem }
  .register { display: none }
  .turns b { font-size: 0.9rem }
}

/* A card that's too low for its pitch to go under its turns has them side by side. */
@media (orientation: landscape) and (max-width: 1000px) and (max-height: 320px) {
  .face {
    grid-template: minmax(0, 1fr) / auto minmax(0, 1fr);
    align-items: center;
    padding-inline: 0.1rem;
  }
  .turns b { display: block }
}
