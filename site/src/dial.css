.dial {
  display: block;
  width: 100%;
  border-radius: 50%;
  box-shadow: 0 24px 70px #000a;
  user-select: none;
}
text { text-anchor: middle; dominant-baseline: central }
.track { fill: none; stroke: #bfeee61c; stroke-width: 1.5 }

.ripples circle { fill: none; stroke: var(--seat); opacity: 0 }
.ripples .plunge { stroke-width: 5; animation: spread 2.2s ease-out }
.ripples .ripple {
  stroke-width: 1.5;
  animation: spread 1s ease-out infinite;
  animation-duration: inherit;
}

.chord {
  fill: color-mix(in srgb, var(--seat) 11%, transparent);
  stroke: var(--seat);
  stroke-width: 4;
  stroke-linejoin: round;
  filter: drop-shadow(0 0 5px var(--seat));
  animation: surface 0.6s ease-out;
}
.preview .chord { stroke-width: 3; stroke-dasharray: 9 8; filter: none; animation: none }
.in-reach {
  fill: #d5f4ef0a;
  stroke: #d5f4ef66;
  stroke-width: 2;
  stroke-dasharray: 1 7;
  stroke-linecap: round;
}
.crack { fill: none; stroke: var(--clash); stroke-width: 3.5; stroke-linejoin: round }
.cost { fill: var(--clash); font-size: 21px; font-weight: 700 }

.place circle {
  fill: #082028;
  stroke: #bfeee630;
  stroke-width: 1.5;
  transition: fill 0.5s, filter 0.5s;
}
.place text { fill: #86a5aa; font: 22px var(--font-heading); transition: fill 0.5s }
.place.lit circle { fill: var(--glow); filter: drop-shadow(0 0 12px #9cf0e4) }
.place.lit text { fill: #06222a; font-weight: 700 }
.place.newest circle { stroke: var(--seat); stroke-width: 5 }
.place.newest:not(.lit) circle { stroke-width: 3; stroke-dasharray: 6 5 }
.place.newest:not(.lit) text { fill: var(--seat) }

.counter circle { fill: var(--seat); stroke: #04121a; stroke-width: 2 }
.counter text { fill: #0a1216; font-size: 19px; font-weight: 700 }
.counter.last circle { fill: #04121a; stroke: var(--seat) }
.counter.last text { fill: var(--seat) }

.caption text { font-family: var(--font-heading) }
.name { fill: var(--ink); font-size: 40px }
.name.clash { fill: var(--clash) }
.net { fill: var(--clash); font-size: 21px }
.theory { fill: #bcd4d6; font-size: 21px; font-style: italic }

@keyframes spread {
  from { transform: scale(0.08); opacity: 0.75 }
  to { transform: scale(1); opacity: 0 }
}
@keyframes surface { from { opacity: 0 } }

/* The dial is drawn at about half size on a phone, so its words and counters grow to make up for it. */
@media (max-width: 760px),
  (orientation: landscape) and (max-width: 1000px) and (max-height: 480px) {
  .place circle, .place text, .counter circle, .counter text { scale: 1.15 }
  .name { font-size: 46px }
  .theory, .net, .cost { font-size: 26px }
}
