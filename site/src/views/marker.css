.marker { cursor: grab; outline: none }
.icicle { fill: #9fe0fa; stroke: #14557c; stroke-width: 2.5; stroke-linejoin: round }
.knob { fill: #14557c; stroke: #fff; stroke-width: 4 }
.marker:hover .knob, .held .knob { fill: #1c7cb5; scale: 1.12 }
.marker:focus-visible .reach { r: 33px; stroke: var(--ink); stroke-width: 3 }

text {
  fill: #fff;
  font-size: 26px;
  font-weight: 700;
  text-anchor: middle;
  dominant-baseline: central;
}

.pinned { cursor: pointer }
.needle, .collar { fill: #17324a; stroke: #fff; stroke-width: 2.5; stroke-linejoin: round }
.head { fill: #fff; stroke: #17324a; stroke-width: 5 }
.pinned:hover .head, .held .head { fill: #d5effc; scale: 1.12 }
.pinned:focus-visible .reach, .pinned.hinted .reach { r: 41px }
.pinned text { fill: #17324a }

/* This gives a finger more to hit than what's drawn. */
.reach { fill: transparent }

.gap { cursor: pointer; outline: none }
.dot { fill: #1c7cb5; stroke: #fff; stroke-width: 3 }
.gap:hover .dot { scale: 1.5 }

.hinted .reach, .glow { r: 36px; fill: #ffc64a; opacity: 0.6 }
.hinted-gap { cursor: pointer }
.hinted-gap text { fill: var(--hint) }

.hinted-gap path, .outline {
  fill: var(--paper);
  stroke: var(--hint);
  stroke-width: 4;
  stroke-dasharray: 7 5.5;
}

@keyframes pulse { to { scale: 1.3; opacity: 0.25 } }

@media (prefers-reduced-motion: no-preference) {
  .marker, text { transition: rotate 0.14s ease-out }
  .glow { animation: pulse 0.8s infinite alternate }
  .knob, .head, .dot { transition: scale 0.14s }
}

@media (width <= 600px) or (height <= 500px) {
  /* A phone draws the ring at about two fifths of this size, and these have to stay over 12 pixels. */
  text { font-size: 35px }

  /* Any larger, and it would pulse over the words that are next to the ring. */
  .glow { r: 31px }
}
