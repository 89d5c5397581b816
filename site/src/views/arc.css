.arc { cursor: grab; outline: none }
path { fill: none; stroke-linecap: round; transition: stroke 0.2s }

/* This gives a finger more to hit than what's drawn. */
.reach { stroke: transparent; stroke-linecap: butt }

.edge { stroke: var(--scarf, light-dark(#c2d3e0, #8fa6bf)) }
.band { stroke: color-mix(in srgb, var(--scarf, #d3e0ea) 36%, light-dark(#fff, #b4c6d9)) }
.arc:hover .edge { stroke: var(--scarf, #66839b) }
.arc.held .edge, .arc:focus-visible .edge { stroke: var(--ink) }
.held { filter: drop-shadow(0 5px 8px #17324a88) }
.arc.hinted .edge { stroke: var(--hint) }
.hinted { filter: drop-shadow(0 0 14px #ffb92e) }

circle { fill: var(--scarf, #66839b) }

/* The edge also shows that an arc is held or hinted at, so the focus has a mark of its own. */
.focus-ring { display: none; fill: none; stroke: var(--ink); stroke-width: 3 }
.arc:focus-visible .focus-ring { display: inline }

text {
  fill: #fff;
  font-size: 23px;
  font-weight: 700;
  text-anchor: middle;
  dominant-baseline: central;
}

.carried {
  position: fixed;
  z-index: 2;
  display: flex;
  flex-wrap: wrap;
  width: max-content;
  max-width: 340px;
  padding: 6px 8px;
  border-radius: 24px;
  background: #fff;
  box-shadow: 0 8px 22px #17324a55;
  translate: -50% -90%;
  rotate: -4deg;
  pointer-events: none;
}

.carried :global(svg) { width: 32px }

/* As on the markers, the letters have to stay over 12 pixels when a phone shrinks the ring. */
@media (width <= 600px) or (height <= 500px) {
  circle { r: 24px }
  .focus-ring { r: 30px }
  text { font-size: 35px }
  .carried { max-width: 220px }
  .carried :global(svg) { width: 20px }
}
