.builder { display: grid; grid-template-columns: 3fr 2fr; align-items: center; gap: 12px 28px }

.preview { display: grid; place-items: center; border-radius: 50%; background: var(--snow) }
.preview > * { grid-area: 1 / 1 }
.preview svg { width: 100% }

g { cursor: pointer; outline: none }
circle { fill: transparent }
g[aria-pressed="true"] circle { fill: #ffc64a99 }
g:focus-visible circle { stroke: var(--ink); stroke-width: 5 }

p { margin: 0 }
.preview p { text-align: center }
#verdict b { display: block; font-size: 1.9em; line-height: 1.2 }

.settings { display: grid; gap: 8px }
.settings p { font-weight: 700 }
.setting { display: flex; align-items: center; gap: 8px }
.setting > :is(p, span) { flex: 1 }
.stepper > :global(svg) { width: 28px }
.share { width: 1.4em; text-align: center }

@media (width <= 640px) {
  .builder { grid-template-columns: 1fr }
}
