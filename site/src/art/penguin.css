.portrait { display: block; width: 100%; overflow: visible }

.shadow { fill: #17324a22 }
.coat { fill: light-dark(#233044, #0e1624) }
.white { fill: #fff }
.orange { fill: #fb9d2e }
.sweat { fill: #6cc4f5 }
.scarf { fill: var(--scarf); stroke: #0003; stroke-linejoin: round }
.gape { fill: #8c2230; stroke: #fb9d2e; stroke-width: 3; transform-origin: 0 53px }

.line, .eyes, .cheeks, .crest, .headband { fill: none; stroke-linecap: round }
.line { stroke: #233044; stroke-width: 3 }
.eyes { stroke: #233044; stroke-width: 8 }
.cheeks { stroke: #ffc7c7; stroke-width: 8 }
.crest { stroke: #ffd23f; stroke-width: 5 }
.headband { stroke: var(--scarf); stroke-width: 5 }

.bird { transform-origin: 0 138px }
.left { --raised: 75deg; transform-origin: -36px 64px }
.right { --raised: -75deg; transform-origin: 36px 64px }

@media (prefers-reduced-motion: no-preference) {
  .mood-short .flipper { animation: flap 0.28s 3 }
  .mood-short .gape { animation: gape 0.28s 3 }
  .mood-content .bird { animation: hop 0.4s }
  .dancing .bird { animation: dance 0.9s 8 }
  .dancing .flipper { animation: flap 0.45s 16 }
}

@keyframes flap { 50% { rotate: var(--raised) } }
@keyframes gape { 50% { scale: 1 0.4 } }
@keyframes hop { 50% { translate: 0 -12px } }

@keyframes dance {
  25% { rotate: -9deg; translate: 0 -8px }
  50% { translate: 0 0 }
  75% { rotate: 9deg; translate: 0 -8px }
}
