.shadow { fill: #17324a22 }
.eggshell { fill: #fffaf0; stroke: #d8c9ac; stroke-width: 2.5; stroke-linejoin: round }
.freckles { stroke: #e2d4b8; stroke-width: 6; stroke-linecap: round }

.down { fill: #aab4c2 }
.cap { fill: #233044 }
.face { fill: #fff }
.beak { fill: #fb9d2e }
.hearts { fill: #f2668b }

@media (prefers-reduced-motion: no-preference) {
  .chick { animation: hatch 0.6s cubic-bezier(0.3, 1.7, 0.6, 1) }
  .hearts { animation: hatch 0.7s 0.3s ease-out backwards }
}

@keyframes hatch { from { opacity: 0; scale: 0.3; translate: 0 24px } }
