#board {
  display: block;
  width: 100%;
  overflow: visible;
  touch-action: none;
  user-select: none;
}

.mound-shade { fill: light-dark(#c3dbed, #1e324b) }
.mound { fill: light-dark(#fff, #4d6a8c) }
.hollow { fill: light-dark(#e4f0f9, #3a5575) }
.pebbles { pointer-events: none }

text {
  font-size: 26px;
  font-weight: 700;
  text-anchor: middle;
  dominant-baseline: central;
}

.arc path { fill: none; stroke-linecap: round; transition: stroke 0.2s }
.edge { stroke: var(--scarf, light-dark(#c2d3e0, #8fa6bf)) }
.band { stroke: color-mix(in srgb, var(--scarf, #d3e0ea) 36%, light-dark(#fff, #9db2c9)) }
