#board {
  display: block;
  width: 100%;
  overflow: visible;
  touch-action: none;
  user-select: none;
}

.mound-shade { fill: light-dark(#c3dbed, #1e324b) }
.mound { fill: light-dark(#fff, #4d6a8c) }
.hollow { fill: light-dark(#e4f0f9, #3a5575) }
#egg:not(:focus-visible) { outline: none }
