.scenery {
  position: absolute;
  inset: 0 0 auto;
  z-index: -1;
  width: 100%;
  height: clamp(170px, 15vw, 300px);
  background: linear-gradient(light-dark(#a5d8f5, #081228), light-dark(#fdf0dc, #1b3560) 85%, var(--snow) 95%);
}

.aurora { fill: none; stroke: light-dark(#ffffff70, #46f0b055); stroke-width: 44; filter: blur(16px) }
.stars { stroke: light-dark(transparent, #fff); stroke-width: 3; stroke-linecap: round }
.sun { fill: light-dark(#ffe29a, #e6eefb) }
.far-peaks { fill: light-dark(#cfe2f3, #29446b) }
.peaks { fill: light-dark(#fff, #6684ab) }
.peak-shade { fill: light-dark(#b9d4ec, #48658e) }
.sea { fill: light-dark(#6db4dc, #0e2444) }
.shore { fill: var(--snow) }
