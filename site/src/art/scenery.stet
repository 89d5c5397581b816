// The sky, the mountains and the sea behind the game. In dark mode it's the polar night.
pub view Scenery() {
  <svg
    class="scenery"
    viewBox="0 0 1600 240"
    preserveAspectRatio="xMidYMax slice"
    aria-hidden="true"
  >
    <path class="aurora" d="M -50 120 C 200 20 380 160 640 90 S 1100 20 1300 90 S 1560 90 1680 30"/>
    <path
      class="stars"
      d="M 90 96 h 0 M 250 78 h 0 M 470 40 h 0 M 560 92 h 0 M 330 22 h 0 M 1170 30 h 0 M 1080 84 h 0 M 1420 92 h 0 M 1540 110 h 0"
    />
    <circle class="sun" cx="1230" cy="140" r="36"/>
    <path
      class="far-peaks"
      d="M 0 200 V 160 L 70 128 L 170 172 L 330 122 L 470 180 L 560 164 L 680 200 H 960 L 1080 160 L 1180 178 L 1330 132 L 1420 164 L 1540 118 L 1600 146 V 200 Z"
    />
    <path
      class="peaks"
      d="M 40 200 L 200 112 L 280 160 L 330 146 L 440 200 Z M 1240 200 L 1430 116 L 1600 190 V 200 Z"
    />
    <path
      class="peak-shade"
      d="M 200 112 L 216 156 L 196 200 H 340 L 280 160 Z M 1430 116 L 1448 160 L 1426 200 H 1600 V 190 Z"
    />
    <rect class="sea" y="198" width="1600" height="40"/>
    <path class="peaks" d="M 500 208 l 12 -18 l 22 -4 l 18 22 Z M 1110 210 l 10 -14 h 44 l 8 14 Z"/>
    <path
      class="shore"
      d="M 0 242 V 224 Q 140 212 300 226 T 620 222 T 980 224 T 1300 224 T 1600 218 V 242 Z"
    />
  </svg>
}
