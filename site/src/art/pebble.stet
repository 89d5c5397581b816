import ../rules/ring { Color }

// A pebble that's about 100 wide, drawn at the origin. Each color has its own shape and markings,
// for players who can't tell the colors apart.
pub view Pebble(color: Color) {
  <g class="pebble pebble-{color.name}">
    <path class="underside" d={outline(color)} transform="translate(0 6)"/>
    <path class="stone" d={outline(color)}/>
    <path class="markings" d={markings(color)}/>
    <path class="shine" d="M -26 -17 Q -19 -28 -6 -30"/>
  </g>
}

// A pebble to use among text, outside any other picture.
pub view PebbleIcon(color: Color) {
  <svg viewBox="-54 -51 108 108" aria-hidden="true"><Pebble color={color}/></svg>
}

table outline(color: Color) -> Str {
  :red   => "M -46 2 C -47 -24 -26 -42 0 -42 S 47 -24 46 0 S 28 41 0 41 S -45 26 -46 2 Z"
  :blue  => "M -49 4 C -50 -22 -24 -39 4 -39 S 50 -22 49 0 S 26 37 -4 37 S -48 24 -49 4 Z"
  :gold  => "M -46 16 C -44 -10 -22 -44 0 -44 S 44 -10 46 14 S 24 39 0 39 S -48 38 -46 16 Z"
  :green => "M -47 0 C -47 -18 -20 -44 0 -44 S 47 -18 47 0 S 20 43 0 43 S -47 18 -47 0 Z"
  :black => "M -43 0 C -43 -34 -34 -39 0 -40 S 44 -32 44 0 S 32 39 0 39 S -43 32 -43 0 Z"
}

table markings(color: Color) -> Str {
  :red   => "M -13 8 h 1 M 10 -7 h 1 M 13 18 h 1"
  :blue  => "M -25 -1 q 12 -10 25 0 t 25 0 M -25 16 q 12 -10 25 0 t 25 0"
  :gold  => "M 0 -9 V 23 M -14 -1 L 14 15 M 14 -1 L -14 15"
  :green => "M -14 4 a 15 15 0 1 0 30 0 a 15 15 0 1 0 -30 0"
  :black => "M -20 24 L 25 -18"
}
