// The egg in the middle of the nest, which hatches when there's peace.
import ../rules/layout { polar }

pub view Egg(is_hatched: Bool) {
  <g aria-hidden="true">
    <ellipse class="shadow" cy="50" rx="46" ry="11"/>
    if is_hatched {
      <Hearts/>
      <Chick/>
      <path
        class="eggshell"
        d="M -40 6 l 14 12 l 13 -12 l 13 14 l 13 -14 l 13 12 l 14 -12 C 42 40 22 52 0 52 S -42 40 -40 6 Z"
      />
    } else {
      <path
        class="eggshell"
        d="M -40 10 C -40 -22 -22 -52 0 -52 S 40 -22 40 10 S 22 52 0 52 S -40 40 -40 10 Z"
      />
      <path class="freckles" d="M 12 -26 h 0 M -14 -14 h 0"/>
    }
    <path class="freckles" d="M -18 28 h 0 M 6 38 h 0 M 22 26 h 0"/>
  </g>
}

view Chick() {
  <g class="chick">
    <path
      class="down"
      d="M -26 0 Q -48 -4 -56 -26 Q -36 -26 -24 -16 Z M 26 0 Q 48 -4 56 -26 Q 36 -26 24 -16 Z"
    />
    <ellipse class="down" cy="2" rx="33" ry="34"/>
    <circle class="cap" cy="-38" r="30"/>
    <path
      class="face"
      d="M 0 -42 C 8 -58 25 -50 24 -34 S 10 -14 0 -14 S -23 -18 -24 -34 S -8 -58 0 -42 Z"
    />
    <circle class="cap" cx="-11" cy="-36" r="4"/>
    <circle class="cap" cx="11" cy="-36" r="4"/>
    <path class="beak" d="M -7 -30 Q 0 -35 7 -30 L 0 -22 Z"/>
    <path class="eggshell" d="M -14 -66 C -2 -90 32 -80 30 -52 l -10 -7 l -8 3 l -7 -9 l -9 3 Z"/>
  </g>
}

view Hearts() {
  <g class="hearts">
    for degrees in [-100, -60, -25, 30, 65, 105] {
      <path
        transform="translate({polar(88.0, F64(degrees)).text()}) rotate({degrees / 3})"
        d="M 0 9 C -18 -3 -7 -15 0 -5 C 7 -15 18 -3 0 9 Z"
      />
    }
  </g>
}
