// The egg in the middle of the nest.
pub view Egg() {
  <g aria-hidden="true">
    <ellipse class="shadow" cy="50" rx="46" ry="11"/>
    <path
      class="eggshell"
      d="M -40 10 C -40 -22 -22 -52 0 -52 S 40 -22 40 10 S 22 52 0 52 S -40 40 -40 10 Z"
    />
    <path class="freckles" d="M -18 28 h 0 M 6 38 h 0 M 22 24 h 0 M 12 -26 h 0 M -14 -14 h 0"/>
  </g>
}
