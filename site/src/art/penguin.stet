// The penguins' portraits. Their moods are acted out in penguin.css.
import ../rules/ring { Penguin }
import ../rules/squawk { Mood }

pub view Portrait(penguin: Penguin, mood: Mood, is_dancing: Bool) {
  <svg
    class="portrait mood-{mood.name}"
    class.dancing={is_dancing}
    viewBox="-72 -10 144 158"
    aria-hidden="true"
  >
    <ellipse class="shadow" cy="139" rx="50" ry="8"/>
    <g class="bird">
      <path
        class="orange"
        d="M -34 141 q 2 -14 18 -13 t 13 13 Z M 34 141 q -2 -14 -18 -13 t -13 13 Z"
      />
      <path
        class="coat flipper left"
        d="M -34 60 C -56 70 -62 98 -57 112 C -46 106 -34 88 -34 60 Z"
      />
      <path class="coat flipper right" d="M 34 60 C 56 70 62 98 57 112 C 46 106 34 88 34 60 Z"/>
      <path
        class="coat"
        d="M 0 10 C 28 10 37 34 38 56 C 52 100 46 135 0 135 S -52 100 -38 56 C -37 34 -28 10 0 10 Z"
      />
      <ellipse class="white" cy="98" rx="33" ry="33"/>
      <path
        class="white"
        d="M 0 38 C 8 20 30 24 30 48 S 16 72 0 72 S -30 72 -30 48 S -8 20 0 38 Z"
      />
      <path class="scarf" d="M -39 62 Q 0 80 39 62 l 3 11 Q 0 93 -42 73 Z"/>
      <path class="scarf" d="M 16 76 l 14 -3 l 5 30 l -15 3 Z"/>
      <Face mood={mood}/>
      <Finery penguin={penguin}/>
    </g>
  </svg>
}

view Face(mood: Mood) {
  <path class="cheeks" d="M -22 55 h 2 M 22 55 h -2"/>
  match mood {
    :short => {
      <path class="eyes" d="M -14 44 v 1 M 14 44 v 1"/>
      <path class="line" d="M -22 33 l 13 5 M 22 33 l -13 5"/>
      <path class="gape" d="M -9 53 Q 0 84 9 53 Z"/>
    }
    :overloaded => {
      <path class="eyes" d="M -10 44 v 1 M 18 44 v 1"/>
      <path class="line" d="M -21 38 l 12 -4 M 23 38 l -12 -4"/>
      <path class="sweat" d="M 44 22 q 10 15 0 16 t 0 -16 Z"/>
    }
    :content => <path class="line" d="M -20 46 q 6 -9 12 0 M 20 46 q -6 -9 -12 0"/>
  }
  <path class="orange" d="M -11 52 Q 0 43 11 52 L 0 61 Z"/>
}

view Finery(penguin: Penguin) {
  match penguin {
    :pip => <path
      class="crest"
      d="M -18 23 l -26 -12 m 26 12 l -29 -1 M 18 23 l 26 -12 m -26 12 l 29 -1"
    />
    :mabel => {
      <path class="scarf" d="M 18 13 l -13 -16 l -8 19 Z l 21 -2 l -9 19 Z"/>
      <circle class="scarf" cx="18" cy="13" r="5"/>
    }
    :gus => {
      <circle class="scarf" cy="-2" r="7"/>
      <path class="scarf" d="M -29 22 C -26 -4 26 -4 29 22 Z"/>
      <rect class="scarf" x="-32" y="17" width="64" height="10" rx="5"/>
    }
    :tilly => {
      <path class="headband" d="M -37 38 C -34 -2 34 -2 37 38"/>
      <ellipse class="scarf" cx="-38" cy="43" rx="9" ry="13"/>
      <ellipse class="scarf" cx="38" cy="43" rx="9" ry="13"/>
    }
  }
}
