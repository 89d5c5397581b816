// What a penguin thinks of the pebbles that it has been given.
must not panic

import ./division { Division }
import ./fairness { count_owned, is_fair }
import ./ring { Color, Penguin }
import ./round { Round, Step }

pub type Mood = short | overloaded | content

// A shortage matters more to a penguin than having too many of another color.
pub fn mood_of(division: Division, penguin: Penguin) -> Mood {
  claim (result == :short) == any color: Color {
    count_owned(division, penguin, color) < division.ring.share(color)
  }

  claim (result == :content) == every color: Color {
    count_owned(division, penguin, color) == division.ring.share(color)
  }

  if Color.all.any(color => surplus(division, penguin, color) < 0) { return :short }
  if Color.all.any(color => surplus(division, penguin, color) > 0) { return :overloaded }
  :content
}

fn surplus(division: Division, penguin: Penguin, color: Color) -> Int {
  count_owned(division, penguin, color) - division.ring.share(color)
}

pub proof fn fair_just_when_all_are_content(division: Division) {
  claim is_fair(division)
    == every penguin in division.ring.flock() { mood_of(division, penguin) == :content }
}

table cry_of(penguin: Penguin) -> Str {
  :pip   => "Squawk!"
  :mabel => "Honk!"
  :gus   => "Gwaak!"
  :tilly => "Skreek!"
}

pub fn remark_of(division: Division, penguin: Penguin) -> Text {
  match mood_of(division, penguin) {
    :short => {
      missing = list_colors(color => -surplus(division, penguin, color))
      "{cry_of(penguin)} I’m short {missing}."
    }
    :overloaded =>
      "Oops. I have {list_colors(color => surplus(division, penguin, color))} too many."
    :content => "That’s just my share!"
  }
}

// Words such as "2 red, 1 blue and 1 gold", for the colors whose count is above zero.
pub fn list_colors(count_of: fn(Color) -> Int) -> Text {
  var parts = List<Text>()
  for color in Color.all {
    count = count_of(color)
    if count > 0 { parts.push("{count} {color.name}") }
  }

  last = parts.pop() else return "nothing"
  if parts.is_empty() { last } else { "{parts.join(", ")} and {last}" }
}

// The penguin who speaks up after a step: whoever was given the arc, or else one whose mood
// changed.
pub fn who_speaks(before: Round, step: Step) -> Penguin? {
  require before.allows(step)

  if step is :give(_, some(owner)) { return owner }

  after = before.after(step)
  before.puzzle.ring.flock().first_where(penguin => {
    mood_of(before.division, penguin) != mood_of(after.division, penguin)
  })
}
