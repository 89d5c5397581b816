// What a link opens, and what the page says of one that can't be played.
import random
import test_tabs { css, open_tab }
import ./test_helpers/first_nest { first_link, first_title }
import ./test_helpers/gestures { gaps, give_arc, owners, pins, place_marker, title_in }

with test_tabs

const damaged = "That link is damaged, so here’s another nest."
const uneven = "That ring can’t be shared equally, so here’s another nest."
const too_many_cuts = "That ring takes over 8 cuts, so here’s another nest."

test "a link's ring is solved for its allowance, and gets that many markers" {
  tab = open_tab("/?ring=rrrbbbyyy&penguins=3")
  expect title_in(tab) == "A Gentle Nest"
  expect tab.texts(css("#goal")) == ["Share every color equally among 3 penguins with 6 cuts"]
  expect tab.count(css(".marker")) == 6
  expect tab.texts(css(".name")) == ["Pip", "Mabel", "Gus"]
  expect tab.count(css(".toast")) == 0
}

test "a link that can't be played says why, and opens a nest that can" {
  (query, notice) = each(
    (Text("ring=rrbb"), damaged),
    (Text("ring=rrbb&penguins=5"), damaged),
    (Text("ring=rrxx&penguins=2"), damaged),
    (Text("ring=rrb&penguins=1"), damaged),
    (Text("ring=rr&penguins=0"), damaged),
    (Text("ring=&penguins=2"), damaged),
    ("ring={"r".repeat(31)}&penguins=2", damaged),
    ("ring={"r".repeat(32)}&penguins=2", damaged),
    (Text("ring=rrb&penguins=2"), uneven),
    (Text("ring=rrrb&penguins=2"), uneven),
    (Text("ring=r&penguins=2"), uneven),
    (Text("ring=rrbb&penguins=4"), uneven),
    (Text("ring=rrrrbbbbyyyy&penguins=4"), too_many_cuts),
  )
  tab = open_tab("/?{query}")
  expect tab.texts(css(".toast span")) == [notice]
  expect title_in(tab) == first_title

  tab.reload()
  expect tab.count(css(".toast")) == 0
}

test "the nest that opens after a bad link is as it was left, with nothing to undo" {
  tab = open_tab(first_link)
  place_marker(tab, 2, 5)
  tab.press_in("Marker 2", "p")
  give_arc(tab, 1, "Pip")

  tab.visit("/?ring=RRBB&penguins=2")
  expect tab.texts(css(".toast span")) == [damaged]
  expect title_in(tab) == first_title
  expect (gaps(tab), owners(tab), pins(tab)) == ([0, 5], "P?", ["2"]) and tab.is_disabled("Undo")
}

test "an address with no ring in it gets no notice" {
  tab = open_tab(each("/", "/?penguins=3"))
  expect tab.count(css(".toast")) == 0 and title_in(tab) == first_title
}

// The rest makes links with any mix of faults, and judges each by what went into it.

// It has a run of each color, so each run has to be cut into a piece for every penguin.
data Link { runs: List<Int>, stray: Text, flock_size: Int }

fn Link.address(self) -> Text {
  letters = List.filled_by(@runs.size, at => "rbygk"[at..at + 1].repeat(@runs[at])).join("")
  "/?ring={letters}{@stray}&penguins={@flock_size}"
}

fn Link.notices(self) -> List<Text> {
  if @stray != "" or not (1 <= @runs.sum() <= 30 and 2 <= @flock_size <= 4) { return [damaged] }
  if @runs.any(run => run % @flock_size != 0) { return [uneven] }
  if @runs.size * (@flock_size - 1) > 8 { [too_many_cuts] } else { [] }
}

fn random_link(edit rng: random.Rng) -> Link {
  flock_size = [1, 2, 2, 3, 3, 4, 4, 5][rng.below(8)]
  var runs = List<Int>()
  for _ in 0..rng.below(6) { runs.push(flock_size * rng.between(1, 2)) }
  if rng.below(3) == 0 and not runs.is_empty() { runs[0] += [-1, 1][rng.below(2)] }
  Link {
    runs,
    flock_size,
    stray: if rng.below(6) == 0 { ["x", "R", "%C3%A9"][rng.below(3)] } else { "" },
  }
}

test "any link gets the first notice that fits it, or opens with none" {
  set_time_limit(120s)
  tab = open_tab("/")
  var rng = random.new(each(1, 2)), outcomes = Set<List<Text>>()
  for _ in 0..40 {
    link = random_link(edit rng)
    tab.visit(link.address())
    expect tab.texts(css(".toast span")) == link.notices()
    expect (tab.address() == link.address()) == link.notices().is_empty()
    outcomes.add(link.notices())
  }

  expect outcomes.size == 4
}
