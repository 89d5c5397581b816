// What the page says of a link that can't be played.
import test_tabs { css, open_tab }

with test_tabs

const damaged = "That link is damaged, so here’s another nest."
const uneven = "That ring can’t be shared equally, so here’s another nest."
const too_many_cuts = "That ring takes over 8 cuts, so here’s another nest."

test "a link that can't be played says why, and opens a nest that can" {
  (query, notice) = each(
    (Text("ring=rrbb"), damaged),
    (Text("ring=rrbb&penguins=5"), damaged),
    (Text("ring=rrxx&penguins=2"), damaged),
    (Text("ring=rrb&penguins=1"), damaged),
    (Text("ring=rr&penguins=0"), damaged),
    (Text("ring=&penguins=2"), damaged),
    ("ring={"r".repeat(31)}&penguins=2", damaged),
    ("ring={"r".repeat(32)}&penguins=2", damaged),
    (Text("ring=rrb&penguins=2"), uneven),
    (Text("ring=rrrb&penguins=2"), uneven),
    (Text("ring=r&penguins=2"), uneven),
    (Text("ring=rrbb&penguins=4"), uneven),
    (Text("ring=rrrrbbbbyyyy&penguins=4"), too_many_cuts),
  )
  tab = open_tab("/?{query}")
  expect tab.texts(css(".toast span")) == [notice]
  expect tab.texts(css("h2")) == ["Nest 1: First Thaw"]

  tab.reload()
  expect tab.count(css(".toast")) == 0
}

test "an address with no ring in it gets no notice" {
  tab = open_tab(each("/", "/?penguins=3"))
  expect tab.count(css(".toast")) == 0 and tab.texts(css("h2")) == ["Nest 1: First Thaw"]
}
