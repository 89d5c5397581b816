// Plays and finds rings at random in two tabs, and compares Your nests with a plain model.
import random
import test_tabs { BrowserTab, css, open_tab }
import ./test_helpers/gestures { advice_in, is_settled, owners, your_nests_in }

with test_tabs

// The markers start in place on each of these, so handing out the arcs settles it.
const links: List<Text> = ["?ring=rr&penguins=2", "?ring=bb&penguins=2", "?ring=yy&penguins=2"]

data Model { order: List<Text> = [], settled: Set<Text> = Set(), starred: Set<Text> = Set() }

// star.tests checks when the advice has the star, so this takes its word.
fn Model.put_first(edit self, tab: BrowserTab) {
  link = Text(tab.address()[1..])
  @order = [link] + @order.filter(other => other != link)
  if is_settled(tab) { @settled.add(link) }
  if advice_in(tab).ends_with("★ No hints") { @starred.add(link) }
}

fn Model.standing_of(self, link: Str) -> Str {
  if @starred.has(link) { return "★ No hints" }
  if @settled.has(link) { "✓ Settled" } else { "In dispute" }
}

type Action = give | hint | undo | start_over | visit | find

const actions: List<Action> = Action.all + [:give, :give, :give, :visit]

// Returns whether it was a find, a move or a hint.
fn act(tab: BrowserTab, edit rng: random.Rng) -> Bool {
  was_settled = is_settled(tab)
  action = actions[rng.below(actions.size)]
  match action {
    :give => {
      (arc, key) = match owners(tab)[..2] {
        "PM" => (2, "delete")
        "P?" => (2, "m")
        else => (1, "p")
      }

      tab.press_in(css("#arc-{arc}"), key)
      true
    }
    :hint => {
      tab.press_in("Marker 1", "h")
      not was_settled
    }
    :undo | :start_over => {
      button = if action == :undo { "Undo" } else { "Start over" }
      if tab.is_disabled(button) { return false }
      tab.press_in(button, "enter")
      action == :undo or not was_settled
    }
    :visit => {
      tab.visit("/{links[rng.below(links.size)]}")
      false
    }
    :find => {
      for control in ["Nests", "Find a nest"] { tab.press_in(control, "enter") }
      true
    }
  }
}

test "whatever is done in two tabs, both list the same rings, in order, with their best standings" {
  set_time_limit(120s)
  tabs = [open_tab("/{links[0]}"), open_tab("/{links[0]}")]
  tabs[0].press_in("Sound", "enter")
  var rng = random.new(each(1, 2, 3)), model = Model {}
  for _ in 0..40 {
    tab = tabs[rng.below(2)]
    if act(tab, edit rng) { model.put_first(tab) }
    expect your_nests_in(tabs[rng.below(2)])
      == model.order.map(link => "{link} 2 penguins · Gentle {model.standing_of(link)}")
  }

  expect model.order.size >= 3 and not model.settled.is_empty()
}
