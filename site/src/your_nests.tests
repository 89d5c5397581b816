// The list of the rings outside the twelve.
import random
import test_tabs { BrowserTab, css, open_tab, wait }
import ./test_helpers/gestures {
  advice_in, counts_in, gaps, hand_out, is_settled, open_nest, owners, place_marker, standings_in,
  title_in, your_nests_in,
}
import ./test_helpers/saves {
  saved_board, saved_marker, saved_progress, saved_record, store_boards, store_progress,
  store_record,
}
import ./test_helpers/scarce_rings { list_every_gentle_ring_for_four }

with test_tabs

const small = "?ring=rrbb&penguins=2"
const other = "?ring=bbrr&penguins=2"

fn entry(link: Str, standing: Str = "In dispute") -> Text {
  "{link} {link.cut_last('=').1 else ""} penguins · Gentle {standing}"
}

// Settles a ring of four pebbles, from its start.
fn settle(tab: BrowserTab) {
  expect gaps(tab) == [0, 1]
  for _ in 0..2 { tab.press_in("Marker 2", "right") }
  tab.press_in("Marker 1", "right")
  hand_out(tab, "pm")
}

test "the list says how to fill it, and the twelve never join it" {
  tab = open_tab("/")
  tab.press("h")
  tab.press_in("Marker 1", "left")
  expect your_nests_in(tab) == []
  tab.click("Nests")
  expect tab.has_text(css("#yours"), "Find a nest, or play one that you’ve built or been sent")
}

test "a hint lists a ring, which earns its star only in a new try, and then keeps it" {
  set_time_limit(120s)
  tab = open_tab("/{small}")
  tab.click("Hint")
  expect your_nests_in(tab) == [entry(small)]
  expect counts_in(tab) == ["0 of 12 nests settled", "0 of 1 settled"]

  settle(tab)
  expect advice_in(tab) == "Truce! Everyone has 1 red and 1 blue."
  expect your_nests_in(tab) == [entry(small, "✓ Settled")]

  tab.click("Start over")
  settle(tab)
  expect advice_in(tab) == "Truce! Everyone has 1 red and 1 blue. ★ No hints"
  expect your_nests_in(tab) == [entry(small, "★ No hints")]
  expect counts_in(tab) == ["0 of 12 nests settled", "1 of 1 settled"]

  tab.click("Start over")
  tab.click("Hint")
  settle(tab)
  expect your_nests_in(tab) == [entry(small, "★ No hints")]

  tab.click("Another nest")
  tab.reload()
  expect your_nests_in(tab) == [entry(tab.address()[1..]), entry(small, "★ No hints")]
  expect counts_in(tab) == ["0 of 12 nests settled", "1 of 2 settled"]
}

test "a ring that repeats one of the twelve has a star of its own" {
  link = "?ring=bbbbrrrrrr&penguins=2"
  tab = open_tab("/{link}")
  expect title_in(tab) == "A Gentle Nest"
  place_marker(tab, 1, 2)
  place_marker(tab, 2, 7)
  hand_out(tab, "pm")
  expect your_nests_in(tab) == [entry(link, "★ No hints")]
  expect standings_in(tab)[0] == "In dispute"
}

test "rings are separate if their letters or their flocks differ" {
  links = ["?ring=rrrr&penguins=2", "?ring=rrrr&penguins=4", "?ring=bbbb&penguins=2"]
  tab = open_tab("/")
  for link in links {
    tab.visit("/{link}")
    tab.press_in(css("#arc-1"), "p")
  }

  expect your_nests_in(tab) == links.reversed().map(link => entry(link))
}

test "any move or hint puts its ring first, in every tab" {
  (first, second) = (open_tab("/{small}"), open_tab("/{other}"))
  for key in ["p", "m", "ctrl+z"] { first.press_in(css("#arc-1"), key) }
  second.press("h")
  expect your_nests_in(first) == [entry(other), entry(small)]

  (target, key) = each(
    (css("#arc-2"), "m"),
    (css("#marker-2"), "right"),
    (css("#marker-2"), "p"),
    (Text("Hint"), "enter"),
    (Text("Undo"), "enter"),
    (Text("Redo"), "enter"),
    (Text("Start over"), "enter"),
  )
  first.press_in(target, key)
  expect your_nests_in(second) == [entry(small), entry(other)]
}

test "pressing a ring opens it as it was left, and neither that nor a new try moves it" {
  set_time_limit(120s)
  (first, second) = (open_tab("/{small}"), open_tab("/{other}"))
  first.press_in(css("#arc-2"), "m")
  settle(second)
  open_nest(first, 1)
  first.click("Nests")
  first.click(css("#yours a:nth-child(2)"))
  expect (first.address(), owners(first), first.count(css("dialog"))) == ("/{small}", "?M", 0)
  expect your_nests_in(first) == [entry(other, "★ No hints"), entry(small)]

  first.press("h")
  second.click("Start over")
  expect your_nests_in(first) == [entry(small), entry(other, "★ No hints")]
}

test "a tab that hasn't heard of another's ring or star drops neither" {
  tab = open_tab("/{small}")
  for (name, turn) in [("rrbb/2/unaided", 7), ("bbrr/2/disputed", 8)] {
    store_record(tab, name, saved_record(turn: turn), is_heard: false)
  }

  tab.press("h")
  settle(tab)
  expect your_nests_in(tab) == [entry(small, "★ No hints"), entry(other)]
}

test "a ring that there's no room for stays listed, and is saved once there is" {
  tab = open_tab("/{small}")
  tab.set_storage_full(true)
  settle(tab)
  expect tab.has_text(css(".toast"), "This browser couldn’t save Your nests.")
  expect tab.count(css(".toast")) == 1
  expect your_nests_in(tab) == [entry(small, "★ No hints")]

  tab.set_storage_full(false)
  tab.press("ctrl+z")
  tab.reload()
  expect your_nests_in(tab) == [entry(small, "★ No hints")]
}

// Leaves rings half played as the page did before there was a list, with no records of them.
fn store_old_attempts(tab: BrowserTab, ring_keys: [Str]) {
  store_boards(tab, ring_keys, saved_board([saved_marker(0, owner: "pip"), saved_marker(1)]))
}

test "a ring that was half played before there was a list is in it, and old stars are kept" {
  tab = open_tab("/")
  store_old_attempts(tab, ["rrbb/2", "bbbyrrybryrrry/2"])
  store_progress(tab, saved_progress(["First Thaw"], "unaided"))
  tab.reload()
  wait(1s)
  expect your_nests_in(tab) == [entry(small)] and standings_in(tab)[0] == "★ No hints"
  tab.click("Nests")
  tab.click(css("#yours a"))
  expect (tab.address(), owners(tab)) == ("/{small}", "P?")
}

test "old rings come last, with their own grades, and stay once they're no longer half played" {
  tab = open_tab("/{other}")
  tab.press("h")
  store_old_attempts(tab, ["rrbb/2", "bbbrrrrrbbrbrrrrrbbr/4"])
  wait(1s)
  fierce = "?ring=bbbrrrrrbbrbrrrrrbbr&penguins=4 4 penguins · Fierce In dispute"
  expect your_nests_in(tab) == [entry(other), fierce, entry(small)]

  store_old_attempts(tab, [])
  tab.reload()
  expect your_nests_in(tab) == [entry(other), fierce, entry(small)]
}

test "damage to what's saved loses no ring and no star, and lists nothing that can't be played" {
  tab = open_tab("/")
  store_old_attempts(tab, ["rrb/2", "rrrrbbbbyyyy/4"])
  store_record(tab, "rrbb/2/unaided", `{"turn":`)
  store_record(tab, "nonsense", `{}`)
  tab.reload()
  wait(1s)
  expect your_nests_in(tab) == [entry(small, "★ No hints")]
}

test "the last of hundreds of rings is drawn once it's in sight, and opens" {
  set_time_limit(120s)
  tab = open_tab("/{small}")
  list_every_gentle_ring_for_four(tab)
  tab.press("h")
  tab.click("Nests")
  expect tab.texts(css("#yours p")) == ["0 of 433 settled"]

  tab.focus(css("#yours a:last-child"))
  wait(100ms)
  expect tab.bounding_boxes(css("#yours a:last-child .pebble")).count(box => box.width > 0.0) == 12
  tab.press("enter")
  expect title_in(tab) == "A Gentle Nest" and tab.count(css(".claimant")) == 4
}

// The rest plays and finds rings at random in two tabs, and compares the list with a plain model.

// The markers start in place on each of these, so handing out the arcs settles it.
const easy_links: List<Text> = ["?ring=rr&penguins=2", "?ring=bb&penguins=2", "?ring=yy&penguins=2"]

data Model { order: List<Text> = [], settled: Set<Text> = Set(), starred: Set<Text> = Set() }

// star.tests checks when the advice has the star, so this takes its word.
fn Model.put_first(edit self, tab: BrowserTab) {
  link = Text(tab.address()[1..])
  @order = [link] + @order.filter(it => it != link)
  if is_settled(tab) { @settled.add(link) }
  if advice_in(tab).ends_with("★ No hints") { @starred.add(link) }
}

fn Model.standing_of(self, link: Str) -> Str {
  if @starred.has(link) { return "★ No hints" }
  if @settled.has(link) { "✓ Settled" } else { "In dispute" }
}

type Action = give | hint | undo | start_over | visit | find

const actions: List<Action> = Action.all + [:give, :give, :give, :visit]

// Returns whether it was a find, a move or a hint.
fn act(tab: BrowserTab, edit rng: random.Rng) -> Bool {
  was_settled = is_settled(tab)
  action = actions[rng.below(actions.size)]
  match action {
    :give => {
      (arc, key) = match owners(tab)[..2] {
        "PM" => (2, "delete")
        "P?" => (2, "m")
        else => (1, "p")
      }

      tab.press_in(css("#arc-{arc}"), key)
      true
    }
    :hint => {
      tab.press_in("Marker 1", "h")
      not was_settled
    }
    :undo | :start_over => {
      button = if action == :undo { "Undo" } else { "Start over" }
      if tab.is_disabled(button) { return false }
      tab.press_in(button, "enter")
      action == :undo or not was_settled
    }
    :visit => {
      tab.visit("/{easy_links[rng.below(easy_links.size)]}")
      false
    }
    :find => {
      for control in ["Nests", "Find a nest"] { tab.press_in(control, "enter") }
      true
    }
  }
}

test "whatever is done in two tabs, both list the same rings, in order, with their best standings" {
  set_time_limit(120s)
  tabs = [open_tab("/{easy_links[0]}"), open_tab("/{easy_links[0]}")]
  tabs[0].press_in("Sound", "enter")
  var rng = random.new(each(1, 2, 3)), model = Model {}
  for _ in 0..40 {
    tab = tabs[rng.below(2)]
    if act(tab, edit rng) { model.put_first(tab) }
    expect your_nests_in(tabs[rng.below(2)])
      == model.order.map(link => entry(link, standing: model.standing_of(link)))
  }

  expect model.order.size >= 3 and not model.settled.is_empty()
}
