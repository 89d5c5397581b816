// The nest that the page chooses, at its plain address or after a bad link.
import random
import test_tabs { css, open_tab }
import ./rules/nests
import ./test_helpers/first_nest { first_link, first_title, second_title, win_first_nest }
import ./test_helpers/gestures {
  advice_in, gaps, open_nest_by_keys, owners, place_marker, standings_in, title_in,
}
import ./test_helpers/saves { store_settled }

with test_tabs

test "after a reload, Back returns to the nest that the page chose, and Forward to the next ring" {
  set_time_limit(120s)
  tab = open_tab(each("/", "/?ring=rrb&penguins=2"))
  win_first_nest(tab)
  (controls, title) = each(("Nests,Find a nest", "A Gentle Nest"), ("Next nest", second_title))
  for control in controls.split(',') { tab.press_in(control, "enter") }
  next_link = tab.address()

  tab.reload()
  tab.back()
  expect (title_in(tab), gaps(tab), owners(tab)) == (first_title, [0, 3], "??")
  tab.forward()
  expect title_in(tab) == title and tab.address() == next_link
}

test "a reload stays on a nest that's being replayed, and a fresh visit goes on to the next" {
  set_time_limit(120s)
  tab = open_tab("/")
  tab.click("Hint")
  win_first_nest(tab)
  tab.click("Start over")
  place_marker(tab, 1, 1)
  tab.reload()
  expect title_in(tab) == first_title and gaps(tab) == [1, 3]

  win_first_nest(tab)
  expect advice_in(tab).ends_with("★ No hints")
  expect title_in(open_tab("/")) == second_title
}

test "once every nest is settled, the page opens at the first" {
  tab = open_tab("/")
  store_settled(tab, nests.all.size)
  tab.visit("/")
  expect title_in(tab) == first_title
  expect standings_in(tab) == List.filled(12, Text("✓ Settled"))
}

test "a ring's link keeps its other parameters, and the plain address loses them" {
  link = "/?penguins=2&from=mail&ring=rrbb"
  tab = open_tab(link)
  expect title_in(tab) == "A Gentle Nest" and tab.count(css(".toast")) == 0
  expect tab.address() == link

  tab.visit("/?from=mail#top")
  expect title_in(tab) == first_title and tab.count(css(".toast")) == 0
  expect tab.address() == first_link
}

// The rest wanders through a tab's history as nests get settled, and compares it with a list.

const unplayable: List<Text> = ["/", "/?penguins=3", "/?ring=rrbb", "/?ring=rrb&penguins=2"]

type Action = settle_elsewhere | visit | choose | reload | back | forward

const actions: List<Action> = Action.all + [:back, :back]

test "each step of a tab's history keeps its nest, whatever has been settled since" {
  set_time_limit(120s)
  tab = open_tab("/")
  var rng = random.new(each(1, 2, 3))
  var history: List<Int> = [0], at = 0, settled = 0
  for _ in 0..40 {
    var opened: Int? = none
    match actions[rng.below(actions.size)] {
      :settle_elsewhere => {
        settled += 1
        store_settled(tab, settled)
      }
      :visit => {
        // A browser makes no new step for the address that it's already at.
        others = unplayable.filter(other => other != tab.address())
        tab.visit(others[rng.below(others.size)])
        opened = settled
      }
      :choose => {
        next = (history[at] + 1) % nests.all.size
        open_nest_by_keys(tab, next + 1)
        opened = next
      }
      :reload => tab.reload()
      :back => if at > 0 {
        tab.back()
        at -= 1
      }
      :forward => if at + 1 < history.size {
        tab.forward()
        at += 1
      }
    }

    if opened is some(nest) {
      history = history[..=at] + [nest]
      at += 1
    }

    expect title_in(tab) == "Nest {history[at] + 1}: {nests.all[history[at]].title}"
  }
}
