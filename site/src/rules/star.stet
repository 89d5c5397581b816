// When a hint costs the star, and when it's forgiven.
//
// A hint is remembered in three places, since each outlasts something that the others don't:
// - The ring's `Debt` is saved, and is the same in every tab. It makes the hint count in tabs that
//   never showed it. Any tab can clear it, by settling the ring and beginning it again.
// - So each tab's try has a `had_hint` of its own, in state/hint_cost.stet, which no other tab can
//   clear. That one decides the star. It's lost when the tab reloads or leaves the ring.
// - So the board that's saved has a `had_hint` too, in state/unfinished.stet. A try that resumes
//   that board starts with it, even if the debt has been cleared since.
must not panic

import json { Json }

// How a ring has been settled, from worst to best.
pub table Standing | label: Str {
  disputed         | "In dispute"
  helped           | "✓ Settled"
  unaided          | "★ No hints"
}

Standing is Json

// What a try has earned so far.
pub fn earned(is_won: Bool, had_hint: Bool) -> Standing {
  claim (result == :disputed) == not is_won
  claim (result == :unaided) == (is_won and not had_hint)

  if not is_won { return :disputed }
  if had_hint { :helped } else { :unaided }
}

// A ring keeps the best standing that it has had.
pub fn better_of(a: Standing, b: Standing) -> Standing {
  // No later try takes away a star or a truce, and neither comes from nowhere.
  claim (result == :unaided) == (a == :unaided or b == :unaided)
  claim (result == :disputed) == (a == :disputed and b == :disputed)

  if Int(b) > Int(a) { b } else { a }
}

// What has become of the last hint on a ring. That hint counts until this is `clear`.
pub type Debt =
  | clear         // There has been none, or it has been forgiven.
  | hinted        // There has been no truce since, so nothing forgives it yet.
  | left_settled  // A truce followed. Opening the ring, or Start over at a truce, forgives it.
  | played_on     // A move unsettled the ring again. Only Start over at a truce now forgives it.

Debt is Json

// A tab's try has a hint once one is shown there, or its board is played while the ring has a debt.
// It keeps that even if another tab begins the ring again.
pub data Account { debt: Debt, had_hint: Bool }

pub type Event =
  | hint
  | move(is_truce: Bool)  // Undo and Redo are moves, and so is Start over on an unsettled ring.
  | pin_settled  // A pin goes in or comes out while the ring is settled, which is no new truce.
  | start_over_settled
  | open(had_hint: Bool)  // This says whether the board that comes back had one.

pub fn Account.after(self, event: Event) -> Account {
  // A hint counts from the moment it's shown, and against any board that's played meanwhile.
  claim if event == :hint { result.debt == :hinted and result.had_hint }
  claim if event is :move(_) { result.had_hint == (@had_hint or @debt != :clear) }

  // A pin on a settled ring costs no star, and forgives no hint that has come since the truce.
  claim if event == :pin_settled {
    result.had_hint == @had_hint and (result.debt == :hinted) == (@debt == :hinted)
  }

  // A new try has had no hint, and one that comes back is as it was left.
  claim if event == :start_over_settled { not result.had_hint }
  claim if event is :open(had_hint) { result.had_hint == had_hint }

  // Nothing but a hint makes a debt, and what's proved of debts below holds in every tab.
  claim if @debt == :clear and event != :hint { result.debt == :clear }
  claim result.debt == debt_after(@debt, event)

  had_hint = match event {
    :hint => true
    :move(_) => @had_hint or @debt != :clear
    :pin_settled => @had_hint
    :start_over_settled => false
    :open(was_hinted) => was_hinted
  }

  Account { debt: debt_after(@debt, event), had_hint }
}

table debt_after(debt: Debt, event: Event) -> Debt {
  _                           | :hint               => :hinted
  :clear                      | _                   => :clear
  _                           | :move(true)         => :left_settled
  :left_settled               | :move(false)        => :played_on
  :played_on                  | :pin_settled        => :left_settled
  :left_settled               | :open(_)            => :clear
  :left_settled or :played_on | :start_over_settled => :clear
  _                           | _                   => debt
}

spec fn debt_since_hint(events: [Event]) -> Debt {
  last = events.last() else return :hinted
  debt_after(debt_since_hint(events[..events.size - 1]), last)
}

// Whatever follows a hint, in any tabs, it isn't forgiven without a truce and then a new beginning.
pub proof fn is_forgiven_only_after_a_truce(events: [Event]) {
  claim if debt_since_hint(events) != :hinted { events.has(:move(true)) }
  claim if debt_since_hint(events) == :clear {
    any later in 0..events.size {
      events[later] is :start_over_settled | :open(_) and events[..later].has(:move(true))
    }
  }

  if events.size > 0 { is_forgiven_only_after_a_truce(events[..events.size - 1]) }
}

// After a truce, Start over or opening the ring forgives every hint. After an Undo, opening
// doesn't.
pub proof fn is_forgiven_by_a_new_try(account: Account, had_hint: Bool) {
  spec settled = account.after(:move(true))
  claim settled.after(:start_over_settled) == Account { debt: :clear, had_hint: false }
  claim settled.after(:open(false)) == Account { debt: :clear, had_hint: false }
  claim (settled.after(:move(false)).after(:open(had_hint)).debt == :clear)
    == (account.debt == :clear)
}
