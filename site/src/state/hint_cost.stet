// The hints that count against each ring, which are saved in the browser, and against this tab's
// try. rules/star.stet says why it takes both.
import storage
import ../rules/ring { Ring }
import ../rules/star { Account, Debt, Event }

live debts = storage.slot("pebble-truce-hints", Map<Text, Debt>())

pub var had_hint = false

pub fn update(ring: Ring, event: Event) {
  // A tab that has been asleep may not have heard of another's hint yet.
  @debts.read_again()
  key = ring.key()
  before = Account { debt: @debts.value.get(key) else :clear, had_hint: @had_hint }
  after = before.after(event)
  @had_hint = after.had_hint
  if after.debt == before.debt { return }

  @debts.change(it => {
    if after.debt == :clear { _ = it.swap_remove(key) } else { it[key] = after.debt }
  })
}
