// Why the walk misses nothing. A deal is a list with the number of each pebble's penguin.
part of search

// How many pebbles of a color a deal gives to a penguin, from this pebble on.
spec fn dealt(pebbles: [Color], deal: [Size], at: Int, penguin: Int, color: Color) -> Int {
  require deal.size == pebbles.size, 0 <= at <= deal.size
  decreases deal.size - at
  claim result >= 0
  claim result == 0 or is_served_from(deal, at, penguin)

  if at == deal.size { return 0 }
  Int(deal[at] == penguin and pebbles[at] == color) + dealt(pebbles, deal, at + 1, penguin, color)
}

spec fn is_served_from(deal: [Size], at: Int, penguin: Int) -> Bool {
  require 0 <= at <= deal.size
  decreases deal.size - at

  at < deal.size and (deal[at] == penguin or is_served_from(deal, at + 1, penguin))
}

// How many cuts a deal takes after this pebble, counting any that gets back to penguin 0.
spec fn cuts_after(deal: [Size], at: Int) -> Int {
  require 0 <= at < deal.size
  decreases deal.size - at
  claim result >= 0

  if at + 1 == deal.size { return Int(deal[at] != 0) }
  Int(deal[at + 1] != deal[at]) + cuts_after(deal, at + 1)
}

// Whether the penguins who have nothing yet get their first pebbles in the order of their numbers.
spec fn is_in_order(deal: [Size], at: Int, served: Int) -> Bool {
  require 0 <= at <= deal.size
  decreases deal.size - at

  at == deal.size or (deal[at] <= served and is_in_order(deal, at + 1, max(served, deal[at] + 1)))
}

// Whether a deal goes on from where the walk is, gives this penguin the next pebble, and ends with
// nobody owed anything.
spec fn Walk.is_settled_by(self, deal: [Size], penguin: Size) -> Bool {
  @owners.size < deal.size == @pebbles.size
    and deal[..@owners.size] == @owners
    and deal[@owners.size] == penguin
    and deal.all(owner => owner < @owed.size)
    and every owner in 0..@owed.size {
      every color: Color {
        @owed[owner][Int(color)] == dealt(@pebbles, deal, @owners.size, owner, color)
      }
    }
}

// The deals that `give_next_to` has to find.
spec fn Walk.leads_to(self, deal: [Size], penguin: Size, served: Int, cuts_left: Int) -> Bool {
  @is_settled_by(deal, penguin)
    and is_in_order(deal, @owners.size + 1, served)
    and cuts_after(deal, @owners.size) <= cuts_left
}

spec fn is_waiting(deal: [Size], at: Int, penguin: Int) -> Bool {
  require 0 <= at < deal.size

  deal[at] != penguin and is_served_from(deal, at, penguin)
}

proof fn each_waiting_penguin_takes_a_cut(deal: [Size], at: Int) {
  require 0 <= at < deal.size
  decreases deal.size - at

  spec others =
    Int(is_waiting(deal, at, 1)) + Int(is_waiting(deal, at, 2)) + Int(is_waiting(deal, at, 3))
  claim (others == 0 and deal[at] == 0) or cuts_after(deal, at) >= others + 1

  if at + 1 < deal.size { each_waiting_penguin_takes_a_cut(deal, at + 1) }
}
