// Why every fair division is one of the walk's deals, under one of the ways to name its penguins.
part of search

// The penguins who have any of the first few pebbles, in the order that they were first served.
spec fn served_before(takers: [Penguin], at: Int) -> [Penguin] {
  require 0 <= at <= takers.size
  decreases at
  claim result.size <= at and result.all_distinct(it => it)
  claim every penguin: Penguin { result.has(penguin) == takers[..at].has(penguin) }

  if at == 0 { return [] }
  earlier = served_before(takers, at - 1)
  if earlier.has(takers[at - 1]) { earlier } else { earlier + [takers[at - 1]] }
}

spec fn takers_in(division: Division) -> [Penguin] {
  division.handout().map(pebble => pebble.1 else :pip)
}

spec fn names_in(division: Division) -> [Penguin] {
  served_before(takers_in(division), takers_in(division).size)
}

spec fn deal_in(division: Division) -> [Size] {
  takers_in(division).map(taker => names_in(division).find(taker) else 0)
}

// Whether a deal, with these names for its penguins, hands the pebbles out as a division does.
spec fn describes(deal: [Size], names: [Penguin], division: Division) -> Bool {
  deal.size == division.ring.pebbles.size
    and names.all_distinct(it => it)
    and every pebble, number in deal {
      number < names.size and division.owner_of(pebble) == names[number]
    }
}

spec fn is_among(division: Division, deals: [List<Size>], namings: [List<Penguin>]) -> Bool {
  any deal in deals {
    any names in namings { describes(deal, names, division) }
  }
}

proof fn fair_division_is_a_deal(division: Division) {
  require is_fair(division)

  spec ring = division.ring
  spec deal = deal_in(division)
  spec names = names_in(division)
  claim describes(deal, names, division)
  claim names.size == ring.flock_size and is_order_of(names, ring.flock())
  claim deal[0] == 0 and is_in_order(deal, 1, 1)
  claim cuts_after(deal, 0) <= division.markers.size
  claim every number in 0..ring.flock_size {
    every color: Color {
      dealt(ring.pebbles, deal, 0, number, color) == ring.share(color)
    }
  }

  spec takers = takers_in(division)
  fair_means_all_are_served(division)
  prove takers.size == ring.pebbles.size
  prove every pebble in 0..takers.size { division.owner_of(pebble) == takers[pebble] }
  prove is_order_of(names, ring.flock())
  pigeonhole(names, it => it, ring.flock())
  pigeonhole(ring.flock(), it => it, names)
  numbers_follow_first_servings(takers, deal, 1)
  prove served_before(takers, 1) == [takers[0]]
  each_change_of_hands_takes_a_marker(division, deal, names, 0)
  prove every number in 0..ring.flock_size {
    every color: Color {
      dealt(ring.pebbles, deal, 0, number, color) == count_owned(division, names[number], color)
    }
  } by {
    dealt_is_held(division.handout(), ring.pebbles, deal, 0, number, names[number], color)
  }
}

proof fn numbers_follow_first_servings(takers: [Penguin], deal: [Size], at: Int) {
  spec names = served_before(takers, takers.size)

  require 0 <= at <= takers.size, deal.size == takers.size
  require every pebble, number in deal { number < names.size and names[number] == takers[pebble] }
  decreases takers.size - at

  claim served_before(takers, at).is_prefix_of(names)
  claim is_in_order(deal, at, served_before(takers, at).size)

  if at < takers.size { numbers_follow_first_servings(takers, deal, at + 1) }
}

proof fn each_change_of_hands_takes_a_marker(
  division: Division,
  deal: [Size],
  names: [Penguin],
  at: Int,
) {
  require describes(deal, names, division), 0 <= at < deal.size, deal[0] == 0
  decreases deal.size - at
  claim cuts_after(deal, at) <= division.markers.count(marker => marker.gap == 0 or marker.gap > at)

  if at + 1 < deal.size {
    each_change_of_hands_takes_a_marker(division, deal, names, at + 1)
    only_markers_change_hands(division, at + 1)
  } else {
    only_markers_change_hands(division, 0)
  }
}

proof fn dealt_is_held(
  handout: [(Color, Penguin?)],
  pebbles: [Color],
  deal: [Size],
  at: Int,
  number: Int,
  name: Penguin,
  color: Color,
) {
  require handout.size == pebbles.size, deal.size == pebbles.size, 0 <= at <= deal.size
  require every i, pebble in handout {
    pebble.0 == pebbles[i] and (pebble.1 == name) == (deal[i] == number)
  }

  decreases deal.size - at
  claim dealt(pebbles, deal, at, number, color)
    == handout[at..].count(pebble => pebble.0 == color and pebble.1 == name)

  if at < deal.size {
    dealt_is_held(handout, pebbles, deal, at + 1, number, name, color)
  }
}

proof fn one_fewer(penguins: [Penguin], at: Size) {
  require at < penguins.size, penguins.all_distinct(it => it)

  spec others = penguins.filter(other => other != penguins[at])
  claim others.size == penguins.size - 1 and others.all_distinct(it => it)
}
