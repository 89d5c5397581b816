// Looks for fair ways to cut a ring. It's proved to miss none, and puzzle.stet checks that those it
// finds are fair.
must not panic

import ./division { Division, Marker, only_markers_change_hands }
import ./fairness { count_owned, fair_means_all_are_served, is_fair }
import ./ring { Color, Penguin, Ring, Share, max_pebbles }

part proofs/naming
part proofs/walk

// A walk round the ring that hands out each pebble as it comes to it. Penguins are interchangeable,
// so the walk serves them in order, starting with penguin 0, and their names are shuffled
// afterward.
type Walk {
  pebbles: List<Color>,
  // What each penguin is still owed, by color and in all.
  owed: List<List<Share>>,
  owed_in_all: List<Int>,
  // Who has each pebble that's been passed.
  owners: List<Size> = [],
  found: List<List<Size>> = [],
}
  claim @owners.size <= @pebbles.size <= max_pebbles and @owed.size == @owed_in_all.size <= 4
  claim every row in @owed { row.size == Color.all.size }
  claim every penguin, row in @owed { @owed_in_all[penguin] == row.sum() }
  claim @owners.all(owner => owner < @owed.size)
  claim every deal in @found {
    deal.size == @pebbles.size and deal.all(owner => owner < @owed.size)
  }

// Every fair way to cut the ring in at most this many places.
pub fn fair_cuts(ring: Ring, allowance: Int) -> List<List<Marker>> {
  claim every division: Division {
    if division.ring == ring and is_fair(division) and division.markers.size <= allowance {
      any markers in result { division.trims_to(markers) }
    }
  }

  shares = Color.all.map(color => ring.share(color))
  var walk = Walk {
    pebbles: ring.pebbles,
    owed: List.filled(ring.flock_size, shares),
    owed_in_all: List.filled(ring.flock_size, shares.sum()),
  }

  spec start = walk
  walk.give_next_to(0, 1, allowance)

  namings = orders_of(ring.flock())
  prove every division: Division {
    if division.ring == ring and is_fair(division) and division.markers.size <= allowance {
      is_among(division, walk.found, namings)
    }
  } by {
    fair_division_is_a_deal(division)
    prove start.leads_to(deal_in(division), 0, 1, allowance)
  }

  cuts_for(walk.found, namings)
}

// The markers for each deal, under each way to name its penguins.
fn cuts_for(deals: [List<Size>], namings: [List<Penguin>]) -> List<List<Marker>> {
  proved require every owners in deals {
    every names in namings { owners.all(owner => owner < names.size) }
  }

  claim every division: Division {
    if is_among(division, deals, namings) {
      any markers in result { division.trims_to(markers) }
    }
  }

  var cuts = List<List<Marker>>()
  for owners in deals { cuts += namings.map(names => markers_for(owners, names)) }

  cuts
}

// Gives a penguin the next pebble, tries every way to go on from there, and takes the pebble back.
// `served` is how many penguins then have something.
fn Walk.give_next_to(edit self, penguin: Size, served: Int, cuts_left: Int) {
  require @owners.size < @pebbles.size <= max_pebbles,
    penguin < @owed.size,
    0 <= served <= @owed.size
  decreases @pebbles.size - @owners.size
  claim identical(self, Walk { ..old self, found: @found })
  claim every deal in old @found { @found.has(deal) }
  claim every deal: List<Size> {
    if (old self).leads_to(deal, penguin, served, cuts_left) { @found.has(deal) }
  }

  color = Int(@pebbles[@owners.size])
  if @owed[penguin][color] == 0 or @cuts_needed_after(penguin) > cuts_left { return }

  @owed[penguin][color] -= 1
  @owed_in_all[penguin] -= 1
  @owners.push(penguin)

  if @owners.size == @pebbles.size {
    @found.push(@owners)
  } else {
    spec here = self
    for next in 0..min(served + 1, @owed.size) {
      invariant identical(self, Walk { ..here, found: @found })
      invariant every deal: List<Size> {
        if (old self).leads_to(deal, penguin, served, cuts_left) and deal[here.owners.size] < next {
          @found.has(deal)
        }
      }

      @give_next_to(next, max(served, next + 1), cuts_left - Int(next != penguin))
    }
  }

  @owners.pop()
  @owed_in_all[penguin] += 1
  @owed[penguin][color] += 1
}

// It takes a cut to reach each other penguin who's still owed something, and one to get back to
// penguin 0, whose arc the ring began with.
fn Walk.cuts_needed_after(self, penguin: Size) -> Int {
  claim 0 <= result <= 4
  claim every deal: List<Size> {
    if @is_settled_by(deal, penguin) { result <= cuts_after(deal, @owners.size) }
  }

  var others = 0
  for other in 1..@owed_in_all.size {
    invariant every deal: List<Size> {
      if @is_settled_by(deal, penguin) {
        others
          <= Int(1 < other and is_waiting(deal, @owners.size, 1))
            + Int(2 < other and is_waiting(deal, @owners.size, 2))
            + Int(3 < other and is_waiting(deal, @owners.size, 3))
      }
    }

    if other != penguin and @owed_in_all[other] > 0 { others += 1 }
  }

  prove every deal: List<Size> {
    if @is_settled_by(deal, penguin) {
      (others == 0 and penguin == 0) or others + 1 <= cuts_after(deal, @owners.size)
    }
  } by {
    each_waiting_penguin_takes_a_cut(deal, @owners.size)
  }

  if others == 0 and penguin == 0 { 0 } else { others + 1 }
}

// A marker goes wherever two neighboring pebbles have different owners.
fn markers_for(owners: [Size], names: [Penguin]) -> List<Marker> {
  proved require owners.all(owner => owner < names.size)
  claim every division: Division {
    if describes(owners, names, division) { division.trims_to(result) }
  }

  var markers = List<Marker>()
  for gap, owner in owners {
    invariant markers.all_distinct(marker => marker.gap)
    invariant every marker in markers {
      marker.gap < gap and is_turn(owners, marker.gap) and marker.owner == names[owners[marker.gap]]
    }

    invariant every passed in 0..gap {
      not is_turn(owners, passed) or markers.any(marker => marker.gap == passed)
    }

    if owner != owners[(gap + owners.size - 1) % owners.size] {
      markers.push(Marker { gap, owner: names[owner] })
    }
  }

  prove every division: Division {
    if describes(owners, names, division) { division.trims_to(markers) }
  } by {
    prove every marker in markers { division.markers.has(marker) } by {
      only_markers_change_hands(division, marker.gap)
    }
  }

  markers
}

spec fn is_turn(owners: [Size], gap: Int) -> Bool {
  require 0 <= gap < owners.size

  owners[gap] != owners[if gap == 0 { owners.size - 1 } else { gap - 1 }]
}

spec fn is_order_of(order: [Penguin], penguins: [Penguin]) -> Bool {
  order.all_distinct(it => it)
    and every penguin: Penguin { order.has(penguin) == penguins.has(penguin) }
}

fn orders_of(penguins: [Penguin]) -> List<List<Penguin>> {
  require penguins.size <= 4
  decreases penguins.size
  claim every order in result { order.size == penguins.size }
  claim every order: List<Penguin> {
    if is_order_of(order, penguins) { result.has(order) }
  }

  proved require penguins.all_distinct(it => it)

  if penguins.is_empty() { return [[]] }

  var orders = List<List<Penguin>>()
  for at, last in penguins {
    invariant every order in orders { order.size == penguins.size }
    invariant every order: List<Penguin> {
      if is_order_of(order, penguins) and penguins[..at].has(order[order.size - 1]) {
        orders.has(order)
      }
    }

    others = penguins.filter(other => other != last)
    proof one_fewer(penguins, at)
    endings = orders_of(others).map(order => order + [last])
    prove every order: List<Penguin> {
      if is_order_of(order, penguins) and order[order.size - 1] == last { endings.has(order) }
    } by {
      prove is_order_of(order[..order.size - 1], others)
      prove order == order[..order.size - 1] + [last]
    }

    orders += endings
  }

  orders
}
