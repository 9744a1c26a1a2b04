// What follows from the dishwasher's rule.
part of shelves

// The rule leaves no choice: a rack and a pan have just one route, and just one outcome.
pub proof fn rule_decides(
  before: Shelves,
  pan: Int,
  after: Shelves,
  route: Route,
  other_after: Shelves,
  other_route: Route,
) {
  require follows_the_rule(before, after, pan, route)
  require follows_the_rule(before, other_after, pan, other_route)
  claim route == other_route and after == other_after

  prove every shelf in 0..route.size {
    shelf < other_route.size
      and route[shelf] == other_route[shelf]
      and (shelf == route.size - 1) == (shelf == other_route.size - 1)
  }
}

pub proof fn has_one_slot(shelves: Shelves, a: Slot, b: Slot, number: Int) {
  require holds(shelves, a, number) and holds(shelves, b, number) and copies(shelves, number) <= 1
  claim a == b
}

// A slot holds more than any other that's neither lower nor further right.
pub proof fn grows(shelves: Shelves, first: Slot, second: Slot) {
  require is_increasing(shelves) and is_on(shelves, first) and is_on(shelves, second)
  require first != second and first.shelf <= second.shelf and first.place <= second.place
  decreases second.shelf
  claim shelves[first.shelf][first.place] < shelves[second.shelf][second.place]

  above = Slot { shelf: second.shelf - 1, place: second.place }
  if first.shelf < second.shelf and above != first { grows(shelves, first, above) }
}

// The row bumping lemma. Of two pans in a row, the second ends on a lower shelf just if it's
// smaller.
pub proof fn next_pan(
  start: Shelves,
  first: Int,
  first_route: Route,
  middle: Shelves,
  second: Int,
  second_route: Route,
  end: Shelves,
) {
  require is_increasing(start) and is_increasing(middle) and first != second
  require follows_the_rule(start, middle, first, first_route)
  require follows_the_rule(middle, end, second, second_route)
  claim (second_route.size > first_route.size) == (second < first)

  if first < second {
    prove every shelf in 0..second_route.size {
      shelf < first_route.size
        and arriving(start, first, first_route, shelf)
          < arriving(middle, second, second_route, shelf)
        and first_route[shelf] < second_route[shelf]
    }
  } else {
    prove every shelf in 0..first_route.size {
      shelf < second_route.size - 1
        and arriving(middle, second, second_route, shelf)
          < arriving(start, first, first_route, shelf)
        and second_route[shelf] <= first_route[shelf]
    }
  }
}

pub spec fn is_on_shelf(rack: Shelves, shelf: Int, size: Int) -> Bool {
  0 <= shelf < rack.size and rack[shelf].has(size)
}

pub spec fn lacks(rack: Shelves, size: Int) -> Bool {
  every shelf in 0..rack.size { not is_on_shelf(rack, shelf, size) }
}

// Whether `is_lower` says if the next size up is on a lower shelf, supposing that both are there.
pub spec fn has_next_size(rack: Shelves, size: Int, is_lower: Bool) -> Bool {
  every a in 0..rack.size {
    every b in 0..rack.size {
      if is_on_shelf(rack, a, size) and is_on_shelf(rack, b, size + 1) { (b > a) == is_lower }
    }
  }
}

// A pan on a shelf has either just arrived along the route, or was there and wasn't bumped.
proof fn came_from(before: Shelves, after: Shelves, pan: Int, route: Route, shelf: Int, size: Int) {
  require is_increasing(before)
    and follows_the_rule(before, after, pan, route)
    and is_on_shelf(after, shelf, size)
  claim if shelf < route.size and size == arriving(before, pan, route, shelf) {
    if shelf == 0 { size == pan } else { is_on_shelf(before, shelf - 1, size) }
  } else {
    is_on_shelf(before, shelf, size)
      and (shelf + 1 >= route.size or size != arriving(before, pan, route, shelf + 1))
  }
}

// The later of two consecutive sizes to arrive settles whether the larger is lower, for good.
pub proof fn next_size(
  before: Shelves,
  after: Shelves,
  pan: Int,
  route: Route,
  size: Int,
  is_lower: Bool,
) {
  require is_increasing(before)
    and follows_the_rule(before, after, pan, route)
    and lacks(before, pan)
  require if pan == size {
    is_lower
  } else if pan == size + 1 {
    not is_lower
  } else {
    has_next_size(before, size, is_lower)
  }

  claim has_next_size(after, size, is_lower)

  prove every a in 0..after.size {
    every b in 0..after.size {
      if is_on_shelf(after, a, size) and is_on_shelf(after, b, size + 1) { (b > a) == is_lower }
    }
  } by {
    came_from(before, after, pan, route, a, size)
    came_from(before, after, pan, route, b, size + 1)
    has_smaller_moved = a < route.size and size == arriving(before, pan, route, a)
    has_larger_moved = b < route.size and size + 1 == arriving(before, pan, route, b)
    if has_smaller_moved and not has_larger_moved {
      // It would have bumped the larger one.
      prove b != a
    } else if has_larger_moved and not has_smaller_moved {
      // Whatever bumped it would have bumped the smaller one first.
      prove a != b - 1
    }
  }
}

// In reading order, a slot follows the one on its left, or else the last on the shelf above.
proof fn reads_on(slots: List<Slot>, shelves: Shelves, at: Int) {
  require is_increasing(shelves) and lists_slots_of(slots, shelves) and 0 <= at < slots.size

  spec slot = slots[at]
  claim (at == 0) == (slot.shelf == 0 and slot.place == 0)
  claim if slot.place > 0 {
    slots[at - 1] == Slot { ..slot, place: slot.place - 1 }
  } else if slot.shelf > 0 {
    slots[at - 1].shelf == slot.shelf - 1
      and slots[at - 1].place == shelves[slot.shelf - 1].size - 1
  } else {
    true
  }

  if slot.place > 0 {
    prove slots.has(Slot { ..slot, place: slot.place - 1 })
  } else if slot.shelf > 0 {
    prove slots.has(Slot { shelf: slot.shelf - 1, place: shelves[slot.shelf - 1].size - 1 })
  }
}

pub proof fn leaves_no_gaps(slots: List<Slot>, shelves: Shelves) {
  require is_increasing(shelves) and lists_slots_of(slots, shelves)
  claim has_no_gaps(slots) and is_stacked(slots)

  prove every at in 0..slots.size { follows_on(slots, at) } by { reads_on(slots, shelves, at) }
  prove every slot in slots {
    slot.shelf == 0 or (slot.shelf > 0 and slots.has(Slot { ..slot, shelf: slot.shelf - 1 }))
  }
}

pub proof fn counts_joined(shelves: Shelves) {
  decreases shelves.size
  claim shelves.flat_map(row => row).size == shelves.sum(row => row.size)
  claim every number in shelves.flat_map(row => row) { copies(shelves, number) > 0 }

  if shelves.size > 0 { counts_joined(shelves[..shelves.size - 1]) }
}

// Joining the shelves end to end puts their numbers in reading order.
pub proof fn flattens(slots: List<Slot>, shelves: Shelves, at: Int) {
  require is_increasing(shelves) and lists_slots_of(slots, shelves) and 0 <= at < slots.size

  spec joined = shelves.flat_map(row => row)
  claim at < joined.size and holds(shelves, slots[at], joined[at])

  prove every index in 0..slots.size {
    index == shelves[..slots[index].shelf].sum(row => row.size) + slots[index].place
  } by {
    reads_on(slots, shelves, index)
  }

  shelf = slots[at].shelf
  counts_joined(shelves[..shelf])
}

// A bumped pan never moves right. On the shelf that it left, it belongs just after the pan that
// took its place.
pub proof fn was_bumped(before: Shelves, after: Shelves, pan: Int, route: Route, shelf: Int) {
  require is_increasing(before)
    and follows_the_rule(before, after, pan, route)
    and 0 < shelf < route.size

  spec (from, place, above) = (route[shelf - 1], route[shelf], after[shelf - 1])
  claim 0 <= place <= from < above.size and place < after[shelf].size
  claim every at, other in above {
    if at <= from { other < after[shelf][place] } else { other > after[shelf][place] }
  }
}

// There's only one way to list a rack's slots in reading order.
pub proof fn lists_one_way(a: List<Slot>, b: List<Slot>, shelves: Shelves) {
  require lists_slots_of(a, shelves) and lists_slots_of(b, shelves)
  claim a == b

  // Each list has the other's next slot, and neither can have it any later.
  prove every at in 0..a.size { a[at] == b[at] } by { prove b.has(a[at]) and a.has(b[at]) }
}
