// Rows of numbers, and the one rule by which a pan is put away on them. Mathematicians call this
// row insertion into a Young tableau.

part proofs/shelves

// The top shelf comes first. The rack holds pan sizes in this form, and the log holds minutes.
pub type Shelves = List<List<Int>>

// Both numbers count from 0, starting at the top left.
pub data Slot { shelf: Int, place: Int }

// The place that a minute changed on each shelf, from the top down.
pub type Route = List<Int>

// The slot that a route newly fills.
pub fn end_of(route: [Int]) -> Slot { Slot { shelf: route.size - 1, place: route[route.size - 1] } }

// Whether the numbers increase along every shelf and down every column, with no gap above any.
pub spec fn is_increasing(shelves: [List<Int>]) -> Bool {
  (every row in shelves { row.size > 0 and rises(row) })
    and every shelf in 1..shelves.size { sits_under(shelves[shelf], shelves[shelf - 1]) }
}

spec fn rises(row: [Int]) -> Bool {
  every right in 0..row.size {
    every left in 0..right { row[left] < row[right] }
  }
}

spec fn sits_under(lower: [Int], upper: [Int]) -> Bool {
  lower.size <= upper.size and every place in 0..lower.size { upper[place] < lower[place] }
}

// How many times a number appears, on all of the shelves together.
pub spec fn copies(shelves: [List<Int>], number: Int) -> Int {
  shelves.sum(row => row.count_of(number))
}

// A shelf below the last one counts as empty.
pub spec fn length(shelves: [List<Int>], shelf: Int) -> Int {
  if 0 <= shelf < shelves.size { shelves[shelf].size } else { 0 }
}

pub spec fn holds(shelves: [List<Int>], slot: Slot, number: Int) -> Bool {
  is_on(shelves, slot) and shelves[slot.shelf][slot.place] == number
}

// The pan that comes to a shelf: the new one at the top, and lower down the one that was bumped.
spec fn arriving(before: [List<Int>], pan: Int, route: [Int], shelf: Int) -> Int {
  if shelf == 0 { pan } else { before[shelf - 1][route[shelf - 1]] }
}

// Whether `pan` took the place of the first larger pan in a row, and nothing else there moved.
spec fn bumps(before: [Int], after: [Int], pan: Int, place: Int) -> Bool {
  0 <= place < before.size
    and before[place] > pan
    and (every left in 0..place { before[left] < pan })
    and after == before[..place] + [pan] + before[place + 1..]
}

// Whether `pan` found nothing larger on a shelf, and joined its end.
spec fn joins(before: [List<Int>], after: [List<Int>], pan: Int, shelf: Int) -> Bool {
  if shelf == before.size { return after[shelf] == [pan] }
  (every other in before[shelf] { other < pan }) and after[shelf] == before[shelf] + [pan]
}

// This is the dishwasher's rule. A pan bumps one down from each shelf of its route but the last,
// where the pan that arrives joins the end. The shelves below that aren't touched.
pub spec fn follows_the_rule(
  before: [List<Int>],
  after: [List<Int>],
  pan: Int,
  route: [Int],
) -> Bool {
  last = route.size - 1
  0 <= last <= before.size
    and after.size == max(before.size, last + 1)
    and (every shelf in 0..last { 0 <= route[shelf] < before[shelf].size })
    and (every shelf in 0..last {
      bumps(before[shelf], after[shelf], arriving(before, pan, route, shelf), route[shelf])
    })
    and joins(before, after, arriving(before, pan, route, last), last)
    and route[last] == length(before, last)
    and every shelf in last + 1..after.size { after[shelf] == before[shelf] }
}

// Whether a pan is larger than the one in a slot, and smaller than any that's right below that.
spec fn fits_below(rack: [List<Int>], shelf: Int, place: Int, pan: Int) -> Bool {
  0 <= place < length(rack, shelf)
    and rack[shelf][place] < pan
    and if place < length(rack, shelf + 1) { pan < rack[shelf + 1][place] }
}

// Puts a clean pan away, and returns its route.
pub fn put_away(edit rack: Shelves, pan: Int) -> Route {
  proved require is_increasing(rack) and copies(rack, pan) == 0
  proved require every size: Int { copies(rack, size) <= 1 }

  // The rack stays sorted, and no pan is lost or doubled.
  claim is_increasing(rack)
  claim rack.sum(row => row.size) == (old rack).sum(row => row.size) + 1
  claim every size: Int {
    copies(rack, size) == copies(old rack, size) + (if size == pan { 1 } else { 0 })
  }

  claim follows_the_rule(old rack, rack, pan, result)

  var held = pan, route = List<Int>()
  for shelf in 0..rack.size {
    invariant held == arriving(old rack, pan, route, shelf)

    // Every shelf so far has followed the rule.
    invariant every upper in 0..shelf {
      bumps((old rack)[upper], rack[upper], arriving(old rack, pan, route, upper), route[upper])
    }

    invariant every size: Int {
      copies(rack, size) + (if size == held { 1 } else { 0 })
        == copies(old rack, size) + (if size == pan { 1 } else { 0 })
    }

    invariant rack.sum(row => row.size) == (old rack).sum(row => row.size)

    // The rack is sorted after every bump, and not just at the end.
    invariant is_increasing(rack)

    // A bumped pan is larger than the one that took its place, and smaller than the one below that.
    invariant if shelf > 0 { fits_below(rack, shelf - 1, route[shelf - 1], held) }

    prove copies(rack, held) == 0
    prove not rack[shelf].has(held)
    place = rack[shelf].find_where(other => other > held) else {
      route.push(rack[shelf].size)
      rack[shelf].push(held)
      return route
    }

    held = replace(edit rack[shelf][place], held)
    route.push(place)
  }

  rack.push([held])
  route.push(0)
  route
}

pub spec fn is_on(shelves: [List<Int>], slot: Slot) -> Bool {
  0 <= slot.place < length(shelves, slot.shelf)
}

spec fn is_reading_order(slots: [Slot]) -> Bool {
  every b, later in slots {
    every a in 0..b {
      (slots[a].shelf, slots[a].place) < (later.shelf, later.place)
    }
  }
}

// Whether slots start at the top left, and each is right of the last or begins the next shelf.
pub spec fn has_no_gaps(slots: [Slot]) -> Bool {
  every at in 0..slots.size { follows_on(slots, at) }
}

spec fn follows_on(slots: [Slot], at: Int) -> Bool {
  require 0 <= at < slots.size

  Slot { shelf, place } = slots[at]
  if at == 0 { return shelf == 0 and place == 0 }
  previous = slots[at - 1]
  if place == 0 {
    shelf == previous.shelf + 1
  } else {
    shelf == previous.shelf and place == previous.place + 1
  }
}

// Whether each slot below the top shelf has one right above it.
pub spec fn is_stacked(slots: [Slot]) -> Bool {
  opaque

  every slot in slots {
    slot.shelf == 0
      or any above in slots { above.shelf == slot.shelf - 1 and above.place == slot.place }
  }
}

// Whether these are just the slots that are filled, in reading order.
pub spec fn lists_slots_of(slots: [Slot], shelves: [List<Int>]) -> Bool {
  slots.size == shelves.sum(row => row.size)
    and is_reading_order(slots)
    and (every slot in slots { is_on(shelves, slot) })
    and every slot: Slot {
      if is_on(shelves, slot) { slots.has(slot) }
    }
}

// Every slot that's filled, in reading order.
pub fn slots_of(shelves: Shelves) -> List<Slot> {
  claim lists_slots_of(result, shelves)

  var slots = List<Slot>()
  for shelf, row in shelves {
    invariant slots.size == shelves[..shelf].sum(it => it.size) and is_reading_order(slots)
    invariant every slot in slots { is_on(shelves, slot) and slot.shelf < shelf }

    for place in 0..row.size {
      invariant every slot: Slot {
        if is_on(shelves, slot) and (slot.shelf, slot.place) < (shelf, place) { slots.has(slot) }
      }

      slots.push(Slot { shelf, place })
    }
  }

  slots
}

// What's in each of the slots.
pub fn read_slots(shelves: Shelves, slots: [Slot]) -> List<Int?> {
  proved require is_reading_order(slots) and every slot in slots { is_on(shelves, slot) }
  proved require every number: Int { copies(shelves, number) <= 1 }
  claim result.size == slots.size
  claim every at, slot in slots { result[at] == shelves[slot.shelf][slot.place] }
  claim every entry in result { entry is some(number) and copies(shelves, number) > 0 }
  claim every b in 0..result.size {
    every a in 0..b { result[a] != result[b] }
  }

  slots.map(slot => some(shelves[slot.shelf][slot.place]))
}
