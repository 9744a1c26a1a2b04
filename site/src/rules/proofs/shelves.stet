// What follows from the dishwasher's rule.
part of shelves

// The rule leaves no choice: a rack and a pan have just one route, and just one outcome.
pub proof fn rule_decides(
  before: Shelves,
  pan: Int,
  after: Shelves,
  route: Route,
  other_after: Shelves,
  other_route: Route,
) {
  require follows_the_rule(before, after, pan, route)
  require follows_the_rule(before, other_after, pan, other_route)
  claim route == other_route and after == other_after

  prove every shelf in 0..route.size {
    shelf < other_route.size
      and route[shelf] == other_route[shelf]
      and (shelf == route.size - 1) == (shelf == other_route.size - 1)
  }

  prove route == other_route
  prove every shelf in 0..after.size { after[shelf] == other_after[shelf] }
}

pub proof fn has_one_slot(shelves: Shelves, a: Slot, b: Slot, number: Int) {
  require holds(shelves, a, number) and holds(shelves, b, number) and copies(shelves, number) <= 1
  claim a == b
}

// A slot holds more than any other that's neither lower nor further right.
pub proof fn grows(shelves: Shelves, first: Slot, second: Slot) {
  require is_increasing(shelves) and is_on(shelves, first) and is_on(shelves, second)
  require first != second and first.shelf <= second.shelf and first.place <= second.place
  decreases second.shelf
  claim shelves[first.shelf][first.place] < shelves[second.shelf][second.place]

  above = Slot { shelf: second.shelf - 1, place: second.place }
  if first.shelf < second.shelf and above != first { grows(shelves, first, above) }
}
