// What follows from the dishwasher's rule.
part of shelves

// The rule leaves no choice: a rack and a pan have just one route, and just one outcome.
pub proof fn rule_decides(
  before: Shelves,
  pan: Int,
  after: Shelves,
  route: Route,
  other_after: Shelves,
  other_route: Route,
) {
  require follows_the_rule(before, after, pan, route)
  require follows_the_rule(before, other_after, pan, other_route)
  claim route == other_route and after == other_after

  prove every shelf in 0..route.size {
    shelf < other_route.size
      and route[shelf] == other_route[shelf]
      and (shelf == route.size - 1) == (shelf == other_route.size - 1)
  }

  prove route == other_route
  prove every shelf in 0..after.size { after[shelf] == other_after[shelf] }
}
