// The kitchen partway through a shift: what has been washed, where it stands, and when each slot
// first filled. This is the Robinson–Schensted correspondence, one pan at a time.
import ./shelves { Route, Shelves, copies, follows_the_rule, is_increasing, put_away }

part proofs/kitchen

pub type Kitchen {
  pub readonly order: List<Int> = [],
  pub readonly rack: Shelves = [],
  pub readonly log: Shelves = [],
  // Only proofs keep these: the rack after each number of minutes, and the route of each pan.
  pub readonly racks: ProofOnly<List<Shelves>> = proof_only([[]]),
  pub readonly routes: ProofOnly<List<Route>> = proof_only([]),
}
  // The grids are what washing these pans in turn leaves.
  claim @racks.size == @order.size + 1 and @routes.size == @order.size
  claim is_washed_in_turn(@order, @racks, @routes) and @rack == @racks[@order.size]
  claim is_log_of(@log, @routes)

  // Both grids increase along rows and down columns, and they have the same shape.
  claim is_increasing(@rack) and is_increasing(@log)
  claim @log.size == @rack.size
  claim every shelf in 0..@rack.size { @log[shelf].size == @rack[shelf].size }

  // Each pan that has been washed is on the rack once, and each minute is in the log once.
  claim every later in 0..@order.size {
    every earlier in 0..later { @order[earlier] != @order[later] }
  }
  claim @rack.sum(row => row.size) == @order.size
  claim every pan: Int { copies(@rack, pan) == @order.count_of(pan) <= 1 }
  claim every minute: Int {
    copies(@log, minute) == (if 1 <= minute <= @order.size { 1 } else { 0 })
  }

// Whether the racks start empty, and each follows from the one before by the dishwasher's rule.
pub spec fn is_washed_in_turn(order: [Int], racks: [Shelves], routes: [Route]) -> Bool {
  opaque

  racks.size == order.size + 1
    and routes.size == order.size
    and racks[0].is_empty()
    and every at, pan in order {
      is_increasing(racks[at]) and follows_the_rule(racks[at], racks[at + 1], pan, routes[at])
    }
}

// Whether each slot of a log has the minute whose route ended there.
pub spec fn is_log_of(log: [List<Int>], routes: [Route]) -> Bool {
  every shelf, row in log {
    every place, minute in row {
      1 <= minute <= routes.size
        and routes[minute - 1].size == shelf + 1
        and routes[minute - 1][shelf] == place
    }
  }
}

pub fn Kitchen.new() -> Kitchen {
  claim result.order.is_empty()

  Kitchen {}
}

// Washes one more pan, and returns its route.
pub fn Kitchen.wash(edit self, pan: Int) -> Route {
  require not @order.has(pan)
  claim @order == old @order + [pan] and follows_the_rule(old @rack, @rack, pan, result)
  claim @racks == old @racks + [@rack] and @routes == old @routes + [result]

  // The new minute is written in the slot that has just filled, and no other minute moves.
  claim result.size > 0 and @log[result.size - 1][result[result.size - 1]] == @order.size
  claim every shelf, row in old @log { @log[shelf].starts_with(row) }

  prove every row in @log {
    every minute in row { minute <= @order.size }
  }

  route = put_away(edit @rack, pan)
  proof one_more_minute(@order, @racks, @routes, pan, @rack, route)
  @racks = proof_only(@racks + [@rack])
  @routes = proof_only(@routes + [route])
  @order.push(pan)
  shelf = route.size - 1
  if shelf == @log.size { @log.push([@order.size]) } else { @log[shelf].push(@order.size) }
  route
}

// The kitchen after a whole washing order, in which no size may appear twice.
pub fn after(order: [Int]) -> Kitchen {
  claim result.order == order
  claim is_washed_in_turn(order, result.racks, result.routes)
  claim result.rack == result.racks[order.size] and is_log_of(result.log, result.routes)

  var kitchen = Kitchen()
  for pan in order {
    // allow(slow-guard): An order has a dozen pans at most, and a repeated size should panic.
    _ = kitchen.wash(pan)
  }

  kitchen
}
