// What follows from a kitchen's history.
part of kitchen

proof fn one_more_minute(
  order: [Int],
  racks: [Shelves],
  routes: [Route],
  pan: Int,
  rack: Shelves,
  route: Route,
) {
  require is_washed_in_turn(order, racks, routes) and racks.size == order.size + 1
  require is_increasing(racks[order.size]) and follows_the_rule(racks[order.size], rack, pan, route)
  claim is_washed_in_turn(order + [pan], racks + [rack], routes + [route])
}

// The pan at position `at` of the order was put away by the rule, from one sorted rack to another.
pub proof fn Kitchen.recall(self, at: Int) {
  require 0 <= at < @order.size
  claim follows_the_rule(@racks[at], @racks[at + 1], @order[at], @routes[at])
  claim is_increasing(@racks[at]) and is_increasing(@racks[at + 1])
}

// Two shifts that start with the same pans go the same way for that long.
pub proof fn same_start(a: Kitchen, b: Kitchen, minutes: Int) {
  require 0 <= minutes <= min(a.order.size, b.order.size)
  require every at in 0..minutes { a.order[at] == b.order[at] }
  decreases minutes
  claim a.racks[minutes] == b.racks[minutes]
  claim every at in 0..minutes { a.routes[at] == b.routes[at] }

  if minutes > 0 {
    last = minutes - 1
    same_start(a, b, last)
    shelves.rule_decides(
      a.racks[last],
      a.order[last],
      a.racks[minutes],
      a.routes[last],
      b.racks[minutes],
      b.routes[last],
    )
  }
}

// Every minute is in the log, in the slot where its route ended.
pub proof fn Kitchen.logs(self, minute: Int) {
  require 1 <= minute <= @order.size

  spec route = @routes[minute - 1]
  claim route.size > 0 and 0 <= route[route.size - 1] < shelves.length(@log, route.size - 1)
  claim @log[route.size - 1][route[route.size - 1]] == minute

  prove copies(@log, minute) == 1
  prove any row in @log { row.has(minute) }
}

// An order can leave only one rack and one log.
pub proof fn order_decides(a: Kitchen, b: Kitchen) {
  require a.order == b.order
  claim a.rack == b.rack and a.log == b.log
  claim a.racks == b.racks and a.routes == b.routes

  prove every minutes in 0..=a.order.size { a.racks[minutes] == b.racks[minutes] } by {
    same_start(a, b, minutes)
  }

  same_start(a, b, a.order.size)
  prove every shelf, row in a.log {
    every place, minute in row { b.log[shelf][place] == minute }
  } by {
    b.logs(minute)
  }
}

// A rack has only the pans that have been washed by then.
proof fn Kitchen.has_only_washed(self, minutes: Int, pan: Int) {
  require 0 <= minutes <= @order.size and not @order[..minutes].has(pan)
  decreases minutes
  claim shelves.lacks(@racks[minutes], pan)

  if minutes > 0 {
    at = minutes - 1
    @has_only_washed(at, pan)
    @recall(at)
  }
}

// The next size up is on a lower shelf just if it was washed earlier.
pub proof fn Kitchen.orders_sizes(self, smaller_at: Int, larger_at: Int, minutes: Int) {
  require 0 <= smaller_at < @order.size and 0 <= larger_at < @order.size
  require @order[larger_at] == @order[smaller_at] + 1 and 0 <= minutes <= @order.size
  decreases minutes
  claim shelves.has_next_size(@racks[minutes], @order[smaller_at], larger_at < smaller_at)

  size = @order[smaller_at]
  if minutes <= max(smaller_at, larger_at) {
    @has_only_washed(minutes, @order[max(smaller_at, larger_at)])
    return
  }

  at = minutes - 1
  @orders_sizes(smaller_at, larger_at, at)
  @recall(at)
  shelves.next_size(
    @racks[at],
    @racks[minutes],
    @order[at],
    @routes[at],
    size,
    larger_at < smaller_at,
  )
}
