import ./helpers { all_orders }

test "a shift that was worked out by hand" {
  kitchen = after([4, 2, 7, 3, 6, 1, 5])
  expect kitchen.rack == [[1, 3, 5], [2, 6], [4, 7]]
  expect kitchen.log == [[1, 3, 5], [2, 4], [6, 7]]
}

test "a pan's route gives its place on each shelf" {
  var kitchen = after([4, 2, 7, 3, 6, 1])
  expect kitchen.wash(5) == [2, 1, 1]
  expect kitchen.wash(9) == [3]
}

test "growing pans share one shelf, and shrinking pans need one each" {
  expect after([1, 2, 3]).rack == [[1, 2, 3]]
  expect after([3, 2, 1]).rack == [[1], [2], [3]]
  expect after([]).rack.is_empty()
}

test "no two orders leave the same rack and log" {
  endings = Set.of(all_orders(6).map(order => (after(order).rack, after(order).log)))
  expect endings.size == 720
}

// This is Schützenberger's theorem, which a slip in either grid would break.
test "swapping sizes with minutes swaps the rack with the log" {
  for order in all_orders(6) {
    inverse = List.filled_by(6, at => (order.find(at + 1) else panic("a pan is missing")) + 1)
    expect after(inverse).rack == after(order).log
  }
}

fn longest_growing_run(order: [Int]) -> Int {
  var ending_at = List<Int>()
  for index, pan in order {
    lengths = List.filled_by(index, at => if order[at] < pan { ending_at[at] } else { 0 })
    ending_at.push(1 + (lengths.max() else 0))
  }

  ending_at.max() else 0
}

// The page tells this to whoever solves a puzzle.
test "the rack is as wide as the longest growing run, and as tall as the longest shrinking one" {
  for order in all_orders(6) {
    rack = after(order).rack
    expect rack[0].size == longest_growing_run(order)
    expect rack.size == longest_growing_run(order.reversed())
  }
}
