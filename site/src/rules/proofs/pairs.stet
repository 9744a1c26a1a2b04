// The two shortcuts are theorems about every shift.
part of pairs

// The shelf on which a shift leaves a size or a minute.
spec fn true_shelf(shift: Kitchen, slots: List<Slot>, grid: Grid, number: Int) -> Int {
  require fills(shift, slots) and 1 <= number <= slots.size

  slots[home(shift, slots, grid, number).index].shelf
}

// The pan that a shift washes in a minute, or the minute in which it washes a pan.
spec fn true_partner(shift: Kitchen, slots: List<Slot>, kind: Kind, number: Int) -> Int {
  require fills(shift, slots) and 1 <= number <= slots.size

  match kind {
    :minutes => left_in(shift, slots, Cell { grid: :order, index: number - 1 })
    :sizes => home(shift, slots, :order, number).index + 1
  }
}

proof fn shortcut_holds(shift: Kitchen, slots: List<Slot>, pair: Pair) {
  require fills(shift, slots) and 1 <= pair.first < slots.size

  spec first = true_partner(shift, slots, pair.kind, pair.first)
  spec second = true_partner(shift, slots, pair.kind, pair.first + 1)
  claim first != second
  claim (second < first)
    == (true_shelf(shift, slots, pair.kind.grid, pair.first + 1)
      > true_shelf(shift, slots, pair.kind.grid, pair.first))

  truth.reads(shift, slots, home(shift, slots, pair.kind.grid, pair.first))
  truth.reads(shift, slots, home(shift, slots, pair.kind.grid, pair.first + 1))
  if pair.kind == :minutes {
    at = pair.first - 1
    shelves.next_pan(
      shift.racks[at],
      first,
      shift.routes[at],
      shift.racks[at + 1],
      second,
      shift.routes[at + 1],
      shift.racks[at + 2],
    )
  } else {
    shift.orders_sizes(first - 1, second - 1, slots.size)
  }
}
