// A shift cut into beats, in each of which one pan lands. A replay shows them one after another.
import ./kitchen { Kitchen, is_log_of }
import ./shelves { Route, Shelves, Slot, follows_the_rule, holds }

pub type Event =
  | opening
  | washing(pan: Int)
  | bumps(pan: Int, bumped: Int, slot: Slot)
  | settles(pan: Int, slot: Slot)

// The grids are as they stand just after the event. A bumped pan is in the air, and in neither.
pub data Beat { minute: Int = 0, event: Event = :opening, rack: Shelves = [], log: Shelves = [] }

// Whether a beat shows something that happened in a shift, with the rack as it was then.
spec fn is_faithful(beat: Beat, shift: Kitchen) -> Bool {
  if not 1 <= beat.minute <= shift.order.size { return beat == Beat {} }
  at = beat.minute - 1
  is_moment_of(beat, shift.order[at], shift.racks[at], shift.racks[at + 1], shift.routes[at])
}

// Whether a beat is part of the minute in which `washed` took the rack from `before` to `after`.
spec fn is_moment_of(
  beat: Beat,
  washed: Int,
  before: Shelves,
  after: Shelves,
  route: Route,
) -> Bool {
  match beat.event {
    :opening => false
    :washing(pan) => pan == washed and beat.rack == before
    :bumps(pan, bumped, slot) => {
      0 <= slot.shelf < route.size - 1
        and slot.place == route[slot.shelf]
        and holds(before, slot, bumped)
        and holds(after, slot, pan)
        and beat.rack == after[..slot.shelf + 1] + before[slot.shelf + 1..]
    }
    :settles(pan, slot) => {
      slot.shelf == route.size - 1
        and holds(after, slot, pan)
        and slot.place == route[slot.shelf]
        and beat.rack == after
    }
  }
}

// Whether a beat's log has its rack's shape, and in each slot the minute that filled it.
spec fn has_true_log(beat: Beat, shift: Kitchen) -> Bool {
  is_log_of(beat.log, shift.routes)
    and beat.log.size == beat.rack.size
    and every shelf, row in beat.log { row.size == beat.rack[shelf].size }
}

// Whether one beat comes straight after another. The log changes only when a pan settles.
spec fn comes_next(earlier: Beat, later: Beat) -> Bool {
  match later.event {
    :opening => false
    :washing(_) => earlier.event is :opening | :settles(_, _)
      and later.minute == earlier.minute + 1
      and later.log == earlier.log
    :bumps(_, _, slot) => later.minute == earlier.minute
      and next_shelf(earlier.event) == slot.shelf
      and later.log == earlier.log
    :settles(_, slot) => later.minute == earlier.minute and next_shelf(earlier.event) == slot.shelf
  }
}

// The shelf that a pan is on its way to, just after an event.
spec fn next_shelf(event: Event) -> Int? {
  match event {
    :washing(_) => 0
    :bumps(_, _, slot) => slot.shelf + 1
    else => none
  }
}

// Whether a beat is one in which no pan is moving, and shows both of a kitchen's grids.
spec fn is_pause(beat: Beat, shown: Kitchen) -> Bool {
  beat.event is :opening | :settles(_, _)
    and (beat.minute, beat.rack, beat.log) == (shown.order.size, shown.rack, shown.log)
}

pub fn of_order(order: [Int]) -> List<Beat> {
  // The film starts in an empty kitchen, and ends on both grids exactly.
  claim result.size > 0 and result[0] == Beat {}
  claim if kitchen.after(order) returns shift { is_pause(result[result.size - 1], shift) }

  // It shows only what happened, and skips nothing.
  claim if kitchen.after(order) returns shift {
    every beat in result { is_faithful(beat, shift) }
  }

  claim every at in 1..result.size { comes_next(result[at - 1], result[at]) }

  // The log is right whenever it changes, and not just at the end.
  claim if kitchen.after(order) returns shift {
    every beat in result {
      if beat.event is :settles(_, _) { has_true_log(beat, shift) }
    }
  }

  var beats: List<Beat> = [Beat {}], so_far = Kitchen()
  for at, pan in order {
    invariant so_far.order == order[..at] and beats.size > 0 and beats[0] == Beat {}
    invariant is_pause(beats[beats.size - 1], so_far)
    invariant every beat in beats { is_faithful(beat, so_far) }
    invariant every beat in beats {
      if beat.event is :settles(_, _) { has_true_log(beat, so_far) }
    }

    before = copy so_far

    // allow(slow-guard): An order has a dozen pans at most.
    route = so_far.wash(pan)
    beats.append(one_minute(before, so_far, pan, route))
  }

  proof if kitchen.after(order) returns shift { kitchen.order_decides(so_far, shift) }
  beats
}

fn one_minute(before: Kitchen, after: Kitchen, pan: Int, route: Route) -> List<Beat> {
  proved require follows_the_rule(before.rack, after.rack, pan, route)
  claim result.size == route.size + 1 and is_pause(result[route.size], after)
  claim result[0].event == :washing(pan) and result[0].log == before.log
  claim every beat in result {
    if beat.event is :settles(_, _) { beat.log == after.log }
  }

  claim every beat in result {
    beat.minute == after.order.size and is_moment_of(beat, pan, before.rack, after.rack, route)
  }

  claim every at in 1..result.size { comes_next(result[at - 1], result[at]) }

  minute = after.order.size
  var beats: List<Beat> = [
    Beat { minute, event: :washing(pan), rack: before.rack, log: before.log },
  ]
  for shelf, place in route {
    invariant if shelf < route.size {
      next_shelf(beats[shelf].event) == shelf and beats[shelf].log == before.log
    } else {
      is_pause(beats[shelf], after)
    }

    slot = Slot { shelf, place }
    landed = after.rack[shelf][place]
    if shelf == route.size - 1 {
      beats.push(Beat { minute, event: :settles(landed, slot), rack: after.rack, log: after.log })
    } else {
      event = Event.bumps(landed, before.rack[shelf][place], slot)
      rack = after.rack[..=shelf].list() + before.rack[shelf + 1..].list()
      beats.push(Beat { minute, event, rack, log: before.log })
    }
  }

  beats
}

// How many minutes have put their pan away.
pub fn Beat.minutes_done(self) -> Int { @log.sum(row => row.size) }

pub type Whereabouts = dirty | in_hand | falling(from: Slot) | shelved(Slot)

pub fn Beat.whereabouts(self, pan: Int) -> Whereabouts {
  if @event == :washing(pan) { return :in_hand }
  if @event is :bumps(_, bumped, slot) and bumped == pan { return :falling(slot) }
  for shelf, row in @rack {
    if row.find(pan) is some(place) { return :shelved(Slot { shelf, place }) }
  }

  :dirty
}

// The position of the beat with which a minute ends. Minute 0 is the opening.
pub fn end_of_minute(beats: [Beat], minute: Int) -> Int {
  beats.partition_point(beat => beat.minute <= minute) - 1
}
