// A shift cut into beats, in each of which one pan lands. A replay shows them one after another.
import ./kitchen { Kitchen }
import ./shelves { Route, Shelves, Slot }

pub type Event =
  | opening
  | washing(pan: Int)
  | bumps(pan: Int, bumped: Int, slot: Slot)
  | settles(pan: Int, slot: Slot)

// The grids are as they stand just after the event. A bumped pan is in the air, and in neither.
pub data Beat { minute: Int = 0, event: Event = :opening, rack: Shelves = [], log: Shelves = [] }

pub fn of_order(order: [Int]) -> List<Beat> {
  var beats: List<Beat> = [Beat {}], kitchen = Kitchen()
  for pan in order {
    before = copy kitchen

    // allow(slow-guard): An order has a dozen pans at most.
    route = kitchen.wash(pan)
    beats.append(one_minute(before, kitchen, pan, route))
  }

  beats
}

fn one_minute(before: Kitchen, after: Kitchen, pan: Int, route: Route) -> List<Beat> {
  minute = after.order.size
  var beats: List<Beat> = [
    Beat { minute, event: :washing(pan), rack: before.rack, log: before.log },
  ]
  for shelf, place in route {
    slot = Slot { shelf, place }
    landed = after.rack[shelf][place]
    if shelf == route.size - 1 {
      beats.push(Beat { minute, event: :settles(landed, slot), rack: after.rack, log: after.log })
    } else {
      event = Event.bumps(landed, before.rack[shelf][place], slot)
      rack = after.rack[..=shelf].list() + before.rack[shelf + 1..].list()
      beats.push(Beat { minute, event, rack, log: before.log })
    }
  }

  beats
}

// How many minutes have put their pan away.
pub fn Beat.minutes_done(self) -> Int { @log.sum(row => row.size) }

pub type Whereabouts = dirty | in_hand | falling(from: Slot) | shelved(Slot)

pub fn Beat.whereabouts(self, pan: Int) -> Whereabouts {
  if @event == :washing(pan) { return :in_hand }
  if @event is :bumps(_, bumped, slot) and bumped == pan { return :falling(slot) }
  for shelf, row in @rack {
    if row.find(pan) is some(place) { return :shelved(Slot { shelf, place }) }
  }

  :dirty
}

// The position of the beat with which a minute ends. Minute 0 is the opening.
pub fn end_of_minute(beats: [Beat], minute: Int) -> Int {
  beats.partition_point(beat => beat.minute <= minute) - 1
}
