// The kitchen wall during a show, on which pans fly between the sink and the shelves.
import ../rules/film { Beat, Whereabouts }
import ../rules/shelves { Shelves, Slot }
import ../words
import ./art
import ./dishwasher { Mood }
import ./grids

pub view Stage(beat: Beat, shape: Shelves, pans: Int) {
  live mood = if beat.minutes_done() == pans {
    Mood.proud
  } else if beat.event is :washing(_) {
    Mood.scrubbing
  } else {
    Mood.waiting
  }

  <grids.Wall shape={shape} mood={@mood} is_show>
    <grids.Rack shape={shape}>
      for pan in 1..=pans {
        <FlyingPan pan={pan} pans={pans} whereabouts={beat.whereabouts(pan)} shelves={shape.size}/>
      }
    </grids.Rack>
    <grids.Log shape={shape}>
      view cell(cell) {
        <div class="stamp">
          if logged(beat, shape, cell.index) is some(minute) {
            <div
              class="chalked"
              class.fresh={minute == beat.minute}
              role="img"
              aria-label="Slot {words.letter(cell.index)}: minute {minute}"
            >
              <art.Token grid={:log} number={minute} pans={pans}/>
            </div>
          }
        </div>
      }
    </grids.Log>
  </grids.Wall>
}

fn logged(beat: Beat, shape: Shelves, index: Int) -> Int? {
  for shelf, minutes in beat.log {
    if shape[shelf].find(index) is some(place) { return minutes.get(place) }
  }

  none
}

view FlyingPan(pan: Int, pans: Int, whereabouts: Whereabouts, shelves: Int) {
  live spot = spot_of(whereabouts, shelves)

  <div
    class="flying pan-{pan}"
    class.dirty={whereabouts == :dirty}
    class.in-hand={whereabouts == :in_hand}
    class.falling={whereabouts is :falling(_)}
    style.--x={@spot.0}
    style.--y={@spot.1}
    role="img"
    aria-label="Pan {pan}, {describe(whereabouts)}"
  >
    <art.Token grid={:rack} number={pan} pans={pans}/>
  </div>
}

// How many slots right of the rack's first slot a pan is, and how many below. The sink is on the
// left, level with the bottom shelf.
fn spot_of(whereabouts: Whereabouts, shelves: Int) -> (F64, F64) {
  match whereabouts {
    :dirty => (-2.1, F64(shelves) - 1.1)
    :in_hand => (-2.1, F64(shelves) - 1.45)
    :falling(slot) => (F64(slot.place) - 0.4, F64(slot.shelf) + 0.45)
    :shelved(slot) => (F64(slot.place), F64(slot.shelf))
  }
}

fn describe(whereabouts: Whereabouts) -> Text {
  match whereabouts {
    :dirty => "not washed yet"
    :in_hand => "being washed"
    :falling(slot) => "bumped off shelf {slot.shelf + 1}"
    :shelved(slot) => "on shelf {slot.shelf + 1}, place {slot.place + 1}"
  }
}
