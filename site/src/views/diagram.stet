// Draws a sketch of the rack, with arrows along its routes.
import ../rules/shelves { Route }
import ../rules/sketch { Heading, Sketch }
import ../words
import ./art

const slot_width = 96.0
const shelf_height = 112.0
const headroom = 4.0

pub view Diagram(sketch: Sketch, pans: Int) {
  live width = slot_width * F64(max(sketch.shelves[0].size, 2)) + 16.0
  live height = shelf_height * F64(sketch.shelves.size) + headroom + 10.0

  <svg
    class="diagram"
    viewBox="0 0 {@width} {@height}"
    style.--width={@width}
    role="img"
    aria-label={describe(sketch)}
  >
    if sketch.ringed is some(slot) {
      <circle class="ring" cx={x_of(slot.place)} cy={y_of(slot.shelf) - 36.0} r="50"/>
    }
    for shelf, row in sketch.shelves key shelf {
      <rect class="plank" y={y_of(shelf)} width={@width} height="8" rx="4"/>
      for place, piece in row key place {
        <g transform="translate({x_of(place)} {y_of(shelf)})">
          match piece {
            :sized(size) => <art.Pan size={size} pans={pans}/>
            :unknown(index) => <art.UnknownPan name={words.letter(index)}/>
          }
        </g>
      }
    }
    for index, route in sketch.routes key index {
      for shelf in 0..route.size {
        <Arrow route={route} shelf={shelf} heading={sketch.heading}/>
      }
    }
  </svg>
}

fn x_of(place: Int) -> F64 { 8.0 + slot_width * (F64(place) + 0.5) }

fn y_of(shelf: Int) -> F64 { headroom + shelf_height * F64(shelf + 1) }

// The part of a route between a shelf and the one above it, or the sink if it's the top shelf.
view Arrow(route: Route, shelf: Int, heading: Heading) {
  live lower = (x_of(route[shelf]), y_of(shelf) - 70.0)
  live upper = (x_of(route[max(shelf - 1, 0)]), y_of(shelf) - shelf_height + 6.0)
  live from = if heading == :up { @lower } else { @upper }
  live to = if heading == :up { @upper } else { @lower }
  live degrees = (@to.1 - @from.1).atan2(@to.0 - @from.0).to_degrees()

  <g class="arrow">
    <line x1={@from.0} y1={@from.1} x2={@to.0} y2={@to.1}/>
    <path d="M-15 -12 L0 0 L-15 12" transform="translate({@to.0} {@to.1}) rotate({@degrees})"/>
  </g>
}

fn describe(sketch: Sketch) -> Text {
  rows = sketch.shelves.map(row => row.map(piece => words.piece_name(piece)).join(" "))
  "After minute {sketch.minute}: {rows.join(" / ")}"
}
