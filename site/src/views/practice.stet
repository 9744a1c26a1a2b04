// A rack to experiment on, by washing four pans in any order and rewinding them.
import icons { Icon }
import ../projector { projector }
import ../rules/shelves { Shelves }
import ./art
import ./stage { Stage }

const pans = 4

// Every slot that four pans can reach.
const shape: Shelves = [[0, 1, 2, 3], [4, 5], [6], [7]]

pub view Practice() {
  var order: List<Int> = []
  live player = projector([], 1100ms)

  fn wash(pan: Int) {
    if @order.has(pan) { return }
    @order.push(pan)
    @player.play_ending_of(@order)
  }

  fn rewind() {
    @order.pop()
    @player.go_to(@order.size)
  }

  <div class="practice">
    <Stage beat={@player.beat} shape={shape} pans={pans}/>
    <div class="cabinet">
      <p class="caption" role="status">
        if @player.is_at_start and not @player.has_rewound {
          "Pick a pan to wash. Try a large one, and then a smaller one."
        } else {
          {@player.caption}
        }
      </p>
      <div class="choices">
        for pan in 1..=pans {
          <button
            class="plain key"
            aria-label="Wash pan {pan}"
            disabled={@order.has(pan)}
            on.click={wash(pan)}
          >
            <art.Token grid={:order} number={pan} pans={pans}/>
          </button>
        }
        <div class="tools">
          <button disabled={@order.is_empty()} on.click={rewind()}>
            <Icon name={icons.step_back}/>"Rewind"
          </button>
        </div>
      </div>
    </div>
  </div>
}
