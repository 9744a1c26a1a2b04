// Two scratch racks, which do the bookkeeping for someone who's working from either end of the
// shift. They go only as far as the player's own entries take them.
import ../rules/board { Board }
import ../rules/replay
import ../rules/rewind { Turn }
import ../rules/sketch { Sketch }
import ../rules/survey { Survey }
import ../words
import ./diagram { Diagram }

pub view Rewinding(board: Board) {
  live survey = Survey(board)
  live next = rewind.next_turn(@survey)

  <section class="note" id="rewinding">
    <h2>"Rewinding from closing time"</h2>
    if @next is some(turn) {
      <div class="scratch">
        <Diagram sketch={sketch.of_turn(board, turn, [])} pans={board.pans()}/>
        <p><b>"After minute {turn.minute}. "</b>{prompt(turn)}</p>
      </div>
      for link in links(@survey, turn.minute) { <p class="link-found">{link}</p> }
      if board.rack.has(none) {
        <p class="muted">"A letter stands for the pan that ends up in that slot."</p>
      }
    } else {
      <p>"You’ve rewound the whole shift."</p>
      for link in links(@survey, 0) { <p class="link-found">{link}</p> }
    }
  </section>
}

fn prompt(turn: Turn) -> Text {
  match turn.outcome {
    :unlogged => "Which slot did it fill? Write {turn.minute} in the log to rewind it."
    :blocked => "It can’t have filled the ringed slot, so one of your entries is wrong."
    :clashes(_) => "Rewinding it doesn’t agree with the order, so one of your entries is wrong."
    :unclear(_) | :lifts(_) =>
      "It filled the ringed slot. Trace the bumps back up to find the pan that it washed."
  }
}

// The minutes after `minute` that were undone without learning the size of their pan.
fn links(survey: Survey, minute: Int) -> List<Text> {
  rewind.turns(survey).filter_map(turn => {
    :lifts(route) = turn.outcome else return none
    if turn.minute <= minute or survey.board.at(turn.washed()) is not none { return none }
    "Minute {turn.minute} washed the pan in rack slot {words.letter(turn.lifted(route).index)}."
  })
}

pub view Replaying(board: Board) {
  live clash = replay.run(board).clash
  live minute = @clash?.minute() else board.opening().size

  <section class="note" id="replaying">
    <h2>"Replaying from opening time"</h2>
    if @minute == 0 {
      <p>"Write the first pans of the order, and they’ll be put away here."</p>
    } else {
      <div class="scratch">
        <Diagram
          sketch={Sketch { ..sketch.of_opening(board, @minute), routes: [] }}
          pans={board.pans()}
        />
        <p>
          <b>"After minute {@minute}. "</b>
          if @clash is none {
            "It filled the ringed slot."
          } else {
            "This doesn’t agree with the grids, so one of your entries is wrong."
          }
        </p>
      </div>
    }
  </section>
}
