// The card beside the kitchen that says what to do next: the rules at first, a hint when one is
// asked for, and a word about anything that's plainly wrong.
import icons { Icon }
import ../explanation
import ../rules/board { Board, Guess }
import ../rules/game { Hint }
import ../rules/hints { Step }
import ../rules/shift { ShiftNumber }
import ../rules/puzzle { Level }
import ../saving
import ../session
import ../words
import ./diagram { Diagram }

pub view Status(on.practice) {
  live board = session.game.board

  <section class="note" id="status" aria-live="polite">
    if session.misplaced.first() is some(cell) {
      <h2 class="trouble">"Out of order"</h2>
      <p>
        "The {cell.grid.name} has to grow along each row and down each column. See the striped slots."
      </p>
    } else if @board.is_full() {
      <h2 class="trouble">"Not quite"</h2>
      <p>"Every cell is filled, but replaying this order doesn’t give these grids."</p>
    } else {
      <h2>"Work out the shift: {@board.blanks().size.with_noun("blank", "blanks")} left"</h2>
      <p>
        "Each clean pan takes the place of the " <b>"first larger pan"</b>
        " on the top shelf, which drops a shelf and does the same. With none larger, it joins the end."
      </p>
      <p>"Pick a blank, then a number. Both grids grow to the right and downward."</p>
      if saving.solved_count(session.shift.level) == 0 {
        <button class.primary={session.is_untouched} on.click={on.practice()}>
          "Try it on a practice rack"
        </button>
      }
    }
  </section>
}

pub view Congratulations() {
  live shift = session.shift
  live shape = session.game.board.shelves()
  live blanks = session.game.puzzle.clues.blanks().size

  <section class="note" id="solved">
    <h2 class="triumph">"Spotless!"</h2>
    <p>
      "That’s {@blanks} cells from {3 * @shift.level.pans - @blanks} clues. "
      "Washing the pans in your order leaves exactly your rack and your log."
    </p>
    if ShiftNumber.of(@shift.number + 1) is some(number) {
      <button class="primary" on.click={session.go_to_number(number)}>
        "Start shift {number}"
      </button>
    }
    if Level.all.get(Int(@shift.level) + 1) is some(level) {
      <button on.click={session.open(saving.latest(level))}>
        "Move up to {level.title}, with {level.pans} pans"
      </button>
    }
  </section>
  <section class="note" id="curiosity">
    <h2>"A curious thing"</h2>
    <p>
      "Read along the order, skipping any pans you like. The longest growing run has "
      <b>"{@shape[0].size} pans"</b>", as many as the top shelf. The longest shrinking run has "
      <b>"{@shape.size} pans"</b>", one for each shelf."
    </p>
    <p class="muted">
      "That always happens. Your dishwasher has been performing the Robinson–Schensted correspondence."
    </p>
  </section>
}

pub view HintCard(hint: Hint) {
  <section class="note hint" id="hint" aria-live="polite">
    <header>
      <h2><Icon name={icons.lightbulb}/>"Hint"</h2>
      <button class="ghost icon small" aria-label="Close the hint" on.click={session.close_hint()}>
        <Icon name={icons.x}/>
      </button>
    </header>
    <div class="words">
      match hint {
        :mistake(guess) => <Mistake guess={guess}/>
        :step(step, from) => <Reasoning step={step} board={from}/>
      }
    </div>
    <button class="primary" autofocus on.click={session.take_hint()}>{next_label(hint)}</button>
  </section>
}

fn next_label(hint: Hint) -> Text {
  if hint is :mistake(guess) {
    number = session.attempt.mark(guess.cell) else return "Erase it"
    return "Drop supposition {number} and any inside it"
  }

  if session.is_hint_explained { "Fill it in" } else { "Show me why" }
}

view Mistake(guess: Guess) {
  <p>"You’ve written that {words.statement(guess)}, and that isn’t so."</p>
}

view Reasoning(step: Step, board: Board) {
  if not session.is_hint_explained {
    <p>{explanation.nudge(step)}</p>
  } else {
    for index, paragraph in explanation.of_step(board, step) key index {
      <div class="scratch">
        <p>
          if paragraph.lead != "" { <b>"{paragraph.lead} "</b> } {paragraph.text}
        </p>
        if paragraph.sketch is some(sketch) { <Diagram sketch={sketch} pans={board.pans()}/> }
      </div>
    }
    <p class="conclusion">{explanation.conclusion(step)}</p>
  }
}
