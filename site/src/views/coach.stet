// The card beside the kitchen that says what to do next: the rules at first, a hint when one is
// asked for, and a word about anything that's plainly wrong.
import icons { Icon }
import ../explanation
import ../rules/board { Guess }
import ../rules/game { Hint }
import ../rules/hints { Step }
import ../session
import ../words
import ./diagram { Diagram }

pub view Status() {
  live board = session.game.board

  <section class="note" id="status" aria-live="polite">
    if session.misplaced.first() is some(cell) {
      <h2 class="trouble">"Out of order"</h2>
      <p>
        "The {cell.grid.name} has to grow along each row and down each column. See the striped slots."
      </p>
    } else if @board.is_full() {
      <h2 class="trouble">"Not quite"</h2>
      <p>"Every cell is filled, but replaying this order doesn’t give these grids."</p>
    } else {
      <h2>"Work out the shift: {@board.blanks().size.with_noun("blank", "blanks")} left"</h2>
      <p>
        "Each clean pan takes the place of the " <b>"first larger pan"</b>
        " on the top shelf, which drops a shelf and does the same. With none larger, it joins the end."
      </p>
      <p>"Pick a blank, then a number. Both grids grow to the right and downward."</p>
    }
  </section>
}

pub view HintCard(hint: Hint) {
  <section class="note hint" id="hint" aria-live="polite">
    <header>
      <h2><Icon name={icons.lightbulb}/>"Hint"</h2>
      <button class="ghost icon small" aria-label="Close the hint" on.click={session.close_hint()}>
        <Icon name={icons.x}/>
      </button>
    </header>
    match hint {
      :mistake(guess) => <Mistake guess={guess}/>
      :step(step) => <Reasoning step={step}/>
    }
    <button class="primary" autofocus on.click={session.take_hint()}>{next_label(hint)}</button>
  </section>
}

fn next_label(hint: Hint) -> Str {
  if hint is :mistake(_) { return "Erase it" }
  if session.is_hint_explained { "Fill it in" } else { "Show me why" }
}

view Mistake(guess: Guess) {
  <p>"You’ve written that {words.statement(guess)}, and that isn’t so."</p>
}

view Reasoning(step: Step) {
  live board = session.game.board

  if not session.is_hint_explained {
    <p>{explanation.nudge(step)}</p>
  } else {
    for index, paragraph in explanation.of_step(@board, step) key index {
      <div class="scratch">
        <p>
          if paragraph.lead != "" { <b>"{paragraph.lead} "</b> } {paragraph.text}
        </p>
        if paragraph.sketch is some(sketch) { <Diagram sketch={sketch} pans={@board.pans()}/> }
      </div>
    }
    <p class="conclusion">{explanation.conclusion(step)}</p>
  }
}
