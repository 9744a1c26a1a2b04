// The numbers to write in the selected cell, and the tools beside them.
import icons { Icon }
import ../rules/trouble
import ../session
import ../words
import ./art

pub view Pad() {
  live grid = session.selected.grid
  live pans = session.game.board.pans()

  <div class="cabinet">
    <SelectedNotes/>
    <div class="keys" class.long={@pans > 7} style.--pans={@pans} role="group" aria-label="Numbers">
      for number in 1..=@pans {
        <button
          class="plain key"
          class.used={session.game.board.find(@grid, number) is not none}
          aria-label="{if session.is_noting { "Note" } else { "Write" }} {words.number_name(@grid, number)}"
          disabled={not session.can_pick(number)}
          on.click={session.pick(number)}
        >
          <art.Token grid={@grid} number={number} pans={@pans}/>
        </button>
      }
    </div>
    <div class="controls">
      <Tools/>
      <Supposing/>

      // This is always there, so that the pad doesn't move as the line comes and goes.
      <div class="outlook" role="status">
        if session.is_supposing { <WhatBroke/> }
      </div>
    </div>
  </div>
}

view Tools() {
  <div class="tools">
    <button aria-pressed={session.is_noting} on.click={session.toggle_noting()}>
      <Icon name={icons.pencil}/>"Notes"
    </button>
    <button disabled={session.game.is_clue(session.selected)} on.click={session.erase()}>
      <Icon name={icons.eraser}/>"Erase"
    </button>
    <button disabled={not session.can_undo} on.click={session.undo()}>
      <Icon name={icons.undo_2}/>"Undo"
    </button>
    <RedoButton/>
    <button class="bright" disabled={session.hint is not none} on.click={session.take_hint()}>
      <Icon name={icons.lightbulb}/>"Hint"
    </button>
  </div>
}

pub view RedoButton() {
  <button id="redo" disabled={not session.can_redo} on.click={session.redo()}>
    <Icon name={icons.redo_2}/>"Redo"
  </button>
}

view Supposing() {
  <div class="tools" role="group" aria-label="Suppositions">
    <button disabled={not session.attempt.can_suppose()} on.click={session.suppose()}>
      <Icon name={icons.git_branch}/>"Suppose"
    </button>
    <button disabled={not session.is_supposing} on.click={session.keep()}>
      <Icon name={icons.check}/>"Keep"
    </button>
    <button disabled={not session.is_supposing} on.click={session.drop()}>
      <Icon name={icons.x}/>"Drop"
    </button>
  </div>
}

view WhatBroke() {
  live count = session.attempt.open_count()
  live broken = trouble.first_on(session.game.board)

  <p id="what-broke">
    "{@count.with_noun("supposition", "suppositions")} open. "
    <span class.broken={@broken is not none}>{words.what_broke(@broken)}</span>
  </p>
}

// A cell's own notes are small, and it may not have room for them all.
view SelectedNotes() {
  live notes = session.game.notes_in(session.selected)

  if session.game.board.at(session.selected) is none and not @notes.is_empty() {
    <p id="selected-notes">"Notes: " <b>{@notes.map(number => "{number}").join(", ")}</b></p>
  }
}
