// The reward for a solved puzzle: its shift, replayed from the washing order alone.
import icons { Icon }
import ../projector { projector }
import ../rules/board { Board }
import ../session
import ./art
import ./grids
import ./pad
import ./stage { Stage }

pub view Show(board: Board, starts_itself: Bool) {
  live order = board.opening()
  live player = projector(@order, 700ms)

  // The finished rack gets a moment to be admired, and someone may take the controls meanwhile.
  task start {
    run while starts_itself

    await sleep(1500ms)
    is_calm = Window.matches_media("(prefers-reduced-motion: reduce)")
    if @player.is_at_end and not is_calm { @player.play() }
  }

  <Stage beat={@player.beat} shape={board.shelves()} pans={board.pans()}/>
  <grids.Order pans={board.pans()}>
    view cell(cell) {
      minute = cell.index + 1
      <button
        class="plain minute"
        class.washed={minute < @player.beat.minute and not @player.is_at_end}
        aria-current={if minute == @player.beat.minute { "step" }}
        aria-label="Play minute {minute}, pan {@order[cell.index]}"
        on.click={@player.play_minute(minute)}
      >
        <art.Token grid={:order} number={@order[cell.index]} pans={board.pans()}/>
      </button>
    }
  </grids.Order>
  <Controls player={@player} takes_focus={starts_itself}/>
}

view Controls(player: projector, takes_focus: Bool) {
  <div class="cabinet">
    <p class="caption" role="status">{player.caption}</p>
    <div class="tools">
      if session.can_redo { <pad.RedoButton/> }
      <button disabled={player.is_at_start} on.click={player.rewind_minute()}>
        <Icon name={icons.step_back}/>"Rewind a minute"
      </button>
      <button
        class="bright"
        autofocus={takes_focus}
        on.click={if player.is_running { player.pause() } else { player.play() }}
      >
        if player.is_running {
          <Icon name={icons.pause}/>"Pause"
        } else {
          <Icon name={icons.play}/>if player.is_at_end { "Replay the shift" } else { "Play" }
        }
      </button>
      <button disabled={player.is_at_end} on.click={player.next_minute()}>
        <Icon name={icons.step_forward}/>"Next minute"
      </button>
    </div>
  </div>
}
