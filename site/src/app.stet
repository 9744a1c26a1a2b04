// The Dishwasher's Rack: a logic puzzle about a rack where each new pan bumps a larger one down.
import icons { Icon }
import site
import widgets/dialog
import widgets/toasts
import widgets/tooltips
import ./attention
import ./keyboard
import ./session
import ./sound
import ./views/coach
import ./views/guide
import ./views/pad
import ./views/picker
import ./views/play
import ./views/scratch
import ./views/show
import ./words

const config = site.Config { base: "./" }

with sound.Speaker = sound.Synthesizer {}

// Nothing on the page starts a shift over unless the player has agreed.
claim before session.start_over() { dialog.confirm returned true }

view Page() {
  var is_guide_open = false
  live has_dialog = @is_guide_open or session.ask_to_start_over.running

  <div class="page" on.keydown={if session.is_ready and not @has_dialog { keyboard.press(event) }}>
    if not session.is_ready { return }
    <header>
      <img class="logo" src="icon.svg" alt=""/>
      <h1>"The Dishwasher’s Rack"</h1>
      <picker.Levels/>
      <button class="help" aria-label="How to play" on.click={@is_guide_open = true}>
        <Icon name={icons.circle_question_mark}/><span>"How to play"</span>
      </button>
      <SoundButton/>
    </header>
    <main>
      <div class="kitchen" id={attention.kitchen_id}>
        if session.is_solved {
          <show.Show
            key={session.shift.name()}
            board={session.game.board}
            starts_itself={session.became_solved_here}
          />
        } else {
          <play.Grids/>
          <pad.Pad/>
        }
      </div>
      <aside>
        <picker.Shifts/>
        if session.is_solved {
          <coach.Congratulations/>
        } else if session.hint is some(hint) {
          <coach.HintCard hint={hint}/>
        } else {
          <coach.Status on.practice={@is_guide_open = true}/>
          <scratch.Rewinding board={session.game.board}/>
          <scratch.Replaying board={session.game.board}/>
        }
      </aside>
    </main>

    // This is outside the kitchen, so that it's still there to be read when that number wins.
    <p class="sr-only" id="last-number" role="status">
      if session.last_number is some(last) { {words.written_for_you(last)} }
    </p>
    if @is_guide_open { <guide.Guide on.close={@is_guide_open = false}/> }
    <dialog.ConfirmDialog/>
    <toasts.ToastList/>
    <tooltips.Tooltips/>
  </div>
}

view SoundButton() {
  live label = if sound.is_muted { "Turn the sound on" } else { "Turn the sound off" }

  <button class="ghost icon" aria-label={@label} data-tip={@label} on.click={sound.toggle()}>
    <Icon name={if sound.is_muted { icons.volume_x } else { icons.volume_2 }}/>
  </button>
}
