// Choosing a level, and a shift within it.
import browser
import icons { Icon }
import widgets/toasts
import ../rules/shift { ShiftNumber }
import ../rules/puzzle { Level }
import ../saving
import ../session

pub view Levels() {
  <div class="segmented levels" role="group" aria-label="Level">
    for level in Level.all {
      solved = saving.solved_count(level)
      <button
        aria-label="{level.title}, {level.pans} pans, {solved} solved"
        aria-pressed={level == session.shift.level}
        on.click={session.open(saving.latest(level))}
      >
        {level.title}
        <small>
          "{level.pans} pans" if solved > 0 { <b>" ✓{solved}"</b> }
        </small>
      </button>
    }
  </div>
}

pub view Shifts() {
  live number = session.shift.number

  <div class="shifts">
    <button
      class="ghost icon"
      aria-label="Previous shift"
      data-tip="Previous shift"
      disabled={@number == 1}
      on.click={session.go_to_number(@number - 1)}
    >
      <Icon name={icons.chevron_left}/>
    </button>
    <ShiftField key={session.shift.name()}/>
    <button
      class="ghost icon"
      aria-label="Next shift"
      data-tip="Next shift"
      disabled={ShiftNumber.of(@number + 1) is none}
      on.click={session.go_to_number(@number + 1)}
    >
      <Icon name={icons.chevron_right}/>
    </button>
    <button
      class="ghost icon end"
      aria-label="Start over"
      data-tip="Start over"
      disabled={session.is_untouched}
      on.click={session.ask_to_start_over()}
    >
      <Icon name={icons.rotate_ccw}/>
    </button>
    <button
      class="ghost icon"
      aria-label="Copy a link to this shift"
      data-tip="Copy a link to this shift"
      on.click={await share()}
    >
      <Icon name={icons.link}/>
    </button>
  </div>
}

view ShiftField() {
  // This is none while the field has anything but a shift's number.
  var typed: ShiftNumber? = session.shift.number

  fn go() {
    if @typed is some(number) { return session.go_to_number(number) }
    toasts.show("Shifts are numbered from 1 to 9999.", kind: :warning)
    @typed = session.shift.number
  }

  <label>"Shift" <input inputmode="numeric" value={edit @typed} on.change={go()}/></label>
}

fn share() {
  if await Clipboard.write(window.location.href) {
    toasts.show("Link copied. It opens this puzzle, without your answers.", kind: :success)
  } else {
    toasts.show("This browser wouldn’t copy it. The link is in the address bar.", kind: :warning)
  }
}
