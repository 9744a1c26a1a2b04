// The game that's on the screen, and everything that the player can do to it.
import router
import extra/undo { History }
import widgets/dialog
import ./attention
import ./rules/attempt { Attempt }
import ./rules/board { Cell, Guess }
import ./rules/game { Game, Hint }
import ./rules/shift { Shift, ShiftNumber }
import ./rules/work { work_of }
import ./rules/puzzle
import ./rules/survey
import ./saving

// Until the saved work has been read, the page shows nothing and takes no moves.
pub var is_ready = false
pub var shift = linked_shift() else Shift { level: :breakfast, number: 1 }
pub var attempt = saved_attempt(@shift)
pub live game = @attempt.game
pub var selected = first_blank(@game)
pub var is_noting = false

// Whether the shift became solved by a change in this tab, which is a win or the Undo of a Start
// over. It's false for one that was opened solved, or was solved in another tab.
pub var became_solved_here = false
pub var hint: Hint? = none
pub var is_hint_explained = false

// The grid's last number that the page wrote after the latest move, if it wrote one.
pub var last_number: Guess? = none

// This goes up with every change to the game, so that others can tell whether there has been one.
pub var change_count = 0
var history = History<Attempt>.new()

pub live is_solved = @game.board.is_solved()
pub live is_supposing = @attempt.open_count() > 0

pub live is_untouched =
  @game.board == @game.puzzle.clues and @game.notes.is_empty() and not @is_supposing

pub live misplaced = survey.misplaced(@game.board)

// A win can't be undone. But a solved shift that Undo has brought back has its Start over to redo.
pub live can_undo = @history.can_undo() and not @is_solved
pub live can_redo = @history.can_redo()

fn linked_shift() -> Shift? { Shift.from_name(router.query("shift") else "") }

fn saved_attempt(wanted: Shift) -> Attempt {
  saving.work(wanted).played_on(puzzle.generate(wanted.level, wanted.number))
}

fn first_blank(game: Game) -> Cell {
  game.board.blanks().first() else Cell { grid: :rack, index: 0 }
}

// A link's shift comes before the one that was last played.
task resume {
  await until not saving.is_loading
  open(linked_shift() else saving.latest_of_all())
  catch_up()
  @selected = first_blank(@game)
  @is_ready = true
}

// The address always names the open shift, so that it can be shared.
task remember_shift {
  run while @is_ready
  restart on @shift

  router.replace("?shift={@shift.name()}")
  saving.visit(@shift)
}

// Another tab may have played this same shift.
task follow_other_tabs {
  restart on saving.work(@shift)

  catch_up()
}

pub fn open(take wanted: Shift) {
  if wanted == @shift { return }
  @shift = wanted
  adopt(saved_attempt(@shift))
  @selected = first_blank(@game)
  @is_noting = false
}

pub fn go_to_number(wanted: Int) {
  number = ShiftNumber.of(wanted) else return
  open(Shift { ..@shift, number })
}

fn catch_up() {
  latest = saving.work(@shift).played_on(@game.puzzle)
  if latest != @attempt { adopt(latest) }
}

// Takes up a game that the moves in the history didn't lead to.
fn adopt(take other: Attempt) {
  @attempt = other
  @history.clear()
  @became_solved_here = false
  after_any_change()

  // A question that's still up was about other work, and may not have mentioned the tick.
  ask_to_start_over.stop()
}

pub action ask_to_start_over() {
  skip if running

  tick = if @is_solved { ", and your tick for solving it" } else { "" }
  suppositions = if @is_supposing { " Your open suppositions go too." } else { "" }
  is_agreed = await dialog.confirm(
    "Start {@shift.level.title} {@shift.number} over?",
    detail: "This clears every number and note that you’ve written in this shift{tick}.{suppositions}",
    accept: "Clear and start over",
    decline: "Keep my work",
    is_destructive: true,
  )

  if is_agreed { start_over() }
}

// Undo brings the work back, even if the puzzle was solved.
pub fn start_over() {
  make_move(it => it = Attempt(Game(it.game.puzzle)))
  @selected = first_blank(@game)
}

pub fn select(cell: Cell) { @selected = cell }

pub fn toggle_noting() { @is_noting = not @is_noting }

// Whether a number can go in the selected cell, in ink or as a note as the case may be.
pub fn can_pick(number: Int) -> Bool {
  is_free = @game.board.at(@selected) is none and @game.board.find(@selected.grid, number) is none
  @game.accepts(Guess { cell: @selected, number }) and (is_free or not @is_noting)
}

// What a number's button or key does.
pub fn pick(number: Int) {
  if not can_pick(number) { return }
  guess = Guess { cell: @selected, number }
  if @is_noting { make_move(it => it.toggle_note(guess)) } else { enter(guess) }
}

// A number and any last number that follows from it are one move.
fn enter(guess: Guess) {
  var written: Guess? = none
  make_move(it => { written = it.enter(guess) })
  @last_number = written
}

pub fn erase() { make_move(it => it.erase(@selected)) }

// A hint comes in stages: where to look, then why, and at last the move itself.
pub fn take_hint() {
  if @hint is none { @hint = @attempt.hint() } else { follow_hint() }
  shown = @hint else return
  @selected = shown.cell()
  attention.make_room_for_hint(@selected)
}

fn follow_hint() {
  shown = @hint else return
  match shown {
    :mistake(guess) if @attempt.mark(guess.cell) is some(number) =>
      make_move(it => it.drop_from(number))
    :mistake(guess) => make_move(it => it.erase(guess.cell))
    :step(step, _) if @is_hint_explained => enter(step.guess())
    :step(_, _) => @is_hint_explained = true
  }
}

pub fn close_hint() {
  if @hint is not none { attention.come_back_from_hint() }
  @hint = none
  @is_hint_explained = false
}

pub fn suppose() {
  if not @attempt.can_suppose() { return }
  make_move(it => it.suppose())
  attention.show_kitchen()
}

// Keep and Drop may take a grid's marks away, but its last number isn't written. Keep must change
// no number, and Drop must give back exactly what was there.
pub fn keep() { make_move(it => it.keep()) }

pub fn drop() { make_move(it => it.drop()) }

// Every move comes through here, and is one step for Undo, unless it changes nothing.
fn make_move(change: fn(edit Attempt)) {
  var next = copy @attempt
  change(edit next)
  if next == @attempt { return }
  @history.record(replace(edit @attempt, next))
  after_own_change()
}

pub fn undo() {
  if @can_undo { retrace(() => @history.undo(edit @attempt)) }
}

pub fn redo() {
  if @can_redo { retrace(() => @history.redo(edit @attempt)) }
}

// An attempt, with everything that Undo and Redo could make of it.
pub type Checkpoint { attempt: Attempt, history: History<Attempt> }

pub fn checkpoint() -> Checkpoint { Checkpoint { attempt: @attempt, history: @history } }

// Unlike Undo, this leaves no trace of the moves since then.
pub fn go_back_to(before: Checkpoint) {
  if before.attempt == @attempt { return }
  retrace(() => {
    @attempt = before.attempt
    @history = before.history
  })
}

// Goes to an attempt that the player has had before.
fn retrace(go: fn()) {
  // The replay leaves the screen, and would take the focus with it.
  if @is_solved { attention.focus(@selected) }
  go()
  after_own_change()
}

fn after_own_change() {
  @became_solved_here = @is_solved
  after_any_change()
  saving.save(@shift, work_of(@attempt))
}

// A hint and a last number are about the game as it was.
fn after_any_change() {
  @last_number = none
  close_hint()
  @change_count += 1
}
