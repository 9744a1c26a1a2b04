// Plays a shift's film, forward or backward, a beat at a time.
import ./rules/film { Event }
import ./sound
import ./words

// Rewinding is the part that people have to learn, so it leaves more time to read.
const rewound_beat_time = 1500ms

// It starts at the end of the film, and always runs toward `target`.
pub helper projector(order: List<Int>, beat_time: Duration) {
  var beats = film.of_order(order)
  var position = @beats.size - 1
  var target = @position

  // The event that has just been taken back, if the last step was backward.
  var undone: Event? = none

  pub live beat = @beats[@position]
  pub live is_running = @position != @target
  pub live is_at_start = @position == 0
  pub live is_at_end = @position == @beats.size - 1

  pub live has_rewound = @undone is not none

  pub live caption = match @undone {
    some(event) => words.backward(event, @beats[@position + 1].minute)
    none => words.forward(@beat.event, @beat.minute)
  }

  task run {
    run while @is_running
    restart on @target

    loop {
      is_forward = @position < @target
      @undone = if is_forward { none } else { @beat.event }

      // allow(stops-itself): There's nothing to wait for after the last beat.
      @position += if is_forward { 1 } else { -1 }
      sound.play(@beat.event)
      await sleep(if is_forward { beat_time } else { rewound_beat_time })
    }
  }

  pub fn go_to(minute: Int) { @target = film.end_of_minute(@beats, minute) }

  pub fn pause() { @target = @position }

  pub fn play() {
    if @is_at_end { cut_to(0) }
    @target = @beats.size - 1
  }

  pub fn next_minute() { go_to(@beat.minutes_done() + 1) }

  pub fn rewind_minute() { go_to(max(@beat.minute - 1, 0)) }

  pub fn play_minute(minute: Int) {
    cut_to(minute - 1)
    go_to(minute)
  }

  // Switches to an order that differs from what has been played only in its last pan.
  pub fn play_ending_of(longer: [Int]) {
    if @beat.minute >= longer.size { cut_to(longer.size - 1) }
    @beats = film.of_order(longer)
    @undone = none
    go_to(longer.size)
  }

  fn cut_to(minute: Int) {
    @position = film.end_of_minute(@beats, minute)
    @undone = none
  }
}
