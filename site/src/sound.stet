// The clatter of a show, which is synthesized as it's needed.
import browser
import storage
import ./rules/film { Event }

live saved = storage.slot("dishwashers-rack-muted", false)
pub live is_muted = @saved.value

pub fn toggle() { @saved.set(not @is_muted) }

pub fn play(event: Event) {
  if not @is_muted { Speaker.sound(event) }
}

// This is a port so that a test can listen.
pub port Speaker {
  sound(event: Event)
}

pub data Synthesizer {}

pub Synthesizer is Speaker {
  fn sound(self, event: Event) { synthesize(event) }
}

// A browser allows sound only after a click or a key press, so this is made for the first noise.
var audio: AudioContext? = none

fn synthesize(event: Event) {
  if @audio is none and window.supports("AudioContext") { @audio = AudioContext() }
  context = @audio else return
  match event {
    :opening => return
    :washing(_) => slosh(context)
    :bumps(pan, bumped, _) => {
      clang(context, pan, delay: 0.26, loudness: 1.0)
      clang(context, bumped, delay: 0.33, loudness: 0.6)
    }
    :settles(pan, _) => {
      clang(context, pan, delay: 0.3, loudness: 0.8)
      clang(context, pan, delay: 0.41, loudness: 0.25)
    }
  }
}

// Struck metal rings at these multiples of its lowest note, which aren't in tune with each other.
const overtones = [1.0, 1.59, 2.65, 4.07, 5.4]

// A larger pan has a lower voice.
fn clang(context: AudioContext, pan: Int, delay: F64, loudness: F64) {
  lowest = 1900.0 / (F64(pan) + 2.0)
  for index, multiple in overtones {
    rank = F64(index + 1)
    _ = ring(
      context,
      lowest * multiple,
      delay,
      seconds: 0.7 / rank.sqrt(),
      loudness: 0.11 * loudness / rank.sqrt(),
    )
  }
}

// A bubble is a short note that rises.
fn slosh(context: AudioContext) {
  for index in 0..5 {
    pitch = 300.0 + F64(Random.below(500))
    delay = 0.09 * F64(index)
    tone = ring(context, pitch, delay, seconds: 0.09, loudness: 0.07)
    tone.frequency.exponential_ramp_to_value_at_time(
      pitch * 2.0,
      context.current_time + delay + 0.09,
    )
  }
}

fn ring(
  context: AudioContext,
  pitch: F64,
  delay: F64,
  seconds: F64,
  loudness: F64,
) -> OscillatorNode {
  start = context.current_time + delay
  tone = OscillatorNode(context)
  volume = GainNode(context)
  tone.frequency.set_value_at_time(pitch, start)
  volume.gain.set_value_at_time(loudness, start)
  volume.gain.exponential_ramp_to_value_at_time(0.0005, start + seconds)
  tone.connect(volume)
  volume.connect(context.destination)
  tone.start(start)
  tone.stop(start + seconds)
  tone
}
