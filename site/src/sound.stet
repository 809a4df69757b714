// Mud lands with a plop, and each person stands up to a plucked note.
import browser
import ./crowd { seconds_apart }
import ./village { Villager }

// Two octaves of the five-note scale, from high to low.
const notes = [1174.7, 987.8, 880.0, 740.0, 659.3, 587.3, 493.9, 440.0, 370.0, 329.6, 293.7]

// A larger crowd than this would only sound louder.
const most_notes = 32

pub var is_on = false

// A browser allows sound only after a click or a key press, so this is made when it's turned on.
var audio: AudioContext? = none

pub fn toggle() {
  if @audio is none and window.supports("AudioContext") { @audio = AudioContext() }
  @is_on = not @is_on
  pluck(notes[5], 0.0)
}

pub fn plop(mud: Int) {
  pitch = 2400.0 / (F64(mud).sqrt() + 2.0)
  play(pitch, pitch * 0.3, 0.0, 0.1)
}

// A taller person has a lower note.
pub fn greet(newcomers: [Villager]) {
  for place, villager in newcomers[..min(newcomers.size, most_notes)] {
    step = ((villager.figure.height - 35.0) / 3.5).to_int_clamped(0, notes.size - 1)
    pluck(notes[step], F64(place) * seconds_apart(newcomers.size))
  }
}

fn pluck(pitch: F64, delay: F64) { play(pitch, pitch, delay, 1.3) }

fn play(first_pitch: F64, last_pitch: F64, delay: F64, seconds: F64) {
  if not @is_on { return }
  context = @audio else return
  start = context.current_time + delay
  tone = OscillatorNode(context, type: :triangle)
  tone.frequency.set_value_at_time(first_pitch, start)
  tone.frequency.exponential_ramp_to_value_at_time(last_pitch, start + seconds)

  volume = GainNode(context, gain: 0)
  volume.gain.set_value_at_time(0.001, start)
  volume.gain.exponential_ramp_to_value_at_time(0.09, start + 0.006)
  volume.gain.exponential_ramp_to_value_at_time(0.001, start + seconds)
  tone.connect(volume)
  volume.connect(context.destination)
  tone.start(start)
  tone.stop(start + seconds)
}
