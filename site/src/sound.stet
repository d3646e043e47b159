// Gives each gadget a note of its own. It's off until someone turns it on.
import browser
import storage
import ./rules/seats { Gadget }

// A pentatonic scale, so that any order of talkers makes a tune.
const pitches = [261.6, 293.7, 329.6, 392.0, 440.0, 523.3, 587.3, 659.3, 784.0]

live setting = storage.slot("sound", false)
pub live is_on = @setting.value

// A browser allows sound only after a click or a key press, so this is made for the first note.
var audio: AudioContext? = none

// Turning sound on plays a note, unless it has to be done silently.
pub fn toggle(is_silent: Bool) {
  @setting.set(not @is_on)
  if not is_silent { play([4]) }
}

pub fn play(talkers: List<Gadget>) {
  if @is_on { Speaker.play(talkers) }
}

// Tests listen here.
pub port Speaker {
  play(talkers: List<Gadget>)
}

pub data BrowserSpeaker {}

pub BrowserSpeaker is Speaker {
  fn play(self, talkers: List<Gadget>) { ring_together(talkers) }
}

// One talker chimes, and several buzz out of tune.
action ring_together(talkers: List<Gadget>) {
  // While the browser is holding sound back, only the latest notes wait for it.
  restart if running

  if not window.supports("AudioContext") { return }
  if @audio is none { @audio = AudioContext() }
  context = @audio else return
  if context.state == :suspended { await context.resume() }
  for i, talker in talkers {
    tone = if talkers.size == 1 {
      OscillatorNode(context, frequency: pitches[talker], type: :triangle)
    } else {
      OscillatorNode(context, frequency: pitches[talker] / (2.0 + 0.13 * F64(i)), type: :sawtooth)
    }

    ring(context, tone, 0.12 / F64(talkers.size))
  }
}

fn ring(context: AudioContext, tone: OscillatorNode, loudness: F64) {
  now = context.current_time
  volume = GainNode(context)
  volume.gain.set_value_at_time(loudness, now)
  volume.gain.exponential_ramp_to_value_at_time(0.001, now + 0.4)
  tone.connect(volume)
  volume.connect(context.destination)
  tone.start(now)
  tone.stop(now + 0.4)
}
