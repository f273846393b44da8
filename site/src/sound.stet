// Plays the score's notes through the browser.
import browser
import ./saved
import ./score { Note }

var audio: AudioContext? = none

// Some browsers let sound start only while a click or a key press is being handled.
pub fn wake() {
  if saved.is_muted or @audio is not none or not window.supports("AudioContext") { return }
  @audio = AudioContext()
}

pub fn play(notes: [Note]) {
  if saved.is_muted { return }
  context = @audio else return
  for note in notes {
    voice = note.voice
    start = context.current_time + note.delay
    strike(context, note.frequency(), voice.volume, start, voice.seconds)
    strike(
      context,
      note.frequency() * voice.overtone,
      voice.volume / 4.0,
      start,
      voice.seconds / 2.0,
    )
  }
}

fn strike(context: AudioContext, frequency: F64, volume: F64, start: F64, seconds: F64) {
  tone = OscillatorNode(context, frequency: frequency)
  envelope = GainNode(context, gain: 0.0)
  envelope.gain.set_value_at_time(0.0, start)
  envelope.gain.linear_ramp_to_value_at_time(volume, start + 0.006)
  envelope.gain.exponential_ramp_to_value_at_time(0.0005, start + seconds)
  tone.connect(envelope)
  envelope.connect(context.destination)
  tone.start(start)
  tone.stop(start + seconds)
}
