// Plays notes through the browser, unless the player has muted it.
import browser
import ./saved
import ./tunes { Note }

pub port Speaker {
  // A browser allows sound only after a click or a key press, so this is called from one.
  wake()
  play(notes: [Note])
}

pub fn play(notes: [Note]) {
  if not saved.settings.is_muted { Speaker.play(notes) }
}

var audio: AudioContext? = none

pub data WebAudio {}

pub WebAudio is Speaker {
  fn wake(self) { wake_audio() }
  fn play(self, notes: [Note]) {
    for note in notes { strike(note) }
  }
}

// A phone suspends the sound when it's interrupted, so every press resumes it.
action wake_audio() {
  restart if running

  if @audio is none and window.supports("AudioContext") { @audio = AudioContext() }
  context = @audio else return

  // The game is just as playable in silence.
  await context.resume() catch _ {}
}

fn strike(note: Note) {
  context = @audio else return
  start = context.current_time + note.start
  tone = OscillatorNode(context, frequency: note.pitch, type: :triangle)
  envelope = GainNode(context)
  envelope.gain.set_value_at_time(note.volume, start)
  envelope.gain.exponential_ramp_to_value_at_time(0.001, start + note.length)
  tone.connect(envelope)
  envelope.connect(context.destination)
  tone.start(start)
  tone.stop(start + note.length)
}
