// Horns and chimes.
import browser
import storage
import ./rider { Rider }

// Arrivals climb a pentatonic scale, so a party that arrives together makes a chord.
const scale: List<F64> = [523.25, 587.33, 659.25, 783.99, 880.0, 1046.5]

live muting = storage.slot("is-muted", false)
pub live is_muted = @muting.value

var audio: AudioContext? = none

// A browser allows sound only after a click or a key press, so call this from one.
pub fn wake() {
  if @audio is none and window.supports("AudioContext") { @audio = AudioContext() }
}

pub fn toggle() { @muting.set(not @is_muted) }

// A horn is two reeds that are about a third apart.
pub fn honk(rider: Rider) {
  (pitch, seconds) = match rider.vehicle {
    :scooter => (410.0 + F64(rider.id % 7) * 22.0, 0.3)
    :bus => (155.0, 1.0)
  }

  for reed in [1.0, 1.24] { play(:sawtooth, pitch * reed, 0.03, seconds, held: 0.6) }
}

pub fn chime(arrival: Int) { play(:sine, scale[arrival % scale.size], 0.1, 1.4) }

fn play(wave: OscillatorType, frequency: F64, loudness: F64, seconds: F64, held: F64 = 0.02) {
  if not @is_muted {
    Speaker.play(Note { wave, frequency, loudness, seconds, held })
  }
}

// `held` is the share of its time for which a note stays at full volume.
pub data Note { wave: OscillatorType, frequency: F64, loudness: F64, seconds: F64, held: F64 }

// A test can't listen, so it puts a speaker of its own here and sees which notes it's given.
pub port Speaker {
  play(note: Note)
}

pub data WebAudio {}

pub WebAudio is Speaker {
  fn play(self, note: Note) {
    context = sound.audio else return
    now = context.current_time
    tone = OscillatorNode(context, frequency: note.frequency, type: note.wave)
    volume = GainNode(context)
    volume.gain.set_value_at_time(0, now)
    volume.gain.linear_ramp_to_value_at_time(note.loudness, now + 0.01)
    volume.gain.set_value_at_time(note.loudness, now + note.seconds * note.held)
    volume.gain.exponential_ramp_to_value_at_time(0.0005, now + note.seconds)
    tone.connect(volume)
    volume.connect(context.destination)
    tone.start(now)
    tone.stop(now + note.seconds)
  }
}
