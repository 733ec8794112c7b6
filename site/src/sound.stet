// Every noise is made on the spot, from oscillators.
import browser
import storage
import ./rules/cues { Cue }
import ./rules/setup { Setup }

live saved_muting = storage.slot("muted", false)
pub live is_muted = @saved_muting.value

// A browser allows sound only after a click or a key press, so this is made for the first noise.
var audio: AudioContext? = none

// A note that slides from one pitch to another as it fades. It begins `delay` seconds from now.
data Note { from: F64, to: F64, seconds: F64, volume: F64, delay: F64 = 0.0 }

pub fn mute_or_unmute() { @saved_muting.set(not @is_muted) }

pub fn play(cue: Cue, setup: Setup) {
  if @is_muted { return }
  if @audio is none and window.supports("AudioContext") { @audio = AudioContext() }
  context = @audio else return
  for note in notes(cue, setup) { sound(context, note) }
}

fn notes(cue: Cue, setup: Setup) -> List<Note> {
  match cue {
    // A stiffer spring rings higher, and the two legs are a tone apart.
    :boing(foot) => {
      pitch = setup.newtons_per_meter().sqrt() * (if foot == :left { 1.2 } else { 1.35 })
      [
        Note { from: 110.0, to: 50.0, seconds: 0.1, volume: 0.25 },
        Note { from: pitch, to: pitch * 2.6, seconds: 0.36, volume: 0.16 },
      ]
    }
    :yelp => [Note { from: 1100.0, to: 260.0, seconds: 0.45, volume: 0.12 }]
    :clang => [82.0, 196.0, 317.0, 523.0, 761.0].map(pitch => Note {
      from: pitch,
      to: pitch * 0.97,
      seconds: 1.1,
      volume: 0.07,
    })

    // A plunge, and then bubbles that rise through a chord.
    :splash => [Note { from: 300.0, to: 60.0, seconds: 0.35, volume: 0.3 }]
      + List.filled_by(8, i => {
        pitch = [262.0, 330.0, 392.0][i % 3] * F64(1 << (i / 3))
        Note {
          from: pitch * 0.8,
          to: pitch * 1.3,
          seconds: 0.16,
          volume: 0.1,
          delay: 0.12 + 0.07 * F64(i),
        }
      })
  }
}

fn sound(context: AudioContext, note: Note) {
  start = context.current_time + note.delay
  end = start + note.seconds
  tone = OscillatorNode(context, type: :triangle)
  tone.frequency.set_value_at_time(note.from, start)
  tone.frequency.exponential_ramp_to_value_at_time(note.to, end)
  volume = GainNode(context)
  volume.gain.set_value_at_time(note.volume, start)
  volume.gain.exponential_ramp_to_value_at_time(0.001, end)
  tone.connect(volume)
  volume.connect(context.destination)
  tone.start(start)
  tone.stop(end)
}
