// A short synthesized note for each event, and the switch that silences them.
import browser
import storage
import ./world { Event, Happening }

// A note slides from one pitch to another, in hertz.
data Note { from: F64, to: F64, seconds: F64, volume: F64 }

table note(kind: Happening) -> Note {
  :launch    => Note { from: 190.0, to: 70.0, seconds: 0.1, volume: 0.16 }
  :grab      => Note { from: 620.0, to: 820.0, seconds: 0.06, volume: 0.07 }
  :bounce    => Note { from: 200.0, to: 460.0, seconds: 0.14, volume: 0.07 }
  :snap      => Note { from: 1500.0, to: 160.0, seconds: 0.13, volume: 0.1 }
  :volunteer => Note { from: 420.0, to: 340.0, seconds: 0.05, volume: 0.03 }
  :call      => Note { from: 880.0, to: 440.0, seconds: 0.18, volume: 0.07 }
  :splash    => Note { from: 520.0, to: 90.0, seconds: 0.28, volume: 0.1 }
  :arrival   => Note { from: 392.0, to: 392.0, seconds: 0.22, volume: 0.05 }
}

// The arrivals play a tune that climbs this scale, which is in semitones.
const scale = [0, 2, 4, 7, 9, 12, 14, 16, 19, 21, 24, 26, 28]

live setting = storage.slot("sound", true)
pub live is_on = @setting.value

var audio: AudioContext? = none

pub fn toggle() { @setting.set(not @is_on) }

// Some browsers only start their sound from inside a click or a key press, so one of those calls
// this.
pub fn prepare() {
  if @audio is none and window.supports("AudioContext") { @audio = AudioContext() }
}

// Events of one kind share a note, so that a collapse isn't deafening.
pub fn play(events: [Event], across: Int) {
  if not @is_on { return }
  for kind in Happening.all {
    if not events.any(event => event.kind == kind) { continue }
    semitones = if kind == :arrival { scale[across / 12 + across % 4] } else { 0 }
    ring(note(kind), (F64(semitones) / 12.0).exp2())
  }
}

fn ring(sound: Note, pitch: F64) {
  context = @audio else return
  now = context.current_time
  tone = OscillatorNode(context, type: :triangle)
  tone.frequency.set_value_at_time(sound.from * pitch, now)
  tone.frequency.exponential_ramp_to_value_at_time(sound.to * pitch, now + sound.seconds)
  volume = GainNode(context)
  volume.gain.set_value_at_time(sound.volume, now)
  volume.gain.exponential_ramp_to_value_at_time(0.001, now + sound.seconds)
  tone.connect(volume)
  volume.connect(context.destination)
  tone.start(now)
  tone.stop(now + sound.seconds)
}
