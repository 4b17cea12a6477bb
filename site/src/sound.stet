// Small sounds for the cutscenes. They're off until you ask for them.
import browser
import storage
import ./scene/cutscene { Cue, Sound }

live setting = storage.slot("sound", false)
pub live is_on = @setting.value

// A browser allows sound only after a click or a key press, so this isn't made until there's one.
var audio: AudioContext? = none

pub fn toggle() {
  @setting.set(not @is_on)
  play([Cue { time: 0.0, sound: :squeak }])
}

pub action play(cues: List<Cue>) {
  restart if running

  if not @is_on or not window.supports("AudioContext") { return }
  context = @audio else AudioContext()
  @audio = context
  var time = 0.0
  for cue in cues {
    await sleep(cutscene.duration(cue.time - time))
    time = cue.time
    for note in notes(cue.sound) { ring(context, note) }
  }
}

// A note's pitch is multiplied by its slide while it sounds.
data Note { pitch: F64, length: F64, delay: F64 = 0.0, slide: F64 = 1.0 }

fn notes(sound: Sound) -> List<Note> {
  match sound {
    :squeak => [0.0, 0.12].map(delay => Note { pitch: 2200.0, length: 0.09, delay, slide: 0.6 })
    :thud => [Note { pitch: 220.0, length: 0.1, slide: 0.5 }]
    :chime => [Note { pitch: 659.0, length: 0.3 }, Note { pitch: 988.0, length: 0.5, delay: 0.08 }]
    :drip => [Note { pitch: 440.0, length: 0.2, slide: 2.4 }]
    :knell => [Note { pitch: 220.0, length: 1.2 }, Note { pitch: 147.0, length: 2.0, delay: 0.5 }]
  }
}

fn ring(context: AudioContext, note: Note) {
  start = context.current_time + note.delay
  end = start + note.length
  tone = OscillatorNode(context, type: :triangle)
  tone.frequency.set_value_at_time(note.pitch, start)
  tone.frequency.exponential_ramp_to_value_at_time(note.pitch * note.slide, end)
  volume = GainNode(context)
  volume.gain.set_value_at_time(0.14, start)
  volume.gain.exponential_ramp_to_value_at_time(0.001, end)
  tone.connect(volume)
  volume.connect(context.destination)
  tone.start(start)
  tone.stop(end)
}
