// A few notes for each event, made on the spot.
import browser
import storage
import ./rules/game { Event, Game }

const middle_c = 261.63
const note_seconds = 0.28

live setting = storage.slot("sound", true)
pub live is_on = @setting.value

// A browser allows sound only after a click or a key press, so this is made for the first note.
var audio: AudioContext? = none
var latest_tones: List<OscillatorNode> = []

pub fn toggle() { @setting.set(not @is_on) }

// The notes are semitones above middle C. The harder something pulls up, the higher it sounds.
fn tune(event: Event, played: Game) -> List<Int> {
  match event {
    :flipped => if played.arms.own < 0 { [0, 7] } else { [7, 0] }
    :took(piece) => [12, 12 - piece.weight()]
    :let_go(piece) => [12 - piece.weight()]
    :hands_full | :nothing_in_reach => [-5]
    :landed(_) => [-12]
    :bumped(_) => [-6, -7, -10, -18]
    :seated(_) => if played.is_won() { [12, 16, 19, 24, 19, 24, 28, 31] } else { [12, 16, 19, 24] }
  }
}

pub fn play(event: Event, played: Game) {
  if not @is_on { return }
  if @audio is none and window.supports("AudioContext") { @audio = AudioContext() }
  context = @audio else return

  // Its clock stops while it's suspended, so tunes would pile up and all sound together as it woke.
  if context.state != :running {
    for tone in @latest_tones { tone.disconnect() }
  }

  @latest_tones = []
  for beat, note in tune(event, played) {
    @latest_tones.push(pluck(context, note, context.current_time + F64(beat) * 0.07))
  }
}

fn pluck(context: AudioContext, note: Int, start: F64) -> OscillatorNode {
  tone = OscillatorNode(context, frequency: middle_c, detune: F64(note * 100), type: :triangle)
  volume = GainNode(context, gain: 0.0)
  volume.gain.set_value_at_time(0.0, start)
  volume.gain.linear_ramp_to_value_at_time(0.1, start + 0.01)
  volume.gain.exponential_ramp_to_value_at_time(0.001, start + note_seconds)
  tone.connect(volume)
  volume.connect(context.destination)
  tone.start(start)
  tone.stop(start + note_seconds)
  tone
}

// A browser may suspend the sound, and only give it back during a key press or a tap.
task wake_on_input {
  // This captures, since a keydown never leaves a dialog.
  window.on_keydown(_ => wake(), capture: true)

  // A touch only counts as it ends, and may send no click.
  window.on_pointerup(_ => wake())

  // This comes after a button has acted, so Unmute wakes it too.
  window.on_click(_ => wake())
}

// A browser that refuses may never answer, so each call asks afresh.
action wake() {
  restart if running

  if @is_on and @audio is some(context) and context.state != :running {
    await context.resume() catch _ { return }
  }
}
