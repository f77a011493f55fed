// The game's sounds, which are all made from a few sine waves.
import browser
import storage
import ./rules/tower { Move }

// Each floor is one note higher on a pentatonic scale.
const scale = [0.0, 2.0, 4.0, 7.0, 9.0]
const lowest_note = 196.0
const highest_step = 14

// A bell's overtones, as multiples of its pitch, with the loudness of each.
const bell_overtones = [(0.5, 0.1), (1.0, 0.14), (1.19, 0.05), (2.0, 0.05), (2.74, 0.025)]

live muted = storage.slot("muted", false)
pub live is_on = not @muted.value

// A browser allows sound only after a click or a key press, so this is made for the first note.
var audio: AudioContext? = none

pub fn toggle() { @muted.set(@is_on) }

// Sounds a move that the builders will finish in `delay` seconds.
pub fn play_move(move: Move, delay: F64) {
  match move {
    :lash(cell) => knock([cell.z, cell.z + 1, cell.z + 2], delay)
    :untie(cell) => knock([cell.z + 3, cell.z + 2, cell.z + 1, cell.z], delay)
    :untie_all => knock([7, 6, 5, 4, 3, 2, 1, 0], delay)
    :install(:bell_loft, cell) => ring(cell.z, delay)
    :install(_, cell) => {
      tone(pitch(cell.z), 0.2, delay, 0.7)
      tone(pitch(cell.z + 3), 0.08, delay + 0.06, 0.7)
    }
    :take_down(cell) => {
      tone(pitch(cell.z + 3), 0.08, delay, 0.3)
      tone(pitch(cell.z), 0.2, delay + 0.12, 0.5)
    }
    :whistle => for i, note in [1320.0, 1760.0] { tone(note, 0.06, 0.12 * F64(i), 0.3) }
  }
}

pub fn play_refusal() { tone(130.0, 0.2, 0.0, 0.18) }

pub fn play_welcome(delay: F64) {
  for i, step in [10, 12, 13] { tone(pitch(step), 0.05, delay + 0.09 * F64(i), 0.6) }
}

pub fn play_peal() {
  for i, step in [8, 7, 5, 3, 5, 0] { ring(step, 1.0 + 0.45 * F64(i)) }
}

fn knock(steps: [Int], delay: F64) {
  for i, step in steps { tone(pitch(step) * 2.0, 0.13, delay + 0.055 * F64(i), 0.09) }
}

fn ring(step: Int, delay: F64) {
  for (multiple, loudness) in bell_overtones { tone(pitch(step) * multiple, loudness, delay, 3.0) }
}

fn pitch(step: Int) -> F64 {
  kept = step.clamp(0, highest_step)
  lowest_note * (F64(kept / 5) + scale[kept % 5] / 12.0).exp2()
}

fn tone(frequency: F64, loudness: F64, delay: F64, length: F64) {
  if not @is_on { return }
  if @audio is none and window.supports("AudioContext") { @audio = AudioContext() }
  context = @audio else return
  start = context.current_time + delay
  wave = OscillatorNode(context, frequency: frequency)
  volume = GainNode(context, gain: 0.0)
  volume.gain.set_value_at_time(0.0, start)
  volume.gain.linear_ramp_to_value_at_time(loudness, start + 0.005)
  volume.gain.exponential_ramp_to_value_at_time(0.0005, start + length)
  wave.connect(volume)
  volume.connect(context.destination)
  wave.start(start)
  wave.stop(start + length)
}
