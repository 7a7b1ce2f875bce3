import browser
import storage
import ./tunes { Note }

const peak_volume = 0.16
const silence = 0.001
const attack_seconds = 0.008

// A browser allows sound only after a click or a key press, so this is made for the first note.
var audio: AudioContext? = none

live mute_switch = storage.slot("muted", false)
pub live is_muted = @mute_switch.value

pub fn toggle_mute() { @mute_switch.set(not @is_muted) }

pub fn sound(notes: [Note]) {
  if @is_muted { return }
  if @audio is none and window.supports("AudioContext") { @audio = AudioContext() }
  context = @audio else return
  if context.state != :running { wake(context) }
  for note in notes { schedule(context, note) }
}

// The context starts suspended if the first note came from a finger that was still down.
action wake(context: AudioContext) {
  overlap if running

  await context.resume()
}

fn schedule(context: AudioContext, note: Note) {
  start = context.current_time + note.delay
  end = start + note.length
  peak = if note.is_reversed { end - attack_seconds } else { start + attack_seconds }

  tone = OscillatorNode(context, type: :triangle)
  tone.frequency.set_value_at_time(note.hertz, start)
  tone.frequency.exponential_ramp_to_value_at_time(note.hertz * note.bend, end)

  volume = GainNode(context, gain: 0.0)
  volume.gain.set_value_at_time(silence, start)
  volume.gain.exponential_ramp_to_value_at_time(peak_volume, peak)
  volume.gain.exponential_ramp_to_value_at_time(silence, end)

  tone.connect(volume)
  volume.connect(context.destination)
  tone.start(start)
  tone.stop(end)
}
