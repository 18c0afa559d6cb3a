// Small wooden and bell-like sounds, which follow what happens on the board.
import browser
import icons { Icon }
import storage
import ./shop

// A pentatonic scale, so that any run of notes sounds well together.
const scale = [392.0, 440.0, 523.25, 587.33, 659.25, 783.99, 880.0, 1046.5, 1174.66]

live is_muted = storage.slot("muted", false)

// A browser allows sound only after a click or a key press, so this is made for the first note.
var audio: AudioContext? = none

// Cuts that come back after a reload ask for their notes before the player has touched anything.
fn can_start_audio() -> Bool {
  window.supports("AudioContext")
    and (not window.supports("UserActivation") or window.navigator.user_activation.has_been_active)
}

fn pluck(frequency: F64, seconds: F64, delay: F64 = 0.0) {
  if @is_muted.value { return }
  if @audio is none and can_start_audio() { @audio = AudioContext() }
  context = @audio else return
  start = context.current_time + delay
  tone = OscillatorNode(context, frequency: frequency, type: :triangle)
  volume = GainNode(context)
  volume.gain.set_value_at_time(0.1, start)
  volume.gain.exponential_ramp_to_value_at_time(0.001, start + seconds)
  tone.connect(volume)
  volume.connect(context.destination)
  tone.start(start)
  tone.stop(start + seconds)
}

live portions = shop.committed.network.portion_count()
live portions_right = shop.current.count_right()

task knock_for_a_cut {
  run while @portions > 1
  restart on @portions

  pluck(150.0, 0.12)
}

task chime_for_a_right_weight {
  run while @portions_right > 0
  restart on @portions_right

  pluck(scale[@portions_right], 0.25)
}

task ring_for_a_verdict {
  restart on shop.verdict

  rank = shop.verdict else return
  for note in 0..=rank.stars { pluck(scale[2 + 2 * note], 0.9, delay: 0.11 * F64(note)) }
}

pub view SoundSwitch() {
  <button class="ghost" on.click={@is_muted.set(not @is_muted.value)}>
    if @is_muted.value {
      <Icon name={icons.volume_x}/>"Unmute"
    } else {
      <Icon name={icons.volume_2}/>"Mute"
    }
  </button>
}
