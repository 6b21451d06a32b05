// The noise itself, for those who ask for it. It gets louder as the drill comes down.
import browser
import icons { Icon }
import ../rules/drill { ice_meters }
import ../state

const b_flat = 116.54

data Speaker { context: AudioContext, volume: GainNode }

// A browser allows sound only after a click, so the speaker is made for the first one.
var speaker: Speaker? = none
var is_on = false

live loudness = if @is_on and state.game.is_humming() {
  0.02 + 0.1 * F64(state.game.depth()) / F64(ice_meters)
} else {
  0.0
}

task follow_drill {
  restart on @loudness

  playing = @speaker else return
  playing.volume.gain.set_target_at_time(@loudness, playing.context.current_time, 0.3)
}

fn new_speaker() -> Speaker {
  context = AudioContext()
  volume = GainNode(context, gain: 0.0)
  volume.connect(context.destination)

  // Tones that are slightly out of tune with each other make the hum throb.
  for frequency in [b_flat / 2.0, b_flat, b_flat + 0.7] {
    tone = OscillatorNode(context, frequency: frequency, type: :triangle)
    tone.connect(volume)
    tone.start()
  }

  Speaker { context, volume }
}

fn toggle() {
  if @speaker is none and window.supports("AudioContext") { @speaker = new_speaker() }
  @is_on = not @is_on
}

pub view HumSwitch() {
  <button
    class="ghost icon small"
    aria-label="Hear the hum"
    data-tip="Hear the hum"
    aria-pressed={@is_on}
    on.click={toggle()}
  >
    <Icon name={if @is_on { icons.volume_2 } else { icons.volume_x }}/>
  </button>
}
