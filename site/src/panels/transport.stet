// The controls that play the cycle.
import icons { Icon }
import ../bench
import ../player
import ../playhead { fastest, slowest }
import ../words { narrate }
import ./finger { Slider }
import ./parts { IconButton }

pub view Transport() {
  <div class="transport">
    <button class="primary play" on.click={player.play_or_pause()}>
      if player.is_looping {
        <Icon name={icons.pause}/> "Pause"
      } else {
        <Icon name={icons.play}/> "Play"
      }
    </button>
    <div class="steppers">
      <IconButton label="Back to the start" icon={icons.skip_back} on.click={player.go_to(0)}/>
      <IconButton label="Step back" icon={icons.chevron_left} on.click={player.step_back()}/>
      <IconButton label="Step forward" icon={icons.chevron_right} on.click={player.step_forward()}/>
    </div>
    <p class="narration" aria-live={if player.is_looping { "off" } else { "polite" }}>
      if player.latest_beat is some(beat) {
        {narrate(beat, bench.current.melody)}
      } else if player.position == 0.0 {
        "Press Play, with your sound on."
      } else {
        "All racked. Here comes the next lot."
      }
    </p>
    <TempoSlider/>
    <IconButton
      label={if player.is_muted { "Unmute" } else { "Mute" }}
      icon={if player.is_muted { icons.volume_x } else { icons.volume_2 }}
      on.click={player.toggle_mute()}
    />
  </div>
}

view TempoSlider() {
  <label class="tempo">
    <span>"Tempo"</span>
    <Slider
      aria-label="Tempo"
      min={slowest}
      max={fastest}
      step="10"
      number={player.tempo}
      on.choose={player.set_tempo(value)}
    >
      view readout(tempo) { <b class="number" aria-hidden="true">{tempo}</b> }
    </Slider>
  </label>
}
