// The controls that play the cycle.
import icons { Icon }
import ../bench
import ../player
import ../playhead { fastest, slowest }
import ../words { narrate }
import ./finger { finger }
import ./parts { IconButton }

pub view Transport() {
  <div class="transport">
    <button class="primary play" on.click={player.play_or_pause()}>
      if player.is_looping {
        <Icon name={icons.pause}/> "Pause"
      } else {
        <Icon name={icons.play}/> "Play"
      }
    </button>
    <div class="steppers">
      <IconButton label="Back to the start" icon={icons.skip_back} on.click={player.go_to(0)}/>
      <IconButton label="Step back" icon={icons.chevron_left} on.click={player.step_back()}/>
      <IconButton label="Step forward" icon={icons.chevron_right} on.click={player.step_forward()}/>
    </div>
    <p class="narration" aria-live={if player.is_looping { "off" } else { "polite" }}>
      if player.latest_beat is some(beat) {
        {narrate(beat, bench.current.melody)}
      } else if player.position == 0.0 {
        "Press Play, with your sound on."
      } else {
        "All racked. Here comes the next lot."
      }
    </p>
    <TempoSlider/>
    <IconButton
      label={if player.is_muted { "Unmute" } else { "Mute" }}
      icon={if player.is_muted { icons.volume_x } else { icons.volume_2 }}
      on.click={player.toggle_mute()}
    />
  </div>
}

// The browser moves a slider as soon as a finger is on it, even one that goes on to scroll.
view TempoSlider() {
  var waiting: Int? = none
  live shown: Int = @waiting else player.tempo
  live pointer = finger()

  fn settle() {
    if not @pointer.may_scroll and @waiting.take() is some(tempo) { player.set_tempo(tempo) }
  }

  <label class="tempo">
    <span>"Tempo"</span>
    <input
      type="range"
      aria-label="Tempo"
      min={slowest}
      max={fastest}
      step="10"
      value={@shown}
      on.input={
        @waiting = value
        settle()
      }
      on.pointerdown={@pointer.down(event)}
      on.pointermove={if @pointer.move(event) { settle() }}
      on.pointerup={
        @pointer.up()
        settle()
      }
      on.pointercancel={
        @pointer.cancel()
        @waiting = none
      }
    />
    <b class="number" aria-hidden="true">{@shown}</b>
  </label>
}
