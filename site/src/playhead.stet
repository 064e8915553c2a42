// The player's place in the cycle, and how each frame moves it on. The claims here carry the rules
// from the cycle to the ear: no frame rate or tempo can skip a beat, repeat one or swap two.
import ./timing { landing_percent, loop_length }

pub const slowest = 60
pub const fastest = 480

// Beats a minute.
pub type Tempo = Int where slowest <= it <= fastest

// A hidden tab gets no frames, so a long gap counts as a short one. A frame only ever begins one
// beat, so this has to be shorter than a beat at the fastest tempo.
const longest_gap = 100ms

// A beat that has just begun, and how long from now its pan lands.
pub data Onset { beat: Int, lands_in: Duration }

pub type Playhead {
  // How many beats have begun this time round, counting those of the breath at the end.
  pub readonly begun: Size,
  // A beat keeps the length that it began with, since its sounds have already been timed by that.
  beat_length: Duration,
  time_left: Duration,
}
  claim 0s <= @time_left < @beat_length <= 1m / slowest

// The place where this many beats have been played, and the next hasn't begun.
pub fn Playhead.after(beat_count: Size) -> Playhead {
  claim result.begun == beat_count and result.time_left == 0s

  Playhead { begun: beat_count, beat_length: 1m / slowest, time_left: 0s }
}

// Counted in beats from the start of the cycle.
pub fn Playhead.position(self) -> F64 {
  F64(@begun) - @time_left.float_seconds() / @beat_length.float_seconds()
}

// Moves on by the gap since the last frame, and returns the beat that began in it, if one did. With
// a `stop`, it goes no further than the end of that many beats.
pub fn Playhead.advance(
  edit self,
  gap: Duration,
  tempo: Tempo,
  beat_count: Size,
  stop: Int?,
) -> Onset? {
  // The next beat begins just when the one before is over, unless that's the place to stop.
  spec time_passed = gap.clamp(0s, longest_gap)
  spec is_at_stop = stop is some(last) and old @begun >= last
  claim (result is not none) == (time_passed > old @time_left and not is_at_stop)
  claim if result is none {
    @begun == old @begun and @time_left == max(old @time_left - time_passed, 0s)
  }

  claim if result is some(onset) {
    onset.beat == (if old @begun < loop_length(beat_count) { old @begun } else { 0 })
      and @begun == onset.beat + 1
      and @time_left == old @time_left + 1m / tempo - time_passed
  }

  // The cycle never starts again while it has a beat that hasn't been heard.
  claim if result is some(onset) and old @begun < beat_count { onset.beat == old @begun }

  // A pan lands after the beat before is over, and before its own is, so notes can't change places.
  claim if result is some(onset) { old @time_left - gap < onset.lands_in < @time_left }

  // However slow the frame, a sound isn't sent so late that it would be heard off the beat.
  claim if result is some(onset) { onset.lands_in > -15ms }

  overshoot = gap.clamp(0s, longest_gap) - @time_left
  if overshoot <= 0s or (stop is some(last) and @begun >= last) {
    @time_left = max(-overshoot, 0s)
    return none
  }

  beat = if @begun < loop_length(beat_count) { @begun } else { 0 }
  @begun = beat + 1
  @beat_length = 1m / tempo
  @time_left = @beat_length - overshoot
  Onset { beat, lands_in: @beat_length * landing_percent / 100 - overshoot }
}
