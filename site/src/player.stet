// Plays the cycle: keeps the place in it, and moves that on with each frame.
import ./bench
import ./timing { beat_at, loop_length }

pub const slowest = 60
pub const fastest = 480

// A pause lets the pan that's in the air land first, so the player only ever stops between beats.
type Motion = stopped | looping | going_to(beat: Int)

var motion = Motion.stopped

// Counted in beats from the start of the cycle.
pub var position = 0.0

// Beats a minute.
pub var tempo = 200

pub live is_looping = @motion == :looping
live beat_count = bench.washed.beats.size

pub fn set_tempo(tempo: Int) { @tempo = tempo.clamp(slowest, fastest) }

pub fn play_or_pause() {
  if @is_looping {
    @motion = :going_to(min(beat_at(@position.ceil()), @beat_count))
  } else {
    if @position >= F64(@beat_count) { @position = 0.0 }
    @motion = :looping
  }
}

// Plays one more beat. After the last, it begins the next cycle.
pub fn step_forward() {
  from = if @motion is :going_to(beat) { beat } else { beat_at(@position) }
  if from < @beat_count { @motion = :going_to(from + 1) } else { play_beat(0) }
}

pub fn step_back() {
  @motion = :stopped
  go_to(min(beat_at(@position.ceil()), @beat_count) - 1)
}

// Jumps to where this many beats have been played, and goes on from there if it was looping.
pub fn go_to(beat: Int) {
  @position = F64(beat.clamp(0, @beat_count))
  if not @is_looping { @motion = :stopped }
}

// Plays just this beat.
pub fn play_beat(beat: Int) {
  go_to(beat)
  @motion = :going_to(min(beat + 1, @beat_count))
}

task keep_time {
  run while @motion != :stopped

  var last_frame = await Window.next_frame()
  loop {
    now = await Window.next_frame()

    // A hidden tab gets no frames, so a long gap counts as a short one.
    advance(min(now - last_frame, 100.0) * F64(@tempo) / 60_000.0)
    last_frame = now
  }
}

fn advance(beats: F64) {
  @position += beats
  length = F64(loop_length(@beat_count))
  if @motion is :going_to(beat) and @position >= F64(beat) {
    go_to(beat)
  } else if @position >= length {
    @position -= length
  }
}
