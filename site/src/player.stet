// Plays the cycle: keeps the place in it, and moves that on with each frame.
import ./audio/sounds { sounds_of }
import ./audio/speaker { Speaker }
import ./bench
import ./rules/notes { Note }
import ./timing { beat_at, landing, loop_length }

pub const slowest = 60
pub const fastest = 480

// A pause lets the pan that's in the air land first, so the player only ever stops between beats.
type Motion = stopped | looping | going_to(beat: Int)

var motion = Motion.stopped

// Counted in beats from the start of the cycle.
pub var position = 0.0

// Beats a minute.
pub var tempo = 200

pub var is_muted = false

// The first beat whose sounds haven't yet been sent to the speaker.
var next_to_sound = 0

pub live is_looping = @motion == :looping

// The beat that's being played, or that has just been.
pub live latest_beat = bench.washed.beats.get(beat_at(@position.ceil()) - 1)
live beat_ms = 60_000.0 / F64(@tempo)
live beat_count = bench.washed.beats.size

pub fn set_tempo(tempo: Int) { @tempo = tempo.clamp(slowest, fastest) }

pub fn toggle_mute() { @is_muted = not @is_muted }

// Rings one pan, for someone who's choosing a note.
pub fn ring(note: Note) {
  Speaker.wake()
  if not @is_muted { Speaker.play_now(:ring(note)) }
}

pub fn play_or_pause() {
  Speaker.wake()
  if @is_looping {
    @motion = :going_to(min(beat_at(@position.ceil()), @beat_count))
  } else {
    if @position >= F64(@beat_count) { go_to(0) }
    @motion = :looping
  }
}

// Plays one more beat. After the last, it begins the next cycle.
pub fn step_forward() {
  Speaker.wake()
  from = if @motion is :going_to(beat) { beat } else { beat_at(@position) }
  if from < @beat_count { @motion = :going_to(from + 1) } else { play_beat(0) }
}

pub fn step_back() {
  @motion = :stopped
  go_to(min(beat_at(@position.ceil()), @beat_count) - 1)
}

// Jumps to where this many beats have been played, and goes on from there if it was looping.
pub fn go_to(beat: Int) {
  @next_to_sound = beat.clamp(0, @beat_count)
  @position = F64(@next_to_sound)
  if not @is_looping { @motion = :stopped }
}

// Plays just this beat.
pub fn play_beat(beat: Int) {
  Speaker.wake()
  go_to(beat)
  @motion = :going_to(min(beat + 1, @beat_count))
}

task keep_time {
  run while @motion != :stopped

  var last_frame = await Window.next_frame()
  loop {
    now = await Window.next_frame()

    // A hidden tab gets no frames, so a long gap counts as a short one.
    advance(min(now - last_frame, 100.0) / @beat_ms)
    send_sounds(now)
    last_frame = now
  }
}

fn advance(beats: F64) {
  @position += beats
  length = F64(loop_length(@beat_count))
  if @motion is :going_to(beat) and @position >= F64(beat) {
    go_to(beat)
  } else if @position >= length {
    @position -= length
    @next_to_sound = 0
  }
}

// A beat's sounds are sent as it begins, with the time that its pan will land, so that they keep
// time however uneven the frames are.
fn send_sounds(now: F64) {
  while @next_to_sound < @beat_count and F64(@next_to_sound) < @position {
    time = now + (F64(@next_to_sound) + landing - @position) * @beat_ms
    for sound in sounds_of(bench.washed.beats[@next_to_sound], bench.current.melody) {
      if not @is_muted { Speaker.play_at(sound, time) }
    }

    @next_to_sound += 1
  }
}
