// Plays the cycle: keeps the place in it, and moves that on with each frame.
import ./address
import ./audio/sounds { sounds_of }
import ./audio/speaker { Speaker }
import ./bench
import ./playhead { Onset, Playhead, Tempo, fastest, slowest }
import ./rules/bookmark { Bookmark, Version }
import ./rules/notes { Note }
import ./rules/setup { Setup }
import ./timing { beat_at }

// A pause lets the pan that's in the air land first, so the player only ever stops between beats.
type Motion = stopped | looping | going_to(beat: Int)

// The bench's cycle, or else one that has carried on through a change and left pans elsewhere.
pub var cycle = address.work().setup.cycle()

tested claim @cycle == bench.washed or (@is_off_course and is_washing(bench.current))

var motion = Motion.stopped
var place = Playhead.after(0)
var bookmark = Bookmark()

// When the place last moved on, by the frame clock. A sound for any later time is still in the air.
var moved_at = 0.0

pub var tempo: Tempo = address.work().tempo
pub var is_muted = false

// Counted in beats from the start of the cycle.
pub live position = @place.position()
pub live is_looping = @motion == :looping

// The beat that's being played, or that has just been.
pub live latest_beat = @cycle.beats.get(@place.begun - 1)
pub live is_off_course = @cycle.resumed_at > 0
live beat_count = @cycle.beats.size

pub fn set_tempo(tempo: Int) { @tempo = tempo.clamp(slowest, fastest) }

pub fn toggle_mute() {
  @is_muted = not @is_muted
  if @is_muted { Speaker.call_off_after(@moved_at) }
}

// Rings one pan, for someone who's choosing a note.
pub fn ring(note: Note) {
  Speaker.wake()
  if not @is_muted { Speaker.play_now(:ring(note)) }
}

pub fn play_or_pause() {
  Speaker.wake()
  if @is_looping {
    @motion = :going_to(min(@place.begun, @beat_count))
  } else {
    if @position >= F64(@beat_count) { go_to(0) }
    @motion = :looping
  }
}

// Plays one more beat. The next cycle only begins once the last beat is over, so presses that have
// run ahead of the dishwasher stop there.
pub fn step_forward() {
  if @position >= F64(@beat_count) { return play_beat(0) }

  Speaker.wake()
  from = if @motion is :going_to(beat) { beat } else { beat_at(@position) }
  @motion = :going_to(min(from + 1, @beat_count))
}

pub fn step_back() {
  @motion = :stopped
  beat = min(@place.begun, @beat_count) - 1
  if beat >= @cycle.resumed_at { wind_to(beat) } else { go_to(beat) }
}

// Jumps to where this many beats of the bench's cycle have been played, and goes on from there if
// it was looping.
pub fn go_to(beat: Int, may_land: Bool = true) {
  // If he's off course, the pan in the air could ring again in the bench's cycle, so it can't land.
  is_same_cycle = not @is_off_course
  @cycle = bench.washed
  wind_to(beat, may_land: may_land and is_same_cycle)
}

// The same, within the cycle that's being played. A pan that's in the air only lands if it may, and
// the jump is to the end of its own beat. Otherwise that beat is abandoned.
fn wind_to(beat: Int, may_land: Bool = true) {
  destination = Playhead.after(beat.clamp(0, @beat_count))
  if not may_land or destination.begun != @place.begun {
    Speaker.call_off_after(@moved_at)
    @bookmark = Bookmark()
  }

  @place = destination
  if not @is_looping { @motion = :stopped }
}

// Plays just this beat.
fn play_beat(beat: Int) {
  Speaker.wake()
  go_to(beat)
  @motion = :going_to(min(beat + 1, @beat_count))
}

// What a change on the bench does to the place. Only a cycle that's playing can carry on, so the
// last two name a step for a page that's paused.
pub type Sequel =
  | start_again
  | carry_on
  | carry_on_or_act_out(step: Int)
  | carry_on_or_wait_at(step: Int)

pub fn follow_change(before: Version, sequel: Sequel) {
  match sequel {
    :start_again => go_to(0)
    _ if @is_looping => carry_on(before)
    :carry_on => go_to(0)
    :carry_on_or_act_out(step) => act_out(step)

    // He's ready for another try at that point of the first lap, with the last try called off.
    :carry_on_or_wait_at(step) => go_to(step, may_land: false)
  }
}

// Goes on from the same moment with the bench's new setup, unless its stacks can't hold the pans.
fn carry_on(before: Version) {
  setup = bench.current
  if not is_washing(setup) {
    @cycle = @bookmark.pick_up(@cycle, @place.begun, before, bench.version) else return go_to(0)
  }

  // This beat's sounds have been sent already, so a pan in the air may need another note. After a
  // jump, so may the pans of earlier beats.
  Speaker.retune_after(@moved_at, setup.melody)
}

fn is_washing(setup: Setup) -> Bool {
  @cycle.routine == setup.routine and @cycle.end().layout == setup.layout
}

// Plays the step's beat of the first lap, unless the cycle is over before it.
fn act_out(step: Int) {
  if bench.washed.beats.get(step)?.cue == some(:step(step)) { play_beat(step) } else { go_to(step) }
}

task keep_time {
  run while @motion != :stopped

  @moved_at = await Window.next_frame()
  loop {
    now = await Window.next_frame()
    gap = Duration.from_float_seconds((now - @moved_at) / 1000.0) else panic("a frame has no time")
    @moved_at = now

    stop = if @motion is :going_to(beat) { some(beat) } else { none }
    if @place.advance(gap, @tempo, @beat_count, stop) is some(onset) {
      if onset.beat == 0 { @cycle = bench.washed }
      @bookmark = Bookmark()
      send_sounds(onset, now)
    }

    if stop is some(beat) and @position >= F64(beat) { wind_to(beat) }
  }
}

// A beat's sounds are sent as it begins, with the time that its pan will land, so that they keep
// time however uneven the frames are. The breath between cycles has none.
fn send_sounds(onset: Onset, now: F64) {
  if @is_muted { return }
  beat = @cycle.beats.get(onset.beat) else return
  for sound in sounds_of(beat, bench.current.melody) {
    Speaker.play_at(sound, now + onset.lands_in.float_seconds() * 1000.0, beat.outcome.ringing())
  }
}
