// The setup that's being worked on, and each way to change it.
import extra/undo { History }
import ./address
import ./player
import ./request
import ./rules/bookmark { Numbering, Version }
import ./rules/kitchen { Layout, Move }
import ./rules/notes { Melody, Note }
import ./rules/setup { Routine, Setup, max_steps }

pub var version = Version.first(address.work().setup)
var history = History<Version>.new()
var numbering = Numbering()

pub live current = @version.setup
pub live washed = @current.cycle()
pub live tune = @current.tune()
pub live can_undo = @history.can_undo()
pub live can_redo = @history.can_redo()
pub live is_routine_full = @current.routine.size == max_steps

// Every change comes through here, apart from Undo and Redo.
fn change_to(next: Version) {
  pan_count = @current.melody.size
  if next.setup != @current { @history.record(replace(edit @version, next)) }
  fit_request(pan_count)
}

// A request means nothing for another number of pans.
fn fit_request(pans_before: Int) {
  if @current.melody.size != pans_before { request.start_over() }
}

// A fresh piece of work is played from its start.
pub fn load(setup: Setup) {
  change_to(Version.fresh(setup, edit @numbering))
  player.go_to(0)
}

// A cycle that's playing carries on through a change like this, if it can.
fn tinker(next: Version) {
  before = @version
  change_to(next)
  player.follow_change(before)
}

pub fn perform(setup: Setup) {
  load(setup)
  if not player.is_looping { player.play_or_pause() }
}

pub fn undo() {
  (pan_count, before) = (@current.melody.size, @version)
  if @history.undo(edit @version) { player.follow_change(before) }
  fit_request(pan_count)
}

pub fn redo() {
  (pan_count, before) = (@current.melody.size, @version)
  if @history.redo(edit @version) { player.follow_change(before) }
  fit_request(pan_count)
}

// Unless the cycle is playing, the dishwasher acts out the new step.
pub fn add_step(move: Move) {
  if @is_routine_full { return }
  next = @version.with_step(move, edit @numbering)
  if player.is_looping { return tinker(next) }
  change_to(next)
  act_out(@current.routine.size - 1)
}

fn act_out(step: Int) {
  if @washed.beats.get(step)?.cue == some(:step(step)) {
    player.play_beat(step)
  } else {
    player.go_to(step)
  }
}

pub fn remove_step(index: Int) {
  if not (0 <= index < @current.routine.size) { return }
  tinker(@version.without_step(index))

  // Stay at the same point of the first lap, ready for another try.
  if not player.is_looping { player.go_to(index) }
}

pub fn reorder_steps(routine: Routine) {
  tinker(@version.in_same_slots(Setup { ..@current, routine }))
}

pub fn clear_routine() { load(Setup { ..@current, routine: [] }) }

pub fn tune_pan(pan: Int, note: Note) {
  var setup = copy @current
  setup.melody[pan] = note
  tinker(@version.in_same_slots(setup))
}

pub fn set_melody(melody: Melody) { load(Setup { ..@current, melody }) }

pub fn set_layout(layout: Layout) { tinker(@version.in_same_slots(Setup { ..@current, layout })) }
