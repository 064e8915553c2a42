// The setup that's being worked on, and each way to change it.
import extra/undo { History }
import ./rules/notes { Melody, Note }
import ./address
import ./player
import ./request
import ./rules/kitchen { Layout, Move }
import ./rules/setup { Routine, Setup, max_steps }
import ./rules/slots { Slots }

data Version { setup: Setup, slots: Slots }

var version = first_version(address.work().setup, 0)
var history = History<Version>.new()

// The latest number that was given to a slot or an edition. Undo doesn't take it back.
var serial: Size = max_steps

pub live current = @version.setup
pub live slots = @version.slots
pub live washed = @current.cycle()
pub live tune = @current.tune()
pub live can_undo = @history.can_undo()
pub live can_redo = @history.can_redo()
pub live is_routine_full = @current.routine.size == max_steps

fn first_version(setup: Setup, edition: Int) -> Version {
  Version { setup, slots: Slots(edition, setup.routine.size) }
}

fn next_serial() -> Size {
  @serial += 1
  @serial
}

// Every change comes through here, apart from Undo and Redo.
fn change_to(next: Version) {
  pan_count = @current.melody.size
  if next.setup != @current { @history.record(replace(edit @version, next)) }
  fit_request(pan_count)
}

// A request means nothing for another number of pans.
fn fit_request(pans_before: Int) {
  if @current.melody.size != pans_before { request.start_over() }
}

// A fresh piece of work is played from its start.
pub fn load(setup: Setup) {
  change_to(first_version(setup, next_serial()))
  player.go_to(0)
}

// A cycle that's playing carries on through a change like this, if it can.
fn tinker(setup: Setup, new_slots: Slots) {
  old_slots = @slots
  change_to(Version { setup, slots: new_slots })
  player.follow_change(old_slots)
}

pub fn perform(setup: Setup) {
  load(setup)
  if not player.is_looping { player.play_or_pause() }
}

pub fn undo() {
  (pan_count, old_slots) = (@current.melody.size, @slots)
  if @history.undo(edit @version) { player.follow_change(old_slots) }
  fit_request(pan_count)
}

pub fn redo() {
  (pan_count, old_slots) = (@current.melody.size, @slots)
  if @history.redo(edit @version) { player.follow_change(old_slots) }
  fit_request(pan_count)
}

// Unless the cycle is playing, the dishwasher acts out the new step.
pub fn add_step(move: Move) {
  routine = Routine.of(@current.routine + [move]) else return
  (setup, new_slots) = (Setup { ..@current, routine }, @slots.with_added(next_serial()))
  if player.is_looping { return tinker(setup, new_slots) }
  change_to(Version { setup, slots: new_slots })
  act_out(routine.size - 1)
}

fn act_out(step: Int) {
  if @washed.beats.get(step)?.cue == some(:step(step)) {
    player.play_beat(step)
  } else {
    player.go_to(step)
  }
}

pub fn remove_step(index: Int) {
  if not (0 <= index < @current.routine.size) { return }
  routine = @current.routine[..index] + @current.routine[index + 1..]
  tinker(Setup { ..@current, routine }, @slots.without(index))

  // Stay at the same point of the first lap, ready for another try.
  if not player.is_looping { player.go_to(index) }
}

pub fn reorder_steps(routine: Routine) {
  if routine.size != @current.routine.size { panic("a move keeps the number of steps") }
  tinker(Setup { ..@current, routine }, @slots)
}

pub fn clear_routine() { load(Setup { ..@current, routine: [] }) }

pub fn tune_pan(pan: Int, note: Note) {
  var setup = copy @current
  setup.melody[pan] = note
  tinker(setup, @slots)
}

pub fn set_melody(melody: Melody) { load(Setup { ..@current, melody }) }

pub fn set_layout(layout: Layout) { tinker(Setup { ..@current, layout }, @slots) }
