// The setup that's being worked on, and each way to change it.
import extra/undo { History }
import ./rules/notes { Melody, Note }
import ./address
import ./player
import ./request
import ./rules/kitchen { Layout, Move }
import ./rules/setup { Routine, Setup, max_steps }

pub var current = address.work().setup
var history = History<Setup>.new()

pub live washed = @current.cycle()
pub live tune = @current.tune()
pub live can_undo = @history.can_undo()
pub live can_redo = @history.can_redo()
pub live is_routine_full = @current.routine.size == max_steps

// Every change comes through here, apart from Undo and Redo.
fn change_to(setup: Setup) {
  pan_count = @current.melody.size
  if setup != @current { @history.record(replace(edit @current, setup)) }
  fit_request(pan_count)
}

// A request means nothing for another number of pans.
fn fit_request(pans_before: Int) {
  if @current.melody.size != pans_before { request.start_over() }
}

// A fresh piece of work is played from its start.
pub fn load(setup: Setup) {
  change_to(setup)
  player.go_to(0)
}

// A cycle that's playing carries on through a change like this, if it can.
fn tinker(setup: Setup) {
  change_to(setup)
  player.follow_change()
}

pub fn perform(setup: Setup) {
  load(setup)
  if not player.is_looping { player.play_or_pause() }
}

pub fn undo() {
  pan_count = @current.melody.size
  if @history.undo(edit @current) { player.follow_change() }
  fit_request(pan_count)
}

pub fn redo() {
  pan_count = @current.melody.size
  if @history.redo(edit @current) { player.follow_change() }
  fit_request(pan_count)
}

// Unless the cycle is playing, the dishwasher acts out the new step.
pub fn add_step(move: Move) {
  routine = Routine.of(@current.routine + [move]) else return
  change_to(Setup { ..@current, routine })
  if player.is_looping { player.follow_change() } else { act_out(routine.size - 1) }
}

fn act_out(step: Int) {
  if @washed.beats.get(step)?.cue == some(:step(step)) {
    player.play_beat(step)
  } else {
    player.go_to(step)
  }
}

pub fn remove_step(index: Int) {
  if not (0 <= index < @current.routine.size) { return }
  set_routine(@current.routine[..index] + @current.routine[index + 1..])

  // Stay at the same point of the first lap, ready for another try.
  if not player.is_looping { player.go_to(index) }
}

pub fn set_routine(routine: Routine) { tinker(Setup { ..@current, routine }) }

pub fn clear_routine() { load(Setup { ..@current, routine: [] }) }

pub fn tune_pan(pan: Int, note: Note) {
  var setup = copy @current
  setup.melody[pan] = note
  tinker(setup)
}

pub fn set_melody(melody: Melody) { load(Setup { ..@current, melody }) }

pub fn set_layout(layout: Layout) { tinker(Setup { ..@current, layout }) }
