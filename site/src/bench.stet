// The setup that's being worked on, and each way to change it.
import extra/undo { History }
import ./address
import ./player { Sequel }
import ./request
import ./rules/bookmark { Numbering, Version }
import ./rules/kitchen { Layout, Move }
import ./rules/notes { Melody, Note }
import ./rules/setup { Routine, Setup, max_steps }

pub var version = Version.first(address.work().setup)
var history = History<Version>.new()
var numbering = Numbering()

pub live current = @version.setup
pub live washed = @current.cycle()
pub live tune = @current.tune()
pub live can_undo = @history.can_undo()
pub live can_redo = @history.can_redo()
pub live is_routine_full = @current.routine.size == max_steps

type Change = to(Version) | undo | redo

// Every change takes this road, through the history, the request and the place in the cycle.
fn make(change: Change, then: Sequel) {
  before = @version
  match change {
    :to(next) => if next.setup != @current { @history.record(replace(edit @version, next)) }
    :undo => if not @history.undo(edit @version) { return }
    :redo => if not @history.redo(edit @version) { return }
  }

  // Neither a request nor a place means anything for another number of pans.
  if @current.melody.size != before.setup.melody.size {
    request.start_over()
    player.follow_change(before, :start_again)
  } else {
    player.follow_change(before, then)
  }
}

pub fn undo() { make(:undo, :carry_on) }

pub fn redo() { make(:redo, :carry_on) }

pub fn add_step(move: Move) {
  if @is_routine_full { return }
  index = @current.routine.size
  make(:to(@version.with_step(move, edit @numbering)), :carry_on_or_act_out(index))
}

pub fn remove_step(index: Int) {
  if not (0 <= index < @current.routine.size) { return }
  make(:to(@version.without_step(index)), :carry_on_or_wait_at(index))
}

fn carry_on_with(setup: Setup) { make(:to(@version.in_same_slots(setup)), :carry_on) }

pub fn carry_on_with_order(routine: Routine) { carry_on_with(Setup { ..@current, routine }) }

pub fn carry_on_with_layout(layout: Layout) { carry_on_with(Setup { ..@current, layout }) }

pub fn carry_on_with_note(pan: Int, note: Note) {
  var setup = copy @current
  setup.melody[pan] = note
  carry_on_with(setup)
}

pub fn start_again_with(setup: Setup) {
  make(:to(Version.fresh(setup, edit @numbering)), :start_again)
}

pub fn start_again_with_melody(melody: Melody) { start_again_with(Setup { ..@current, melody }) }

pub fn start_again_with_no_routine() { start_again_with(Setup { ..@current, routine: [] }) }

pub fn start_again_and_play(setup: Setup) {
  start_again_with(setup)
  if not player.is_looping { player.play_or_pause() }
}
