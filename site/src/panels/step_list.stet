// The routine's steps as a list that can be put in another order, by dragging, by the keys or by
// taps. This has the gestures and the focus, and its caller draws each step.
import extra/sortable
import ../bench
import ../rules/kitchen { Move }
import ../rules/setup { max_steps }
import ../words { move_name }

pub data Step { id: Int, index: Int, move: Move }

// The id of the row at each place, which the focus goes by. A step's slot won't do, since the focus
// needs just the opposite. A slot stays put when its step is moved, where the focus goes along. And
// a slot leaves when its step is removed, where the focus stays, for the step that comes up.
var row_ids = List.filled_by(max_steps, index => Int(index))

live routine = bench.current.routine

live steps =
  List.filled_by(@routine.size, index => Step { id: @row_ids[index], index, move: @routine[index] })

// extra/sortable has no way to put a row down from outside, so a new key starts the list afresh.
var list_key = 0

pub view StepList(chip: view(Step)) {
  <Rows key={@list_key}>
    view row(step) { chip(step) }
  </Rows>
}

view Rows(row: view(Step)) {
  live board = sortable.board(
    [@steps],
    step => step.id,
    step => "step {step.index + 1}, {move_name(step.move)}",
    flow: :across,
    on.move: reorder(value),
  )

  live is_lifting = @board.holding is not none

  // A lifted row is known by its id, which may be another step's once the routine has changed. So a
  // change interrupts a lift, or a press that may become one.
  task interrupt_at_a_change {
    run while @is_lifting or @board.is_pressed
    restart on @is_lifting

    lifted = @steps.first_where(step => @board.planned?.id == some(step.id))
    before = @routine
    await until @routine != before
    put_down(lifted)
  }

  <sortable.Column board={@board} index={0} label="Steps" row={row}/>
}

fn reorder(change: sortable.Move<Int>) {
  var reordered = copy @steps
  change.apply(edit reordered, step => step.id)
  for index, step in reordered { @row_ids[index] = step.id }
  bench.carry_on_with_order(reordered.map(step => step.move))
}

// The focus goes with the old list, so it's given to the nearest step like the one that was lifted.
action put_down(lifted: Step?) {
  restart if running

  @list_key += 1
  was = lifted else return
  await next_draw()
  alike = @steps.filter(step => step.move == was.move)
  if alike.min_by(step => (step.index - was.index).abs()) is some(step) {
    Window.focus_match(".sortable-handle", step.index)
  }
}
