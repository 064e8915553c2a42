// The editor for the routine.
import icons { Icon }
import extra/sortable
import ../bench
import ../player
import ../rules/kitchen { Move }
import ../rules/setup { max_steps }
import ../words { move_name, verdict }
import ./parts { IconButton, Tune, icon_for, kind_of }

data Step { id: Int, index: Int, move: Move }

// The id of the row at each place, which the focus goes by. A row that's moved takes its id along.
// After any other change the ids stay put, so the focus keeps its place in the routine.
var row_ids = List.filled_by(max_steps, index => Int(index))

live routine = bench.current.routine

live steps =
  List.filled_by(@routine.size, index => Step { id: @row_ids[index], index, move: @routine[index] })

fn reorder(change: sortable.Move<Int>) {
  var reordered = copy @steps
  change.apply(edit reordered, step => step.id)
  for index, step in reordered { @row_ids[index] = step.id }
  bench.carry_on_with_order(reordered.map(step => step.move))
}

// extra/sortable has no way to put a row down from outside, so this counts up to start it afresh.
var interruptions = 0

// The focus goes with the old list, so it's given to the nearest step like the one that was lifted.
action put_down(lifted: Step?) {
  restart if running

  @interruptions += 1
  was = lifted else return
  await next_draw()
  alike = @steps.filter(step => step.move == was.move)
  if alike.min_by(step => (step.index - was.index).abs()) is some(step) {
    Window.focus_match(".sortable-handle", step.index)
  }
}

pub view RoutinePanel() {
  <section class="panel" aria-label="Routine">
    <header>
      <h2>"Routine"</h2>
      <p class="step-count">"{@steps.size.with_noun("step", "steps")}, on a loop"</p>
      <IconButton
        label="Undo"
        icon={icons.undo_2}
        disabled={not bench.can_undo}
        on.click={bench.undo()}
      />
      <IconButton
        label="Redo"
        icon={icons.redo_2}
        disabled={not bench.can_redo}
        on.click={bench.redo()}
      />
      <button
        class="ghost small"
        disabled={@steps.is_empty()}
        on.click={bench.start_again_with_no_routine()}
      >
        "Clear"
      </button>
    </header>
    <Palette/>
    <div class="steps" tabindex="-1">
      if @steps.is_empty() {
        <p class="hint">
          "Add steps with the buttons above. Try Stack 1, Rinse, Unstack 1, Rinse, which swaps each pair of notes."
        </p>
      } else {
        <StepList key={@interruptions} on.interrupt={put_down(value)}/>
      }
    </div>
    <p class="outcome">
      <span>"Rings"</span>
      <Tune notes={bench.tune}/>
      <span class="verdict" class.warning={bench.washed.needs_closing()}>
        {verdict(bench.washed)}
      </span>
    </p>
  </section>
}

// A lifted row is known by its id, which may be another step's once the routine has changed. So a
// change interrupts a lift, or a press that may become one.
view StepList(on.interrupt: Step?) {
  var lifted: Step? = none
  live board = sortable.board(
    [@steps],
    step => step.id,
    step => "step {step.index + 1}, {move_name(step.move)}",
    flow: :across,
    on.move: reorder(value),
  )

  live is_lifting = @board.holding is not none

  task note_lifted_step {
    restart on @is_lifting

    @lifted = @steps.first_where(step => @board.planned?.id == some(step.id))
  }

  task watch_routine {
    restart on @routine

    if @is_lifting or @board.is_pressed { on.interrupt(@lifted) }
  }

  <sortable.Column board={@board} index={0} label="Steps">
    view row(step) { <Chip step={step}/> }
  </sortable.Column>
}

view Chip(step: Step) {
  live is_current = player.latest_beat?.cue == some(:step(step.index))
  live is_idle =
    bench.washed.beats.all(beat => beat.cue != :step(step.index) or beat.outcome is :missed(_))
  live tip: Text? = if @is_idle { "This step never moves a pan" } else { none }

  <span
    class="step move-{kind_of(step.move)}"
    class.idle={@is_idle}
    aria-current={if @is_current { "step" } else { none }}
    data-tip={@tip}
  >
    <span class="name">{move_name(step.move)}</span>
    <button
      class="plain remove"
      aria-label="Remove step {step.index + 1}"
      data-tip={@tip}
      on.click={bench.remove_step(step.index)}
    >
      <Icon name={icons.x}/>
    </button>
  </span>
}

view Palette() {
  <div class="adders" role="group" aria-label="Add a step">
    <span aria-hidden="true">"Add"</span>
    for stack in bench.current.layout.stacks() {
      <Adder
        move={:stack(stack)}
        tip="Put the sink’s pan, or else the next from the hatch, on this stack"
      />
    }
    for stack in bench.current.layout.stacks() {
      <Adder move={:unstack(stack)} tip="Drop this stack’s top pan into the sink"/>
    }
    <Adder move={:rinse} tip="Rack the sink’s pan, or else the next from the hatch, and ring it"/>
    <Adder move={:rest} tip="Wait for a beat"/>
    if bench.is_routine_full {
      <p class="hint">"A routine can have up to {max_steps} steps."</p>
    }
  </div>
}

view Adder(move: Move, tip: Str) {
  <button
    class="adder move-{kind_of(move)}"
    aria-label="Add {move_name(move)}"
    data-tip={tip}
    disabled={bench.is_routine_full}
    on.click={bench.add_step(move)}
  >
    <Icon name={icon_for(move)}/>
    {move_name(move)}
  </button>
}
