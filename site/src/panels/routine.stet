// The editor for the routine.
import icons { Icon }
import ../bench
import ../player
import ../rules/kitchen { Move }
import ../rules/setup { max_steps }
import ../words { move_name, verdict }
import ./parts { IconButton, Tune, icon_for, kind_of }
import ./step_list { Step, StepList }

live routine = bench.current.routine

pub view RoutinePanel() {
  <section class="panel" aria-label="Routine">
    <header>
      <h2>"Routine"</h2>
      <p class="step-count">"{@routine.size.with_noun("step", "steps")}, on a loop"</p>
      <IconButton
        label="Undo"
        icon={icons.undo_2}
        disabled={not bench.can_undo}
        on.click={bench.undo()}
      />
      <IconButton
        label="Redo"
        icon={icons.redo_2}
        disabled={not bench.can_redo}
        on.click={bench.redo()}
      />
      <button
        class="ghost small"
        disabled={@routine.is_empty()}
        on.click={bench.start_again_with_no_routine()}
      >
        "Clear"
      </button>
    </header>
    <Palette/>
    <div class="steps" tabindex="-1">
      if @routine.is_empty() {
        <p class="hint">
          "Add steps with the buttons above. Try Stack 1, Rinse, Unstack 1, Rinse, which swaps each pair of notes."
        </p>
      } else {
        <StepList>
          view chip(step) { <Chip step={step}/> }
        </StepList>
      }
    </div>
    <p class="outcome">
      <span>"Rings"</span>
      <Tune notes={bench.tune}/>
      <span class="verdict" class.warning={bench.washed.needs_closing()}>
        {verdict(bench.washed)}
      </span>
    </p>
  </section>
}

view Chip(step: Step) {
  live is_current = player.latest_beat?.cue == some(:step(step.index))
  live is_idle =
    bench.washed.beats.all(beat => beat.cue != :step(step.index) or beat.outcome is :missed(_))
  live tip: Text? = if @is_idle { "This step never moves a pan" } else { none }

  <span
    class="step move-{kind_of(step.move)}"
    class.idle={@is_idle}
    aria-current={if @is_current { "step" } else { none }}
    data-tip={@tip}
  >
    <span class="name">{move_name(step.move)}</span>
    <button
      class="plain remove"
      aria-label="Remove step {step.index + 1}"
      data-tip={@tip}
      on.click={bench.remove_step(step.index)}
    >
      <Icon name={icons.x}/>
    </button>
  </span>
}

view Palette() {
  <div class="adders" role="group" aria-label="Add a step">
    <span aria-hidden="true">"Add"</span>
    for stack in bench.current.layout.stacks() {
      <Adder
        move={:stack(stack)}
        tip="Put the sink’s pan, or else the next from the hatch, on this stack"
      />
    }
    for stack in bench.current.layout.stacks() {
      <Adder move={:unstack(stack)} tip="Drop this stack’s top pan into the sink"/>
    }
    <Adder move={:rinse} tip="Rack the sink’s pan, or else the next from the hatch, and ring it"/>
    <Adder move={:rest} tip="Wait for a beat"/>
    if bench.is_routine_full {
      <p class="hint">"A routine can have up to {max_steps} steps."</p>
    }
  </div>
}

view Adder(move: Move, tip: Str) {
  <button
    class="adder move-{kind_of(move)}"
    aria-label="Add {move_name(move)}"
    data-tip={tip}
    disabled={bench.is_routine_full}
    on.click={bench.add_step(move)}
  >
    <Icon name={icon_for(move)}/>
    {move_name(move)}
  </button>
}
