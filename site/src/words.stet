// How the page puts moves and cycles into words.
import ./rules/cycle { Beat, Cycle }
import ./rules/kitchen { Layout, Move, Snag }
import ./rules/notes { Note }

pub fn move_name(move: Move) -> Text {
  match move {
    :stack(stack) => "Stack {stack.label}"
    :unstack(stack) => "Unstack {stack.label}"
    :rinse => "Rinse"
    :rest => "Rest"
  }
}

pub fn layout_name(layout: Layout) -> Text {
  "{layout.stack_count.with_noun("stack", "stacks")} of height {layout.height}"
}

table excuse(snag: Snag) -> Str {
  :no_pan        => "the hatch and the sink are empty"
  :no_such_stack => "there’s no such stack"
  :stack_full    => "that stack is full"
  :stack_empty   => "that stack is empty"
  :sink_full     => "the sink already has a pan"
}

// What happens on a beat, as in "Step 3: E is rinsed, and rings."
pub fn narrate(beat: Beat, melody: [Note]) -> Text {
  cue = match beat.cue {
    :step(index) => "Step {index + 1}"
    :closing => "Closing time"
    :outdated(_) => "The old step"
  }

  match beat.outcome {
    :rested => "{cue}: a rest."
    :missed(snag) => "{cue} misses: {excuse(snag)}."
    :carried(carry) => {
      pan = melody[carry.pan].label
      match carry.to {
        :stack(stack, _) => "{cue}: {pan} goes on stack {stack.label}."
        :rack(_) => "{cue}: {pan} is rinsed, and rings."
        :sink | :hatch => "{cue}: {pan} drops into the sink."
      }
    }
  }
}

// How well the routine does its job, as in "Done in 2 laps, with no misses."
pub fn verdict(cycle: Cycle) -> Text {
  laps = cycle.beats.count(beat => beat.cue == :step(0))
  misses = cycle.beats.count(beat => beat.outcome is :missed(_))
  left = cycle.beats.count(beat => beat.cue == :closing and beat.move == :rinse)
  if laps == 0 {
    return "With no routine, the dishwasher just rinses each pan in turn."
  }

  if left > 0 {
    return "Lap {laps} gets nowhere, so {left.with_noun("pan is", "pans are")} cleared up at closing time."
  }

  missed = if misses == 0 { "no misses" } else { misses.with_noun("miss", "misses") }
  "Done in {laps.with_noun("lap", "laps")}, with {missed}."
}
