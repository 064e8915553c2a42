// How a cycle carries on when its stacks or its routine change while it's being played. The
// step that he picks up at is chosen in bookmark.stet.
part of cycle

// The cycle to go on in, if the stacks and the routine become these once `begun` beats have begun.
// It's none if the new stacks can't hold the pans that are stacked. If he has to finish from where
// the pans are, he goes on with `next_step`, which is the routine's size at the end of a lap.
pub fn Cycle.carry_on(
  self,
  begun: Size,
  layout: Layout,
  routine: [Move],
  next_step: Size,
) -> Cycle? {
  require begun >= @resumed_at and next_step <= routine.size

  spec now = min(begun, @beats.size)
  claim terminates
  claim (result is not none) == @kitchen_after(now).fits(layout)
  claim if result is some(next) {
    next.routine == routine
      and next.end().layout == layout
      and next.resumed_at <= now <= next.beats.size
  }

  // The change moves no pan, and the one that's in the air goes on to the same place.
  claim if result is some(next) {
    has_same_pans(@kitchen_after(now), next.kitchen_after(now))
      and next.carry_at(now - 1) == @carry_at(now - 1)
  }

  // Between the beats before the change and those after it, each pan rings exactly once.
  claim if result is some(next) {
    every pan: Pan {
      rung(@beats[..now]).count_of(pan) + rung(next.beats[now..]).count_of(pan)
        == Int(0 <= pan < @kitchen_after(now).pan_count)
    }
  }

  // Once the last pan is on its way, the cycle keeps its length, and so the next begins on time.
  claim if result is some(next) and @kitchen_after(now).is_done() { next.beats.size == now }

  // From where the pans are, he picks up at that step, and not at closing time.
  claim if result is some(next) and next.resumed_at > 0 and routine.size > 0 {
    if next.beats.get(now) is some(beat) {
      beat.cue == :step(if next_step < routine.size { next_step } else { 0 })
    }
  }

  played = min(begun, @beats.size)
  kitchen = try @kitchen_after(played).refitted(layout)
  fresh = wash(layout, kitchen.pan_count, routine)
  if @can_join(fresh, played, kitchen) { return fresh }

  // The new routine has the pans elsewhere by now, so its own cycle could ring one twice, or never.
  var cycle = @cut_short(played, kitchen, routine, next_step)
  if next_step > 0 { cycle.play_lap(next_step) }
  cycle.play_out()
  proof all_racked(cycle.end())
  prove rung(cycle.beats[..played]) == rung(@beats[..played])
  prove rung(cycle.beats) == rung(cycle.beats[..played]) + rung(cycle.beats[played..])
  cycle
}

// Whether the other cycle has this very kitchen after as many beats, and carries the same pan the
// same way on the latest of them.
fn Cycle.can_join(self, other: Cycle, played: Size, kitchen: Kitchen) -> Bool {
  if played == 0 { return true }
  played <= other.beats.size
    and other.kitchen_after(played) == kitchen
    and other.carry_at(played - 1) == @carry_at(played - 1)
}

// The beats that have been played, as the beginning of a cycle with the new routine. The latest now
// ends in the refitted kitchen, and has a cue that leads on to `next_step`.
fn Cycle.cut_short(
  self,
  played: Size,
  kitchen: Kitchen,
  routine: [Move],
  next_step: Size,
) -> Cycle {
  proved require 0 < played <= @beats.size and next_step <= routine.size
  proved require has_same_pans(@kitchen_after(played), kitchen)

  latest_beat = @beats[played - 1]
  is_in_routine = next_step > 0 and routine[next_step - 1] == latest_beat.move
  cue: Cue = if is_in_routine { :step(next_step - 1) } else { :outdated(next_step) }
  var beats: List<Beat> = @beats[..played - 1]
  beats.push(Beat { ..latest_beat, cue, after: kitchen })
  Cycle { start: @start, routine, beats, resumed_at: played }
}

// Whether the cycle has just been cut short, in the middle of a lap that goes on with this step.
spec fn Cycle.picks_up_at(self, step: Size) -> Bool {
  0 < step <= @routine.size
    and @resumed_at == @beats.size > 0
    and (@beats[@resumed_at - 1].cue == :step(step - 1)
      or @beats[@resumed_at - 1].cue == :outdated(step))
}

// The step that's to come once `begun` beats have begun. At the end of a lap, that's the routine's
// size.
pub fn Cycle.next_step(self, begun: Size) -> Size {
  match @beats[..min(begun, @beats.size)].last()?.cue {
    some(:step(index)) => index + 1
    some(:outdated(next_step)) => next_step
    some(:closing) | none => 0
  }
}
