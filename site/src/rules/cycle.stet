// A cycle is one whole wash, from the first pan at the hatch to the last one on the rack.
import ./kitchen {
  Carry, Kitchen, Layout, Move, Outcome, Pan, PanCount, Stack, all_racked, has_same_pans,
  is_outcome_of, is_step,
}

// What called for a move: a step of the routine, or the clearing up at closing time. A change can
// leave the cue of the beat that's under way outdated, and then that says which step comes next.
pub type Cue = step(index: Int) | closing | outdated(next_step: Int)

pub data Beat { cue: Cue, move: Move, outcome: Outcome, after: Kitchen }

pub type Cycle {
  start: Kitchen,
  pub readonly routine: List<Move>,
  pub readonly beats: List<Beat>,
  // The beats before this one had begun when the stacks or the routine changed. They kept the rules
  // below by the stacks and the routine of their own time. It's 0 for a cycle from `wash`.
  pub readonly resumed_at: Size = 0,
}
  claim @start.next_pan == 0 and @resumed_at <= @beats.size
  // From one beat to the next at most one pan moves, and nothing was on top of it.
  claim every i in @resumed_at..@beats.size {
    is_step(if i == 0 { @start } else { @beats[i - 1].after }, @beats[i].outcome, @beats[i].after)
  }
  // What happens on a beat is what its move calls for.
  claim every i in @resumed_at..@beats.size {
    is_outcome_of(
      if i == 0 { @start } else { @beats[i - 1].after },
      @beats[i].move,
      @beats[i].outcome,
    )
  }
  // Each beat has the cue that's due, and the move that goes with that cue.
  claim every i in @resumed_at..@beats.size {
    @beats[i].cue == cue_due(@routine.size, @beats[..i], @resumed_at)
  }
  claim every i in @resumed_at..@beats.size {
    is_move_for(
      @beats[i].cue,
      @beats[i].move,
      @routine,
      if i == 0 { @start } else { @beats[i - 1].after },
    )
  }
  // No beat comes after the one that racks the last pan.
  claim every i in 1..@beats.size { not @beats[i - 1].after.is_done() }
  // The pans ring in the order that they hang in.
  claim rung(@beats) == latest(@start, @beats).rack
  claim every i in 0..=@beats.size { rung(@beats[..i]) == latest(@start, @beats[..i]).rack }

pub spec fn rung(beats: [Beat]) -> [Pan] { beats.filter_map(beat => beat.outcome.ringing()) }

// The steps come in turn. After the last comes the first again, unless that whole lap got no pan
// out of the hatch or onto the rack. Then it's closing time, for the rest of the cycle. A lap that
// began before a change isn't a whole one.
spec fn cue_due(step_count: Int, played: [Beat], resumed_at: Int) -> Cue {
  if step_count == 0 { return :closing }
  last = played.last() else return :step(0)
  match last.cue {
    :step(index) => if index + 1 < step_count { return :step(index + 1) }
    :outdated(next_step) => if next_step < step_count { return :step(next_step) }
    :closing => return :closing
  }

  if played.size - step_count < resumed_at { return :step(0) }
  lap = played[max(played.size - step_count, 0)..]
  if lap.any(beat => gets_somewhere(beat.outcome)) { :step(0) } else { :closing }
}

spec fn gets_somewhere(outcome: Outcome) -> Bool {
  outcome is :carried(carry) and (carry.from == :hatch or carry.to is :rack(_))
}

spec fn is_move_for(cue: Cue, move: Move, routine: [Move], before: Kitchen) -> Bool {
  match cue {
    :step(index) => routine.get(index) == some(move)
    :closing => is_clearing(before, move)
    :outdated(_) => false
  }
}

// Closing time clears the sink, then the stacks from left to right, and then the hatch.
spec fn is_clearing(before: Kitchen, move: Move) -> Bool {
  match move {
    :rinse => before.sink is not none or every pile in before.stacks { pile.is_empty() }
    :unstack(stack) => before.allows(move)
      and every i in 0..Int(stack) { before.stacks[i].is_empty() }
    :stack(_) | :rest => false
  }
}

fn latest(start: Kitchen, beats: [Beat]) -> read Kitchen {
  if beats.is_empty() { start } else { beats[beats.size - 1].after }
}

// The kitchen once this many beats have been played.
pub fn Cycle.kitchen_after(self, beat_count: Size) -> read Kitchen {
  latest(@start, @beats[..min(beat_count, @beats.size)])
}

pub fn Cycle.end(self) -> read Kitchen { latest(@start, @beats) }

// What's carried on this beat. It's none for a rest, a miss or a beat outside the cycle.
pub fn Cycle.carry_at(self, beat: Int) -> Carry? {
  if (try @beats.get(beat)).outcome is :carried(carry) { carry } else { none }
}

// Whether the routine left pans for the dishwasher to clear up.
pub fn Cycle.needs_closing(self) -> Bool { @beats.any(beat => beat.cue == :closing) }

// Said another way, an unchanged cycle is nothing but its routine, over and over, until closing
// time.
pub proof fn goes_round(cycle: Cycle, beat: Int) {
  require cycle.resumed_at == 0
  require 0 <= beat < cycle.beats.size and cycle.beats[beat].cue != :closing
  claim cycle.routine.size > 0 and cycle.beats[beat].cue == :step(beat % cycle.routine.size)
  claim cycle.beats[beat].move == cycle.routine[beat % cycle.routine.size]

  if beat > 0 { goes_round(cycle, beat - 1) }
}

// Repeats the routine until every pan is racked. If a whole lap gets no pan out of the hatch or
// onto the rack, it's closing time, and the dishwasher clears up what's left.
pub fn wash(layout: Layout, pan_count: PanCount, routine: [Move]) -> Cycle {
  claim terminates
  claim result.end().layout == layout and result.end().pan_count == pan_count
  claim result.routine == routine and result.resumed_at == 0
  claim result.kitchen_after(0) == Kitchen(layout, pan_count)

  // Whatever the routine, each pan rings exactly once, and nothing else does.
  claim every pan: Pan {
    rung(result.beats).count_of(pan) == Int(0 <= pan < pan_count)
  }

  var cycle = Cycle { start: Kitchen(layout, pan_count), routine, beats: [] }
  cycle.play_out()
  proof all_racked(cycle.end())
  cycle
}

// The cycle to go on in, if the stacks and the routine become these once `begun` beats have begun.
// It's none if the new stacks can't hold the pans that are stacked. If he has to finish from where
// the pans are, he goes on with `next_step`, which is the routine's size at the end of a lap.
pub fn Cycle.carry_on(
  self,
  begun: Size,
  layout: Layout,
  routine: [Move],
  next_step: Size,
) -> Cycle? {
  require begun >= @resumed_at and next_step <= routine.size

  spec now = min(begun, @beats.size)
  claim terminates
  claim (result is not none) == @kitchen_after(now).fits(layout)
  claim if result is some(next) {
    next.routine == routine
      and next.end().layout == layout
      and next.resumed_at <= now <= next.beats.size
  }

  // The change moves no pan, and the one that's in the air goes on to the same place.
  claim if result is some(next) {
    has_same_pans(@kitchen_after(now), next.kitchen_after(now))
      and next.carry_at(now - 1) == @carry_at(now - 1)
  }

  // Between the beats before the change and those after it, each pan rings exactly once.
  claim if result is some(next) {
    every pan: Pan {
      rung(@beats[..now]).count_of(pan) + rung(next.beats[now..]).count_of(pan)
        == Int(0 <= pan < @kitchen_after(now).pan_count)
    }
  }

  // Once the last pan is on its way, the cycle keeps its length, and so the next begins on time.
  claim if result is some(next) and @kitchen_after(now).is_done() { next.beats.size == now }

  // From where the pans are, he picks up at that step, and not at closing time.
  claim if result is some(next) and next.resumed_at > 0 and routine.size > 0 {
    if next.beats.get(now) is some(beat) {
      beat.cue == :step(if next_step < routine.size { next_step } else { 0 })
    }
  }

  played = min(begun, @beats.size)
  kitchen = try @kitchen_after(played).refitted(layout)
  fresh = wash(layout, kitchen.pan_count, routine)
  if played == 0 { return fresh }
  if played <= fresh.beats.size
      and fresh.kitchen_after(played) == kitchen
      and fresh.carry_at(played - 1) == @carry_at(played - 1) {
    return fresh
  }

  // The new routine has the pans elsewhere by now, so its own cycle could ring one twice, or never.
  var beats: List<Beat> = @beats[..played]
  edit last = beats[played - 1]
  is_in_routine = next_step > 0 and routine[next_step - 1] == last.move
  last.cue = if is_in_routine { :step(next_step - 1) } else { :outdated(next_step) }
  last.after = kitchen

  var cycle = Cycle { start: @start, routine, beats, resumed_at: played }
  if next_step > 0 { cycle.finish_lap(next_step) }
  cycle.play_out()
  proof all_racked(cycle.end())
  prove rung(cycle.beats[..played]) == rung(@beats[..played])
  prove rung(cycle.beats) == rung(cycle.beats[..played]) + rung(cycle.beats[played..])
  cycle
}

// The step that's to come once `begun` beats have begun. At the end of a lap, that's the routine's
// size.
pub fn Cycle.next_step(self, begun: Size) -> Size {
  match @beats[..min(begun, @beats.size)].last()?.cue {
    some(:step(index)) => index + 1
    some(:outdated(next_step)) => next_step
    some(:closing) | none => 0
  }
}

// Finds the step that was to come next, going only by the moves, in a routine that has replaced the
// old one whole.
pub fn matching_step(routine: [Move], old_routine: [Move], next: Size) -> Size {
  (behind, ahead) = (old_routine[..next], old_routine[next..])
  if not routine.starts_with(behind) and routine.ends_with(ahead) {
    routine.size - ahead.size
  } else {
    min(next, routine.size)
  }
}

fn Cycle.finish_lap(edit self, next_step: Size) {
  proved require 0 < next_step <= @routine.size and @resumed_at == @beats.size > 0
  proved require @beats[@resumed_at - 1].cue == :step(next_step - 1)
    or @beats[@resumed_at - 1].cue == :outdated(next_step)
  claim @continues(old self) and @is_between_laps()

  for index in next_step..@routine.size {
    invariant if index > next_step { @beats[@beats.size - 1].cue == :step(index - 1) }

    if @end().is_done() { return }
    @play(:step(index), @routine[index])
  }
}

fn Cycle.play_out(edit self) {
  proved require @is_between_laps()
  claim terminates
  claim @end().is_done()
  claim @continues(old self)

  loop {
    // Another lap only begins when one is due.
    invariant @is_between_laps()
    decreases @end().work_left()

    work_before = @end().work_left()
    @play_lap()
    if @end().work_left() >= work_before { break }
  }

  @clear_up()
}

// Whether this is the earlier cycle, with nothing new but more beats, and none if that was over.
spec fn Cycle.continues(self, earlier: Cycle) -> Bool {
  (@start, @routine, @resumed_at) == (earlier.start, earlier.routine, earlier.resumed_at)
    and @end().layout == earlier.end().layout
    and @end().pan_count == earlier.end().pan_count
    and @beats.starts_with(earlier.beats)
    and (if earlier.end().is_done() { @beats.size == earlier.beats.size })
}

spec fn Cycle.is_due(self, cue: Cue) -> Bool {
  @end().is_done() or cue_due(@routine.size, @beats, @resumed_at) == cue
}

spec fn Cycle.is_between_laps(self) -> Bool { @routine.is_empty() or @is_due(:step(0)) }

fn Cycle.play(edit self, cue: Cue, move: Move) {
  proved require not @end().is_done() and @is_due(cue) and is_move_for(cue, move, @routine, @end())

  var after = copy @end()
  outcome = after.make(move)
  @beats.push(Beat { cue, move, outcome, after })
}

fn Cycle.play_lap(edit self) {
  proved require @is_between_laps()
  claim @continues(old self)
  claim if @end().work_left() < old @end().work_left() {
    @is_between_laps()
  } else {
    @is_due(:closing)
  }

  spec first = @beats.size
  spec work_before = @end().work_left()
  for index in 0..@routine.size {
    invariant if index > 0 { @beats[@beats.size - 1].cue == :step(index - 1) }
    invariant @end().work_left() <= work_before

    // The code counts the work that's left, where the rule looks at what the lap's beats did.
    invariant (@end().work_left() < work_before)
      == @beats[first..].any(beat => gets_somewhere(beat.outcome))

    if @end().is_done() { return }
    @play(:step(index), @routine[index])
  }
}

// Empties the sink, then the stacks from left to right, and then the hatch.
fn Cycle.clear_up(edit self) {
  proved require @is_due(:closing)
  claim terminates
  claim @end().is_done()
  claim @continues(old self)

  while not @end().is_done() {
    decreases 2 * (@end().pan_count - @end().rack.size) - Int(@end().sink is not none)

    @play(:closing, clearing_move(@end()))
  }
}

fn clearing_move(kitchen: Kitchen) -> Move {
  claim kitchen.is_done() or (kitchen.allows(result) and is_clearing(kitchen, result))

  if kitchen.sink is not none { return :rinse }
  index = kitchen.stacks.find_where(pile => not pile.is_empty()) else return :rinse
  :unstack(Stack.all[index])
}
