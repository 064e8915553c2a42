// A cycle is one whole wash, from the first pan at the hatch to the last one on the rack. This
// file has the plain wash, and then the record that it leaves, with that record's rules. Changes in
// mid-cycle are in carry_on.stet.
import ./kitchen {
  Carry, Kitchen, Layout, Move, Outcome, Pan, PanCount, Stack, all_racked, has_same_pans,
  is_outcome_of, is_step,
}

part carry_on

// Repeats the routine until every pan is racked. If a whole lap gets no pan out of the hatch or
// onto the rack, it's closing time, and the dishwasher clears up what's left.
pub fn wash(layout: Layout, pan_count: PanCount, routine: [Move]) -> Cycle {
  claim terminates
  claim result.end().layout == layout and result.end().pan_count == pan_count
  claim result.routine == routine and result.resumed_at == 0
  claim result.kitchen_after(0) == Kitchen(layout, pan_count)

  // Whatever the routine, each pan rings exactly once, and nothing else does.
  claim every pan: Pan {
    rung(result.beats).count_of(pan) == Int(0 <= pan < pan_count)
  }

  var cycle = Cycle { start: Kitchen(layout, pan_count), routine, beats: [] }
  cycle.play_out()
  proof all_racked(cycle.end())
  cycle
}

fn Cycle.play_out(edit self) {
  proved require @is_between_laps()
  claim terminates
  claim @end().is_done()
  claim @continues(old self)

  loop {
    // Another lap only begins when one is due.
    invariant @is_between_laps()
    decreases @end().work_left()

    work_before = @end().work_left()
    @play_lap(0)
    if @end().work_left() >= work_before { break }
  }

  @clear_up()
}

// Plays the steps from this one to the end of the routine, or until the last pan is racked.
fn Cycle.play_lap(edit self, first_step: Size) {
  proved require if first_step == 0 { @is_between_laps() } else { @picks_up_at(first_step) }
  claim @continues(old self)
  claim if first_step > 0 or @end().work_left() < old @end().work_left() {
    @is_between_laps()
  } else {
    @is_due(:closing)
  }

  spec first = @beats.size
  spec work_before = @end().work_left()
  for index in first_step..@routine.size {
    invariant if index > first_step { @beats[@beats.size - 1].cue == :step(index - 1) }
    invariant @end().work_left() <= work_before

    // The code counts the work that's left, where the rule looks at what the lap's beats did.
    invariant (@end().work_left() < work_before)
      == @beats[first..].any(beat => gets_somewhere(beat.outcome))

    if @end().is_done() { return }
    @play(:step(index), @routine[index])
  }
}

// Empties the sink, then the stacks from left to right, and then the hatch.
fn Cycle.clear_up(edit self) {
  proved require @is_due(:closing)
  claim terminates
  claim @end().is_done()
  claim @continues(old self)

  while not @end().is_done() {
    decreases 2 * (@end().pan_count - @end().rack.size) - Int(@end().sink is not none)

    @play(:closing, clearing_move(@end()))
  }
}

fn clearing_move(kitchen: Kitchen) -> Move {
  claim kitchen.is_done() or (kitchen.allows(result) and is_clearing(kitchen, result))

  if kitchen.sink is not none { return :rinse }
  index = kitchen.stacks.find_where(pile => not pile.is_empty()) else return :rinse
  :unstack(Stack.all[index])
}

fn Cycle.play(edit self, cue: Cue, move: Move) {
  proved require not @end().is_done() and @is_due(cue) and is_move_for(cue, move, @routine, @end())

  var after = copy @end()
  outcome = after.make(move)
  @beats.push(Beat { cue, move, outcome, after })
}

// What called for a move: a step of the routine, or the clearing up at closing time. A change can
// leave the cue of the beat that's under way outdated, and then that says which step comes next.
pub type Cue = step(index: Int) | closing | outdated(next_step: Int)

pub data Beat { cue: Cue, move: Move, outcome: Outcome, after: Kitchen }

pub type Cycle {
  start: Kitchen,
  pub readonly routine: List<Move>,
  pub readonly beats: List<Beat>,
  // The beats before this one had begun when the stacks or the routine changed. They kept the rules
  // below by the stacks and the routine of their own time. It's 0 for a cycle from `wash`.
  pub readonly resumed_at: Size = 0,
}
  claim @start.next_pan == 0 and @resumed_at <= @beats.size
  // From one beat to the next at most one pan moves, and nothing was on top of it.
  claim every i in @resumed_at..@beats.size {
    is_step(if i == 0 { @start } else { @beats[i - 1].after }, @beats[i].outcome, @beats[i].after)
  }
  // What happens on a beat is what its move calls for.
  claim every i in @resumed_at..@beats.size {
    is_outcome_of(
      if i == 0 { @start } else { @beats[i - 1].after },
      @beats[i].move,
      @beats[i].outcome,
    )
  }
  // Each beat has the cue that's due, and the move that goes with that cue.
  claim every i in @resumed_at..@beats.size {
    @beats[i].cue == cue_due(@routine.size, @beats[..i], @resumed_at)
  }
  claim every i in @resumed_at..@beats.size {
    is_move_for(
      @beats[i].cue,
      @beats[i].move,
      @routine,
      if i == 0 { @start } else { @beats[i - 1].after },
    )
  }
  // No beat comes after the one that racks the last pan.
  claim every i in 1..@beats.size { not @beats[i - 1].after.is_done() }
  // The pans ring in the order that they hang in.
  claim rung(@beats) == latest(@start, @beats).rack
  claim every i in 0..=@beats.size { rung(@beats[..i]) == latest(@start, @beats[..i]).rack }

pub spec fn rung(beats: [Beat]) -> [Pan] { beats.filter_map(beat => beat.outcome.ringing()) }

// The steps come in turn. After the last comes the first again, unless that whole lap got no pan
// out of the hatch or onto the rack. Then it's closing time, for the rest of the cycle. A lap that
// began before a change isn't a whole one.
spec fn cue_due(step_count: Int, played: [Beat], resumed_at: Int) -> Cue {
  if step_count == 0 { return :closing }
  last = played.last() else return :step(0)
  match last.cue {
    :step(index) => if index + 1 < step_count { return :step(index + 1) }
    :outdated(next_step) => if next_step < step_count { return :step(next_step) }
    :closing => return :closing
  }

  if played.size - step_count < resumed_at { return :step(0) }
  lap = played[max(played.size - step_count, 0)..]
  if lap.any(beat => gets_somewhere(beat.outcome)) { :step(0) } else { :closing }
}

spec fn gets_somewhere(outcome: Outcome) -> Bool {
  outcome is :carried(carry) and (carry.from == :hatch or carry.to is :rack(_))
}

spec fn is_move_for(cue: Cue, move: Move, routine: [Move], before: Kitchen) -> Bool {
  match cue {
    :step(index) => routine.get(index) == some(move)
    :closing => is_clearing(before, move)
    :outdated(_) => false
  }
}

// Closing time clears the sink, then the stacks from left to right, and then the hatch.
spec fn is_clearing(before: Kitchen, move: Move) -> Bool {
  match move {
    :rinse => before.sink is not none or every pile in before.stacks { pile.is_empty() }
    :unstack(stack) => before.allows(move)
      and every i in 0..Int(stack) { before.stacks[i].is_empty() }
    :stack(_) | :rest => false
  }
}

fn latest(start: Kitchen, beats: [Beat]) -> read Kitchen {
  if beats.is_empty() { start } else { beats[beats.size - 1].after }
}

// The kitchen once this many beats have been played.
pub fn Cycle.kitchen_after(self, beat_count: Size) -> read Kitchen {
  latest(@start, @beats[..min(beat_count, @beats.size)])
}

pub fn Cycle.end(self) -> read Kitchen { latest(@start, @beats) }

// What's carried on this beat. It's none for a rest, a miss or a beat outside the cycle.
pub fn Cycle.carry_at(self, beat: Int) -> Carry? {
  if (try @beats.get(beat)).outcome is :carried(carry) { carry } else { none }
}

// Whether the routine left pans for the dishwasher to clear up.
pub fn Cycle.needs_closing(self) -> Bool { @beats.any(beat => beat.cue == :closing) }

// Said another way, an unchanged cycle is nothing but its routine, over and over, until closing
// time.
pub proof fn goes_round(cycle: Cycle, beat: Int) {
  require cycle.resumed_at == 0
  require 0 <= beat < cycle.beats.size and cycle.beats[beat].cue != :closing
  claim cycle.routine.size > 0 and cycle.beats[beat].cue == :step(beat % cycle.routine.size)
  claim cycle.beats[beat].move == cycle.routine[beat % cycle.routine.size]

  if beat > 0 { goes_round(cycle, beat - 1) }
}

// Whether this is the earlier cycle, with nothing new but more beats, and none if that was over.
spec fn Cycle.continues(self, earlier: Cycle) -> Bool {
  (@start, @routine, @resumed_at) == (earlier.start, earlier.routine, earlier.resumed_at)
    and @end().layout == earlier.end().layout
    and @end().pan_count == earlier.end().pan_count
    and @beats.starts_with(earlier.beats)
    and (if earlier.end().is_done() { @beats.size == earlier.beats.size })
}

spec fn Cycle.is_due(self, cue: Cue) -> Bool {
  @end().is_done() or cue_due(@routine.size, @beats, @resumed_at) == cue
}

spec fn Cycle.is_between_laps(self) -> Bool { @routine.is_empty() or @is_due(:step(0)) }
