// A cycle is one whole wash, from the first pan at the hatch to the last one on the rack.
import ./kitchen {
  Carry, Kitchen, Layout, Move, Outcome, Pan, PanCount, Stack, all_racked, is_outcome_of, is_step,
}

// What called for a move: a step of the routine, or the clearing up at closing time.
pub type Cue = step(index: Int) | closing

pub data Beat { cue: Cue, move: Move, outcome: Outcome, after: Kitchen }

pub type Cycle { start: Kitchen, pub readonly beats: List<Beat> }
  claim @start.next_pan == 0
  // From one beat to the next at most one pan moves, and nothing was on top of it.
  claim every i, beat in @beats {
    is_step(if i == 0 { @start } else { @beats[i - 1].after }, beat.outcome, beat.after)
  }
  // What happens on a beat is what its move calls for.
  claim every i, beat in @beats {
    is_outcome_of(if i == 0 { @start } else { @beats[i - 1].after }, beat.move, beat.outcome)
  }
  // The pans ring in the order that they hang in.
  claim rung(@beats) == latest(@start, @beats).rack

pub spec fn rung(beats: [Beat]) -> [Pan] { beats.filter_map(beat => beat.outcome.ringing()) }

fn latest(start: Kitchen, beats: [Beat]) -> read Kitchen {
  if beats.is_empty() { start } else { beats[beats.size - 1].after }
}

// The kitchen once this many beats have been played.
pub fn Cycle.kitchen_after(self, beat_count: Size) -> read Kitchen {
  latest(@start, @beats[..min(beat_count, @beats.size)])
}

pub fn Cycle.end(self) -> read Kitchen { latest(@start, @beats) }

// What's carried on this beat. It's none for a rest, a miss or a beat outside the cycle.
pub fn Cycle.carry_at(self, beat: Int) -> Carry? {
  if (try @beats.get(beat)).outcome is :carried(carry) { carry } else { none }
}

// Whether the routine left pans for the dishwasher to clear up.
pub fn Cycle.needs_closing(self) -> Bool { @beats.any(beat => beat.cue == :closing) }

// Repeats the routine until every pan is racked. If a whole lap gets no pan out of the hatch or
// onto the rack, it's closing time, and the dishwasher clears up what's left.
pub fn wash(layout: Layout, pan_count: PanCount, routine: [Move]) -> Cycle {
  claim terminates
  claim result.end().layout == layout and result.end().pan_count == pan_count

  // Whatever the routine, each pan rings exactly once, and nothing else does.
  claim every pan: Pan {
    rung(result.beats).count_of(pan) == Int(0 <= pan < pan_count)
  }

  var cycle = Cycle { start: Kitchen(layout, pan_count), beats: [] }
  loop {
    decreases cycle.end().work_left()

    work_before = cycle.end().work_left()
    cycle.play_lap(routine)
    if cycle.end().work_left() >= work_before { break }
  }

  cycle.clear_up()
  proof all_racked(cycle.end())
  cycle
}

fn Cycle.play(edit self, cue: Cue, move: Move) {
  var after = copy @end()
  outcome = after.make(move)
  @beats.push(Beat { cue, move, outcome, after })
}

fn Cycle.play_lap(edit self, routine: [Move]) {
  claim @end().layout == old @end().layout and @end().pan_count == old @end().pan_count

  for index, move in routine {
    if @end().is_done() { return }
    @play(:step(index), move)
  }
}

// Empties the sink, then the stacks from left to right, and then the hatch.
fn Cycle.clear_up(edit self) {
  claim terminates
  claim @end().is_done()
  claim @end().layout == old @end().layout and @end().pan_count == old @end().pan_count

  while not @end().is_done() {
    decreases 2 * (@end().pan_count - @end().rack.size) - Int(@end().sink is not none)

    @play(:closing, clearing_move(@end()))
  }
}

fn clearing_move(kitchen: Kitchen) -> Move {
  claim kitchen.is_done() or kitchen.allows(result)

  if kitchen.sink is not none { return :rinse }
  index = kitchen.stacks.find_where(pile => not pile.is_empty()) else return :rinse
  :unstack(Stack.all[index])
}
