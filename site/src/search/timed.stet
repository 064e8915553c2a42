// Finds a route that keeps time, at the smallest pace that any routine can. A routine has room for
// every beat of the longest cycle that keeps time, and a rest does all that a miss does. So any
// routine that keeps time can be written out as one lap, with rests for the beats to spare.
//
// An *opening* is how the pans stand once the first note has rung. The search plays on from every
// opening, and only stops early at the least pace. So if it finds nothing, no routine keeps time.
import ../rules/kitchen { Move, max_pans }
import ../rules/rhythm { Length, Pace, Rhythm, least_pace, max_beats }
import ../rules/setup { max_steps }
import ../timing { loop_length }
import ./goal { Goal }
import ./sketch { Arrangement, Sketch, Trip, trips_in }

claim max_beats <= max_steps

pub data TimedRoute { pace: Pace, moves: List<Move> }

pub fn find_timed_route(goal: Goal, lengths: [Length]) -> TimedRoute? {
  // These are the paces that would beat the best so far, from the smallest up.
  var attempts = List<Attempt>(), best: TimedRoute? = none
  for pace in least_pace..=max_beats {
    attempt = Attempt(copy goal, Rhythm { lengths: copy lengths, pace })
    if not attempt.opening_sizes.is_empty() { attempts.push(attempt) }
  }

  var openings = Openings(goal, lengths)
  while not attempts.is_empty() and openings.next() is some(opening) {
    for i in reverse 0..attempts.size {
      size = attempts[i].opening_sizes.first_where(beats => beats >= opening.beats) else continue

      // If the clatter doesn't fit between the notes at this pace, it won't at a smaller one.
      rest = attempts[i].play_on(opening.sketch) else break
      moves = rests(size - opening.beats) + moves_along(opening.trail) + rest
      best = TimedRoute { pace: attempts[i].rhythm.pace, moves }
      attempts.truncate(i)
    }
  }

  best
}

fn rests(count: Int) -> List<Move> { List.filled(count, Move.rest) }

// The trips so far, with the latest first, so that leads can share their beginnings.
type Trail { latest: Trip, earlier: Frozen<Trail>? }

fn moves_along(trail: Frozen<Trail>?) -> List<Move> {
  if trail is some(trips) { moves_along(trips.earlier) + trips.latest.moves() } else { [] }
}

type Lead { sketch: Sketch, trail: Frozen<Trail>? = none, beats: Int = 0, estimate: Int = 0 }

fn is_better(a: Lead, b: Lead) -> Bool { (a.estimate, b.beats) < (b.estimate, a.beats) }

// Gives every opening, the quickest or most promising first. One comes up again if a quicker way to
// it is found.
type Openings {
  goal: Goal,
  trips: List<Trip>,
  least_gaps: List<Int>,
  leads: Heap<Lead>,
  fewest_beats: Map<Arrangement, Int> = Map(),
}

fn Openings.new(goal: Goal, lengths: [Length]) -> Openings {
  Openings {
    goal,
    trips: trips_in(goal.layout),
    least_gaps: [0] + lengths.map(length => length * least_pace),
    leads: Heap.of([Lead { sketch: Sketch(goal.melody) }], is_better),
  }
}

fn Openings.next(edit self) -> Lead? {
  while @leads.pop(is_better) is some(lead) {
    if lead.sketch.notes_rung > 0 { return lead }

    for trip in @trips {
      sketch = lead.sketch.after(trip, @goal) else continue
      beats = lead.beats + trip.beats()
      edit fewest = @fewest_beats.get_or_insert(sketch.arrangement(), max_beats + 1)
      if fewest <= beats { continue }
      fewest = beats

      trail = Frozen.of(Trail { latest: trip, earlier: lead.trail })
      estimate = beats + @guess_beats_short(sketch)
      @leads.push(Lead { sketch, trail, beats, estimate }, is_better)
    }
  }

  none
}

// This only decides what's tried first. Stacks with room to spare have over a million arrangements,
// but can sort the pans for the least pace, so the search makes straight for that. Smaller ones may
// need any pace, and taking their openings strictly in order gives the shortest lead-in for it.
fn Openings.guess_beats_short(self, sketch: Sketch) -> Int {
  has_room = @goal.layout.stack_count * @goal.layout.height > max_pans
  if has_room { sketch.beats_short(@goal.tune, @least_gaps) } else { 0 }
}

// The search at one pace, which is over as soon as it succeeds.
type Attempt {
  goal: Goal,
  trips: List<Trip>,
  rhythm: Rhythm,
  // The beats that an opening may take, with its note, for the cycle to fit and to repeat in time.
  opening_sizes: List<Int>,
  // The most beats that each arrangement has been tried with, to get to its next note.
  tried: Map<Arrangement, Int> = Map(),
}

fn Attempt.new(take goal: Goal, take rhythm: Rhythm) -> Attempt {
  span = rhythm.lengths[..rhythm.lengths.size - 1].sum(length => length * rhythm.pace)
  var opening_sizes = List<Int>()
  for size in 1..=max_beats - span {
    if rhythm.can_repeat_after(loop_length(size + span) - span) { opening_sizes.push(size) }
  }

  Attempt { trips: trips_in(goal.layout), goal, rhythm, opening_sizes }
}

// The moves that ring the rest of the tune in time, when a note has just rung.
fn Attempt.play_on(edit self, sketch: Sketch) -> List<Move>? {
  if sketch.notes_rung == @goal.tune.size { return [] }
  @fill_gap(sketch, @rhythm.lengths[sketch.notes_rung - 1] * @rhythm.pace)
}

// The same, when the next note is due on the last of this many beats.
fn Attempt.fill_gap(edit self, sketch: Sketch, beats: Int) -> List<Move>? {
  edit most = @tried.get_or_insert(sketch.arrangement(), 0)
  if beats <= most { return none }
  most = beats

  for i in 0..@trips.size {
    trip = @trips[i]
    spare = beats - trip.beats()
    if spare < 0 { continue }
    next = sketch.after(trip, @goal) else continue
    if trip.to is none {
      if @play_on(next) is some(rest) { return rests(spare) + trip.moves() + rest }
    } else if spare > 0 and @fill_gap(next, spare) is some(rest) {
      return trip.moves() + rest
    }
  }

  none
}
