// A kitchen cut down to a few numbers, for a search that goes through very many. Its sink is empty,
// as it is after every note. One sketch leads to the next by a pan's trip, of one or two moves.
import ../rules/kitchen { Layout, Move, Stack, max_stacks }
import ../rules/notes { Note }
import ./goal { Goal }

// A trip with no stack at its start is from the hatch, and one with none at its end is to the rack.
pub data Trip { from: Stack?, to: Stack? }

pub fn Trip.beats(self) -> Int {
  if @from is none { 1 } else { 2 }
}

pub fn Trip.moves(self) -> List<Move> {
  put_down = if @to is some(stack) { Move.stack(stack) } else { Move.rinse }
  if @from is some(stack) { [:unstack(stack), put_down] } else { [put_down] }
}

// Those that ring a note come first.
pub fn trips_in(layout: Layout) -> List<Trip> {
  var ends: List<Stack?> = [none], trips = List<Trip>()
  for stack in layout.stacks() { ends.push(stack) }
  for to in ends {
    for from in ends {
      if from is none or from != to { trips.push(Trip { from, to }) }
    }
  }

  trips
}

// A pile has a hexadecimal digit for each pan's note, and the last is the pan that's within reach.
type Pile = Int

const base = 16

fn digit_of(note: Note) -> Int { Int(note) + 1 }

pub type Sketch { hatch: Pile, stacks: [Pile; max_stacks], pub readonly notes_rung: Int }

pub fn Sketch.new(melody: [Note]) -> Sketch {
  var hatch = 0
  for note in reverse melody { hatch = hatch * base + digit_of(note) }
  Sketch { hatch, stacks: [0; max_stacks], notes_rung: 0 }
}

// It's none if the trip can't be made, would ring a wrong note or is sure to be wasted.
pub fn Sketch.after(self, trip: Trip, goal: Goal) -> Sketch? {
  source = if trip.from is some(stack) { @stacks[Int(stack)] } else { @hatch }
  if source == 0 { return none }
  if trip.to is some(stack) {
    if @stacks[Int(stack)] >= base.pow(goal.layout.height - 1) { return none }

    // At the hatch, the last pan is in no other's way, and is quickest to rinse.
    if trip.from is none and @hatch < base { return none }
  } else if source % base != digit_of(goal.tune[@notes_rung]) {
    return none
  }

  var next = copy self
  if trip.from is some(stack) { next.stacks[Int(stack)] /= base } else { next.hatch /= base }
  if trip.to is some(stack) {
    next.stacks[Int(stack)] = @stacks[Int(stack)] * base + source % base
  } else {
    next.notes_rung += 1
  }

  next
}

// Two sketches have the same future if they differ only in which stack is which.
pub type Arrangement = (Int, Int, Int, Int)

pub fn Sketch.arrangement(self) -> Arrangement {
  [a, b, c] = @stacks
  (low, high) = (min(a, min(b, c)), max(a, max(b, c)))
  (@hatch, low, a + b + c - low - high, high)
}

// A guess at how many more beats of lead-in it would take to fit each note into the gap before it.
// It supposes that a pan that's in the way has to be moved just once, and then stays within reach.
pub fn Sketch.beats_short(self, tune: [Note], gaps_before: [Int]) -> Int {
  var piles = [@hatch, @stacks[0], @stacks[1], @stacks[2]], moved = [0; base]
  var behind = 0, worst = 0
  for turn in @notes_rung..tune.size {
    wanted = digit_of(tune[turn])
    if moved[wanted] > 0 {
      behind += 2
    } else {
      (source, depth) = nearest(piles, wanted) else return worst
      behind += if source == 0 { depth } else { 2 * depth }
      for _ in 0..depth {
        moved[piles[source] % base] += 1
        piles[source] /= base
      }
    }

    moved[wanted] -= 1
    behind -= gaps_before[turn]
    worst = max(worst, behind)
  }

  worst
}

// Which pile has this digit nearest to hand, and how many pans have to be lifted to get it.
fn nearest(piles: [Pile], digit: Int) -> (Int, Int)? {
  var best: (Int, Int)? = none
  for source, pile in piles {
    var rest = pile, depth = 1
    while rest > 0 and rest % base != digit {
      rest /= base
      depth += 1
    }

    if rest > 0 and not (best is some((_, least)) and least <= depth) { best = (source, depth) }
  }

  best
}
