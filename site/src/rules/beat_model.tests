// A slow model of what a routine does on each beat, written from README.md. It checks tunes,
// rhythms, paces and the shortest routines. It shares no code with the rules or the searches, so
// that a slip in them can't be in it too.
//
// search/order_model.tests is the other slow model, for which orders can be made at all.
import ./kitchen { Layout, Move }
import ./notes { Note }
import ./rhythm { Length }

// The hatch is kept back to front, so that its next pan is its last.
data Plain { hatch: List<Note>, piles: List<List<Note>>, sink: Note?, rack: List<Note> }

pub const every_move: List<Move> = [
  :stack(:one), :stack(:two), :stack(:three), :unstack(:one), :unstack(:two), :unstack(:three),
  :rinse, :rest,
]

fn Plain.new(melody: [Note], layout: Layout) -> Plain {
  piles = List.filled(layout.stack_count, List<Note>())
  Plain { hatch: melody.reversed(), piles, sink: none, rack: [] }
}

fn Plain.pick_up(edit self) -> Note? {
  if @sink is none { @hatch.pop() } else { @sink.take() }
}

fn Plain.make(edit self, move: Move, height: Int) {
  match move {
    :stack(stack) => if Int(stack) < @piles.size and @piles[Int(stack)].size < height {
      if @pick_up() is some(note) { @piles[Int(stack)].push(note) }
    }
    :unstack(stack) => if Int(stack) < @piles.size and @sink is none {
      @sink = @piles[Int(stack)].pop()
    }
    :rinse => if @pick_up() is some(note) { @rack.push(note) }
    :rest => {}
  }
}

// What the routine rings by itself, or none if it's stopped by closing time.
pub fn plain_tune(melody: [Note], layout: Layout, routine: [Move]) -> List<Note>? {
  var now = Plain(melody, layout)
  while now.rack.size < melody.size {
    before = (now.hatch.size, now.rack.size)
    for move in routine { now.make(move, layout.height) }
    if (now.hatch.size, now.rack.size) == before { return none }
  }

  now.rack
}

// The beats from each note to the next, and then to the next cycle's first. It's none if the
// routine is stopped by closing time, or takes over 120 beats.
pub fn plain_gaps(melody: [Note], layout: Layout, routine: [Move]) -> List<Int>? {
  _ = try plain_tune(melody, layout, routine)
  var now = Plain(melody, layout), rings = List<Int>(), beat = 0
  while rings.size < melody.size {
    if beat == 120 { return none }
    now.make(routine[beat % routine.size], layout.height)
    if now.rack.size > rings.size { rings.push(beat) }
    beat += 1
  }

  rings.push(with_breath(beat) + rings[0])
  List.filled_by(melody.size, i => rings[i + 1] - rings[i])
}

// The breath is at least three beats, and fills out a bar of four.
fn with_breath(beat_count: Int) -> Int {
  var total = beat_count + 3
  while total % 4 != 0 { total += 1 }
  total
}

pub fn are_in_time(gaps: [Int], lengths: [Length], pace: Int) -> Bool {
  counts = gaps.map(gap => gap / pace)
  last = lengths.size - 1
  gaps.all(gap => gap % pace == 0)
    and counts[..last] == lengths[..last].map(length => Int(length))
    and counts[last] >= lengths[last]
}

// The smallest pace at which any moves keep time, and the shortest lead-in at that pace. It tries
// every move on every beat, and follows all the kitchens that there could be.
pub fn plain_pace(melody: [Note], layout: Layout, tune: [Note], lengths: [Length]) -> (Int, Int)? {
  for pace in 2..=124 {
    var waiting = Set.of([Plain(melody, layout)]), failed_with = 0
    gaps = lengths[..tune.size - 1].map(length => length * pace)
    for lead_in in 0..120 - gaps.sum() {
      repeat = with_breath(lead_in + gaps.sum() + 1) - gaps.sum()
      if are_in_time(gaps + [repeat], lengths, pace) {
        // A rest keeps every kitchen, so if there are no more than last time, there never will be.
        if waiting.size == failed_with { break }
        if can_play(waiting, layout, tune, [1] + gaps) { return (pace, lead_in) }
        failed_with = waiting.size
      }

      waiting = after_beat(waiting, layout, [])
    }
  }

  none
}

fn can_play(take kitchens: Set<Plain>, layout: Layout, tune: [Note], gaps_before: [Int]) -> Bool {
  for turn, gap in gaps_before {
    for _ in 1..gap { kitchens = after_beat(kitchens, layout, tune[..turn]) }
    kitchens = after_beat(kitchens, layout, tune[..turn + 1])
  }

  not kitchens.is_empty()
}

// The kitchens with this rack that one more move can lead to.
fn after_beat(kitchens: Set<Plain>, layout: Layout, rack: [Note]) -> Set<Plain> {
  var next = Set<Plain>()
  for kitchen in kitchens {
    for move in every_move {
      var after = copy kitchen
      after.make(move, layout.height)
      if after.rack == rack { next.add(after) }
    }
  }

  next
}

// Tries every routine of up to `max_length` of these moves. It returns each tune that they ring,
// with the fewest steps that ring it.
pub fn fewest_steps(
  melody: [Note],
  layout: Layout,
  moves: [Move],
  max_length: Int,
) -> Map<List<Note>, Int> {
  var fewest = Map<List<Note>, Int>()
  for length in 1..=max_length {
    var routine = List.filled(length, Move.rest)
    for number in 0..moves.size.pow(length) {
      // Each digit of the number is a step.
      var digits = number
      for edit step in routine {
        step = moves[digits % moves.size]
        digits /= moves.size
      }

      if plain_tune(melody, layout, routine) is some(tune) and not fewest.has(tune) {
        fewest[tune] = length
      }
    }
  }

  fewest
}

// Every move but a rest and those for a stack that isn't there, which can't change a tune.
pub fn working_moves(layout: Layout) -> List<Move> {
  every_move.filter(move => match move {
    :stack(stack) | :unstack(stack) => Int(stack) < layout.stack_count
    :rinse => true
    :rest => false
  })
}
