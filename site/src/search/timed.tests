import random
import ../rules/beat_model { are_in_time, plain_gaps, plain_pace, plain_tune, working_moves }
import ../rules/kitchen { Layout }
import ../rules/notes { Note }
import ./samples { every_layout, shuffled }

// Plays the route in the slow model, and returns its pace and its lead-in.
fn checked_route(goal: Goal, lengths: [Length]) -> (Int, Int)? {
  route = try find_timed_route(goal, lengths)
  gaps = plain_gaps(goal.melody, goal.layout, route.moves) else panic("it doesn't finish in time")
  expect plain_tune(goal.melody, goal.layout, route.moves) == goal.tune
  expect are_in_time(gaps, lengths, route.pace)
  (route.pace, route.moves.find(:rinse) else panic("nothing rings"))
}

fn compare_with_model(goal: Goal, lengths: [Length]) {
  found = checked_route(goal, lengths)
  expected = plain_pace(goal.melody, goal.layout, goal.tune, lengths)
  expect found?.0 == expected?.0

  // On the largest stacks, the search's guess can be misled by pans that have the same note.
  leeway = if goal.layout.stack_count == 3 and goal.layout.height >= 4 { 4 } else { 0 }
  if found is some((_, lead_in)) and expected is some((_, shortest)) {
    expect lead_in <= shortest + leeway
  }
}

// Short notes call for a large pace, and long ones leave no room for it, so these mix them.
fn some_lengths(count: Int, seed: Int) -> List<Length> {
  mixes: List<List<Length>> = [[1], [1, 1, 2], [1, 2, 3, 4], [1, 4, 4, 4]]
  mix = mixes[seed % mixes.size]
  var rng = random.new(seed + 1), lengths = List<Length>()
  for _ in 0..count { lengths.push(mix[rng.below(mix.size)]) }
  lengths
}

type ShortMelody = List<Note> where 1 <= it.size <= 5

test "any short request has the slow model's pace, and a short lead-in" (
  melody: ShortMelody,
  layout: Layout,
  seed: u16,
) {
  set_time_limit(120s)
  compare_with_model(
    Goal { melody, layout, tune: shuffled(melody, seed) },
    some_lengths(melody.size, seed),
  )
}

test "shuffles of six pans have the slow model's pace on every size of stacks" {
  set_time_limit(120s)
  melody: List<Note> = each([:c, :d, :e, :f, :g, :a], [:c, :e, :c, :g, :e, :high_e])
  layout = every_layout()
  for seed in 0..12 {
    compare_with_model(Goal { melody, layout, tune: shuffled(melody, seed) }, some_lengths(6, seed))
  }
}

// Few shuffles can be made on small stacks, so this is what some moves at random make of the
// melody.
fn washed_at_random(melody: [Note], layout: Layout, seed: Int) -> Goal {
  moves = working_moves(layout) + layout.stacks().map(stack => Move.stack(stack))
  var rng = random.new(seed), routine = List<Move>()
  for _ in 0..400 { routine.push(moves[rng.below(moves.size)]) }
  Goal { melody, layout, tune: plain_tune(melody, layout, routine) else panic("it got nowhere") }
}

test "tunes of ten pans on small stacks keep time just when they do in the slow model" {
  set_time_limit(120s)
  melody: List<Note> = each(Note.all, [:e, :e, :f, :g, :g, :f, :e, :d, :c, :c])
  (stack_count, height) = each((1, 2), (1, 3), (1, 4), (1, 5), (2, 1), (2, 2), (3, 1))
  for seed in 0..60 {
    goal = washed_at_random(melody, Layout { stack_count, height }, seed)
    compare_with_model(goal, some_lengths(10, seed))
  }
}

test "crowded stacks have the slow model's pace, though pans have to go from stack to stack" {
  set_time_limit(120s)
  (stack_count, height) = each((2, 3), (3, 2))
  (melody, layout, seed) = (Note.all[..7], Layout { stack_count, height }, each(0..8))
  compare_with_model(Goal { melody, layout, tune: shuffled(melody, seed) }, some_lengths(7, seed))
}

test "a rhythm is found up to the last beat that a cycle has room for" {
  // It takes five beats to get from C to A. At that pace, these lengths run either side of the
  // limit.
  tune: List<Note> = [:c, :a, :g, :f, :e, :d, :b, :high_c, :high_d, :high_e]
  goal = Goal { melody: Note.all, layout: Layout { stack_count: 1, height: 4 }, tune }
  compare_with_model(goal, [1, 4, 4, 4, 2, 1, 1, each(1..=4), each(1..=4), each(1..=4)])
}

test "three stacks of four or five keep any time at the least pace, with a short lead-in" {
  set_time_limit(120s)
  melody: List<Note> = each(Note.all, [:e, :e, :f, :g, :g, :f, :e, :d, :c, :high_e])
  layout = Layout { stack_count: 3, height: each(4, 5) }
  for seed in 0..200 {
    // Nine pans have to be stacked first.
    tune = [melody[9]] + shuffled(melody[..9], seed)
    expect checked_route(Goal { melody, layout, tune }, some_lengths(10, seed)) is some((2, 9..=23))
  }
}
