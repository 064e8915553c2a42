import random
import ../rules/kitchen { Height, Layout, StackCount }
import ../rules/notes { Melody }
import ../rules/setup { Setup }

fn orders(notes: [Note]) -> List<List<Note>> {
  if notes.is_empty() { return [[]] }
  var all = List<List<Note>>()
  for i, first in notes {
    for rest in orders(notes[..i] + notes[i + 1..]) { all.push([first] + rest) }
  }

  all
}

fn is_reachable(goal: Goal) -> Bool {
  :found(routine) = find_route(goal) else return false
  expect Setup { melody: goal.melody, layout: goal.layout, routine }.plays(goal.tune)
  true
}

fn count_reachable(pan_count: Int, layout: Layout) -> Int {
  melody = Note.all[..pan_count]
  orders(melody).count(tune => is_reachable(Goal { melody, layout, tune }))
}

test "one tall stack makes a Catalan number of tunes, as Knuth showed" {
  tall = Layout { stack_count: 1, height: 5 }
  expect [1, 2, 3, 4, 5, 6].map(pans => count_reachable(pans, tall)) == [1, 2, 5, 14, 42, 132]
}

test "a stack of one pan doubles the tunes with each pan" {
  expect count_reachable(5, Layout { stack_count: 1, height: 1 }) == 16
}

test "a dead end says how far the tune gets" {
  layout = Layout { stack_count: 1, height: 5 }
  goal = Goal { melody: [:c, :d, :e, :f], layout, tune: [:c, :f, :d, :e] }
  expect find_route(goal) == :dead_end(2)
}

// The slow model, which has its own rules for moving notes and takes no shortcuts.
data Plain { hatch: List<Note>, piles: List<List<Note>>, rack: List<Note> }

fn plain_successors(now: Plain, height: Int) -> List<Plain> {
  var lifted = List<(Note, Plain)>()
  if now.hatch.first() is some(note) { lifted.push((note, Plain { ..now, hatch: now.hatch[1..] })) }
  for i in 0..now.piles.size {
    var rest = copy now
    if rest.piles[i].pop() is some(note) { lifted.push((note, rest)) }
  }

  var next = List<Plain>()
  for (note, rest) in lifted {
    next.push(Plain { ..rest, rack: rest.rack + [note] })
    for i, pile in rest.piles {
      var stacked = copy rest
      stacked.piles[i].push(note)
      if pile.size < height { next.push(stacked) }
    }
  }

  next
}

fn plain_tunes(melody: [Note], layout: Layout) -> Set<List<Note>> {
  piles = List.filled(layout.stack_count, List<Note>())
  var pending: List<Plain> = [Plain { hatch: melody, piles, rack: [] }]
  var seen = Set<Plain>(), tunes = Set<List<Note>>()
  while pending.pop() is some(now) {
    if not seen.add(now) { continue }
    if now.rack.size == melody.size { tunes.add(now.rack) }
    pending.append(plain_successors(now, layout.height))
  }

  tunes
}

test "a route is found for just the tunes that the slow model can make" {
  melody: List<Note> = each([:c, :d, :e, :f, :g], [:c, :e, :c, :g, :e])
  layout = Layout { stack_count: each(1, 2, 3), height: each(1, 2, 3) }
  possible = plain_tunes(melody, layout)
  for tune in orders(melody) {
    expect is_reachable(Goal { melody, layout, tune }) == possible.has(tune)
  }
}

test "a route for ten pans fits in a routine, and rings its tune" (
  stack_count: StackCount,
  height: Height,
  seed: u8,
) {
  var tune = copy Note.all, rng = random.new(seed)
  rng.shuffle(edit tune)
  _ = is_reachable(Goal { melody: Note.all, layout: Layout { stack_count, height }, tune })
}

// How many of the tune's first notes the slow model can ring.
fn plain_reach(goal: Goal) -> Int {
  piles = List.filled(goal.layout.stack_count, List<Note>())
  var pending: List<Plain> = [Plain { hatch: goal.melody, piles, rack: [] }]
  var seen = Set<Plain>(), reach = 0
  while pending.pop() is some(now) {
    if now.rack != goal.tune[..now.rack.size] or not seen.add(now) { continue }
    reach = max(reach, now.rack.size)
    pending.append(plain_successors(now, goal.layout.height))
  }

  reach
}

// A route shows that it's right by being played. A dead end has to be the slow model's too.
fn check_search(goal: Goal) {
  match find_route(goal) {
    :found(routine) =>
      expect Setup { melody: goal.melody, layout: goal.layout, routine }.plays(goal.tune)
    :dead_end(notes_rung) => expect notes_rung == plain_reach(goal) and notes_rung < goal.tune.size
  }
}

fn every_layout() -> Layout {
  Layout { stack_count: each(1, 2, 3), height: each(1, 2, 3, 4, 5) }
}

test "every order of seven pans gets a route, or sticks where the slow model does" {
  set_time_limit(120s)
  melody: List<Note> = each([:c, :d, :e, :f, :g, :a, :b], [:c, :high_c, :c, :e, :high_c, :g, :c])
  layout = every_layout()
  for tune in Set.of(orders(melody)) { check_search(Goal { melody, layout, tune }) }
}

test "shuffles of ten pans get a route, or stick where the slow model does" {
  set_time_limit(120s)
  melody: List<Note> = each(Note.all, [:e, :e, :f, :g, :g, :f, :e, :d, :c, :c])
  layout = every_layout()
  var tune = copy melody, rng = random.new(1)
  for _ in 0..200 {
    rng.shuffle(edit tune)
    check_search(Goal { melody, layout, tune })
  }
}

// Nine pans have to be stacked first, so the largest layouts are as crowded as they can be.
test "tunes that begin with the tenth pan get a route, or stick where the slow model does" {
  set_time_limit(120s)
  layout = every_layout()
  var rest: List<Note> = Note.all[..9], rng = random.new(2)
  for _ in 0..20 {
    rng.shuffle(edit rest)
    check_search(Goal { melody: Note.all, layout, tune: [Note.high_e] + rest })
  }
}

test "any melody's shuffle gets a route, or sticks where the slow model does" (
  melody: Melody,
  layout: Layout,
  seed: u32,
) {
  set_time_limit(120s)
  var tune: List<Note> = copy melody, rng = random.new(seed)
  rng.shuffle(edit tune)
  check_search(Goal { melody, layout, tune })
}

// Few shuffles get far on one stack, so these are the tunes that can be made, or very nearly.
test "one stack of five makes its 16,016 tunes of ten pans, and one of four sticks where it should" {
  set_time_limit(120s)
  tall = Layout { stack_count: 1, height: 5 }
  possible = plain_tunes(Note.all, tall)
  expect possible.size == 16_016  // As many as the Dyck paths of 20 steps that rise at most 6.
  for tune in possible {
    expect is_reachable(Goal { melody: Note.all, layout: tall, tune })
    check_search(Goal { melody: Note.all, layout: Layout { ..tall, height: 4 }, tune })
  }
}
