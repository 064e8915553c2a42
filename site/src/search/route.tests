import ../rules/kitchen { Height, Layout, StackCount }
import ../rules/notes { Melody }
import ../rules/setup { Setup }
import ./order_model { possible_notes, possible_tunes }
import ./samples { every_layout, orders, shuffled, shuffles }

// Searches, checks the answer, and says whether it's a route. A route shows that it's right by
// being played. A dead end has to be the slow model's too.
fn check_search(goal: Goal) -> ignorable Bool {
  match find_route(goal) {
    :found(routine) => {
      expect Setup { melody: goal.melody, layout: goal.layout, routine }.plays(goal.tune)
      true
    }
    :dead_end(notes_rung) => {
      expect notes_rung == possible_notes(goal.melody, goal.layout, goal.tune)
      expect notes_rung < goal.tune.size
      false
    }
  }
}

fn count_reachable(pan_count: Int, layout: Layout) -> Int {
  melody = Note.all[..pan_count]
  orders(melody).count(tune => check_search(Goal { melody, layout, tune }))
}

test "one tall stack makes a Catalan number of tunes, as Knuth showed" {
  tall = Layout { stack_count: 1, height: 5 }
  expect [1, 2, 3, 4, 5, 6].map(pans => count_reachable(pans, tall)) == [1, 2, 5, 14, 42, 132]
}

test "a stack of one pan doubles the tunes with each pan" {
  expect count_reachable(5, Layout { stack_count: 1, height: 1 }) == 16
}

test "a dead end says how far the tune gets" {
  layout = Layout { stack_count: 1, height: 5 }
  goal = Goal { melody: [:c, :d, :e, :f], layout, tune: [:c, :f, :d, :e] }
  expect find_route(goal) == :dead_end(2)
}

test "a route is found for just the tunes that the slow model can make" {
  melody: List<Note> = each([:c, :d, :e, :f, :g], [:c, :e, :c, :g, :e])
  layout = Layout { stack_count: each(1, 2, 3), height: each(1, 2, 3) }
  possible = possible_tunes(melody, layout)
  for tune in orders(melody) {
    expect check_search(Goal { melody, layout, tune }) == possible.has(tune)
  }
}

test "a route for ten pans fits in a routine, and rings its tune" (
  stack_count: StackCount,
  height: Height,
  seed: u8,
) {
  set_time_limit(120s)
  tune = shuffled(Note.all, seed)
  check_search(Goal { melody: Note.all, layout: Layout { stack_count, height }, tune })
}

test "every order of seven pans gets a route, or sticks where the slow model does" {
  set_time_limit(120s)
  melody: List<Note> = each([:c, :d, :e, :f, :g, :a, :b], [:c, :high_c, :c, :e, :high_c, :g, :c])
  layout = every_layout()
  for tune in Set.of(orders(melody)) { check_search(Goal { melody, layout, tune }) }
}

test "shuffles of ten pans get a route, or stick where the slow model does" {
  set_time_limit(120s)
  melody: List<Note> = each(Note.all, [:e, :e, :f, :g, :g, :f, :e, :d, :c, :c])
  layout = every_layout()
  for tune in shuffles(melody, 1, 200) { check_search(Goal { melody, layout, tune }) }
}

// Nine pans have to be stacked first, so the largest layouts are as crowded as they can be.
test "tunes that begin with the tenth pan get a route, or stick where the slow model does" {
  set_time_limit(120s)
  layout = every_layout()
  for rest in shuffles(Note.all[..9], 2, 20) {
    check_search(Goal { melody: Note.all, layout, tune: [Note.high_e] + rest })
  }
}

test "any melody's shuffle gets a route, or sticks where the slow model does" (
  melody: Melody,
  layout: Layout,
  seed: u32,
) {
  set_time_limit(120s)
  check_search(Goal { melody, layout, tune: shuffled(melody, seed) })
}

// Few shuffles get far on one stack, so these are the tunes that can be made, or very nearly.
test "one stack of five makes its 16,016 tunes of ten pans, and one of four sticks where it should" {
  set_time_limit(120s)
  tall = Layout { stack_count: 1, height: 5 }
  possible = possible_tunes(Note.all, tall)
  expect possible.size == 16_016  // As many as the Dyck paths of 20 steps that rise at most 6.
  for tune in possible {
    expect check_search(Goal { melody: Note.all, layout: tall, tune })
    check_search(Goal { melody: Note.all, layout: Layout { ..tall, height: 4 }, tune })
  }
}
