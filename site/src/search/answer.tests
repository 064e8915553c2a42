import random
import ../rules/notes { Note }
import ../rules/plain { fewest_steps, working_moves }

const one_stack = Layout { stack_count: 1, height: 5 }

fn offer_for(melody: List<Note>, layout: Layout, tune: List<Note>) -> Offer {
  :offered(offer) = answer(Goal { melody, layout, tune }) else panic("nothing was offered")
  offer
}

test "the melody itself takes one step" {
  expect offer_for(Note.all, one_stack, Note.all).setup.routine == [:rinse]
  expect offer_for([:g], one_stack, [:g]).setup.routine == [:rinse]
}

test "a tune with a pattern gets a short loop" {
  offer = offer_for([:c, :d, :e, :f, :g, :a], one_stack, [:d, :c, :f, :e, :a, :g])
  expect offer.setup.routine == [:stack(:one), :rinse, :unstack(:one), :rinse]
}

test "a route that repeats itself is offered as a loop, even a long one" {
  offer = offer_for(Note.all, one_stack, Note.all[..5].reversed() + Note.all[5..].reversed())
  expect offer.setup.routine.size == 13 and offer.setup.cycle().beats.size == 26
}

test "a long routine isn't trimmed at the cost of a lap of misses" {
  tune: List<Note> = [:high_e, :high_c, :b, :g, :a, :e, :high_d, :d, :c, :f]
  offer = offer_for(Note.all, Layout { stack_count: 3, height: 3 }, tune)
  expect offer.setup.cycle().beats.all(beat => beat.outcome is :carried(_))
}

test "an impossible tune is offered on the smallest stacks that can make it" {
  goal = Goal {
    melody: [:c, :d, :e],
    layout: Layout { stack_count: 1, height: 1 },
    tune: [:e, :c, :d],
  }

  :impossible(0, some(offer)) = answer(goal) else panic("it isn't impossible from the first note")
  expect offer.setup.layout == Layout { stack_count: 2, height: 1 }
  expect offer.setup.tune() == [:e, :c, :d]
}

test "no stacks can make a note that isn't in the melody" {
  expect answer(Goal { melody: [:c, :d], layout: one_stack, tune: [:d, :e] })
    == :impossible(1, none)
}

test "any order of ten pans gets a routine, on these stacks or on larger ones" {
  set_time_limit(120s)
  layout = Layout { stack_count: each(1, 2, 3), height: each(2, 5) }
  var tune = copy Note.all, rng = random.new(each(1, 2, 3))
  rng.shuffle(edit tune)
  offer = match answer(Goal { melody: Note.all, layout, tune }) {
    :offered(offer) => offer
    :impossible(_, roomier) => roomier else panic("three stacks of five can make any order")
  }

  expect offer.setup.tune() == tune and not offer.setup.cycle().needs_closing()
}

test "an impossible tune says where it sticks, and is offered no more room than it needs" {
  set_time_limit(120s)
  layout = Layout { stack_count: each(1, 2), height: each(1, 2, 3) }
  var tune = copy Note.all, rng = random.new(each(0..4))
  rng.shuffle(edit tune)
  goal = Goal { melody: Note.all, layout, tune }
  :dead_end(stuck) = find_route(goal) else return
  :impossible(notes_rung, some(offer)) = answer(goal) else panic("no larger stacks were offered")
  expect notes_rung == stuck

  offered = offer.setup.layout
  for stack_count in layout.stack_count..=3 {
    for height in layout.height..=5 {
      if stack_count * height >= offered.stack_count * offered.height { continue }
      expect find_route(Goal { ..goal, layout: Layout { stack_count, height } }) is :dead_end(_)
    }
  }
}

type ShortRoutine = List<Move> where it.size <= 6

test "the offer is never longer than a short loop that's known to work" (
  layout: Layout,
  begun: ShortRoutine,
) {
  known = Setup { melody: [:c, :d, :e, :c, :g, :a], layout, routine: begun + [:rinse] }
  if known.cycle().needs_closing() { return }
  expect offer_for(known.melody, layout, known.tune()).setup.routine.size <= known.routine.size
}

// These lengths are README.md's promise, so they're written out, and not taken from the search.
test "the offer is the shortest loop, if there's one of up to 11, 8 or 7 steps" {
  set_time_limit(120s)
  (stack_count, promised) = each((1, 11), (2, 8), (3, 7))
  layout = Layout { stack_count, height: each(1, 2, 3, 4, 5) }
  melody: List<Note> = each(Note.all, [:e, :e, :f, :g, :g, :f, :e, :d, :c])
  fewest = fewest_steps(melody, layout, working_moves(layout), promised)
  expect fewest.any((_, steps) => steps == promised)

  // There are hundreds of tunes, so this asks for a few of each length, spread over them all.
  for steps in 1..=promised {
    tunes = fewest.keys().filter(tune => fewest[tune] == steps)
    for i in 0..tunes.size by tunes.size / 3 + 1 {
      expect offer_for(melody, layout, tunes[i]).setup.routine.size == steps
    }
  }
}
