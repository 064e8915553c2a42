import ../rules/beat_model { are_in_time, fewest_steps, plain_gaps, plain_pace, working_moves }
import ../rules/notes { Note }
import ../rules/rhythm { Length }
import ./samples { every_layout, shuffled }

const one_stack = Layout { stack_count: 1, height: 5 }

fn offer_for(melody: List<Note>, layout: Layout, tune: List<Note>) -> Offer {
  :offered(offer) = answer(Goal { melody, layout, tune }) else panic("nothing was offered")
  offer
}

test "the melody itself takes one step" {
  expect offer_for(Note.all, one_stack, Note.all).setup.routine == [:rinse]
  expect offer_for([:g], one_stack, [:g]).setup.routine == [:rinse]
}

test "a tune with a pattern gets a short loop" {
  offer = offer_for([:c, :d, :e, :f, :g, :a], one_stack, [:d, :c, :f, :e, :a, :g])
  expect offer.setup.routine == [:stack(:one), :rinse, :unstack(:one), :rinse]
}

test "a route that repeats itself is offered as a loop, even a long one" {
  offer = offer_for(Note.all, one_stack, Note.all[..5].reversed() + Note.all[5..].reversed())
  expect offer.setup.routine.size == 13 and offer.setup.cycle().beats.size == 26
}

test "a long routine isn't trimmed at the cost of a lap of misses" {
  tune: List<Note> = [:high_e, :high_c, :b, :g, :a, :e, :high_d, :d, :c, :f]
  offer = offer_for(Note.all, Layout { stack_count: 3, height: 3 }, tune)
  expect offer.setup.cycle().beats.all(beat => beat.outcome is :carried(_))
}

test "an impossible tune is offered on the smallest stacks that can make it" {
  goal = Goal {
    melody: [:c, :d, :e],
    layout: Layout { stack_count: 1, height: 1 },
    tune: [:e, :c, :d],
  }

  :impossible(0, some(offer)) = answer(goal) else panic("it isn't impossible from the first note")
  expect offer.setup.layout == Layout { stack_count: 2, height: 1 }
  expect offer.setup.tune() == [:e, :c, :d]
}

test "no stacks can make a note that isn't in the melody" {
  expect answer(Goal { melody: [:c, :d], layout: one_stack, tune: [:d, :e] })
    == :impossible(1, none)
}

test "any order of ten pans gets a routine, on these stacks or on larger ones" {
  set_time_limit(120s)
  layout = Layout { stack_count: each(1, 2, 3), height: each(2, 5) }
  tune = shuffled(Note.all, each(1, 2, 3))
  offer = match answer(Goal { melody: Note.all, layout, tune }) {
    :offered(offer) => offer
    :impossible(_, roomier) => roomier else panic("three stacks of five can make any order")
    :out_of_time(_) => panic("no rhythm was asked for")
  }

  expect offer.setup.tune() == tune and not offer.setup.cycle().needs_closing()
}

test "an impossible tune says where it sticks, and is offered no more room than it needs" {
  set_time_limit(120s)
  layout = Layout { stack_count: each(1, 2), height: each(1, 2, 3) }
  goal = Goal { melody: Note.all, layout, tune: shuffled(Note.all, each(0..4)) }
  :dead_end(stuck) = find_route(goal) else return
  :impossible(notes_rung, some(offer)) = answer(goal) else panic("no larger stacks were offered")
  expect notes_rung == stuck

  offered = offer.setup.layout
  for stack_count in layout.stack_count..=3 {
    for height in layout.height..=5 {
      if stack_count * height >= offered.stack_count * offered.height { continue }
      expect find_route(Goal { ..goal, layout: Layout { stack_count, height } }) is :dead_end(_)
    }
  }
}

type ShortRoutine = List<Move> where it.size <= 6

test "the offer is never longer than a short loop that's known to work" (
  layout: Layout,
  begun: ShortRoutine,
) {
  known = Setup { melody: [:c, :d, :e, :c, :g, :a], layout, routine: begun + [:rinse] }
  if known.cycle().needs_closing() { return }
  expect offer_for(known.melody, layout, known.tune()).setup.routine.size <= known.routine.size
}

// These lengths are README.md's promise, so they're written out, and not taken from the search.
test "the offer is the shortest loop, if there's one of up to 11, 8 or 7 steps" {
  set_time_limit(120s)
  layout = every_layout()
  promised = [11, 8, 7][layout.stack_count - 1]
  melody: List<Note> = each(Note.all, [:e, :e, :f, :g, :g, :f, :e, :d, :c])
  fewest = fewest_steps(melody, layout, working_moves(layout), promised)
  expect fewest.any((_, steps) => steps == promised)

  // There are hundreds of tunes, so this asks for a few of each length, spread over them all.
  for steps in 1..=promised {
    tunes = fewest.keys().filter(tune => fewest[tune] == steps)
    for i in 0..tunes.size by tunes.size / 3 + 1 {
      expect offer_for(melody, layout, tunes[i]).setup.routine.size == steps
    }
  }
}

fn one_of(height: Int) -> Layout { Layout { stack_count: 1, height } }

fn two_of(height: Int) -> Layout { Layout { stack_count: 2, height } }

fn timed_offer(goal: Goal, lengths: List<Length>) -> Offer {
  :offered(offer) = answer(Goal { ..goal, lengths }) else panic("nothing was offered")
  offer
}

// The last gap is the one to the next cycle's first note.
fn gaps_in(offer: Offer) -> List<Int> {
  plain_gaps(offer.setup.melody, offer.setup.layout, offer.setup.routine)
    else panic("it's too long")
}

test "Twinkle keeps time at pace 3 on one stack, and at pace 2 on two" {
  goal = Goal {
    melody: [:g, :c, :c, :a, :a, :g, :g],
    layout: one_of(2),
    tune: [:c, :c, :g, :g, :a, :a, :g],
  }

  expect gaps_in(offer_for(goal.melody, goal.layout, goal.tune))[..6] == [2, 2, 3, 2, 2, 5]

  offer = timed_offer(goal, [1, 1, 1, 1, 1, 1, 2])
  expect offer.rhythm?.pace == 3 and gaps_in(offer) == [3, 3, 3, 3, 3, 3, 6]
  expect timed_offer(Goal { ..goal, layout: two_of(2) }, [1, 1, 1, 1, 1, 1, 2]).rhythm?.pace == 2
}

test "the usual offer stands if it keeps time, and not if it cuts the last note short" {
  goal = Goal { melody: [:c, :d, :e, :g], layout: one_of(1), tune: [:d, :c, :g, :e] }
  even = timed_offer(goal, [1, 1, 1, 1])
  expect even.rhythm?.pace == 2
  expect even.setup.routine == [:stack(:one), :rinse, :unstack(:one), :rinse]

  held = timed_offer(goal, [1, 1, 1, 4])
  expect held.rhythm?.pace == 2 and gaps_in(held) == [2, 2, 2, 10]
}

test "a long note makes room for the clatter, and so allows a smaller pace" {
  goal = Goal { melody: [:c, :d, :e, :f], layout: one_of(2), tune: [:c, :f, :e, :d] }
  expect timed_offer(goal, [1, 1, 1, 1]).rhythm?.pace == 3
  offer = timed_offer(goal, [2, 1, 1, 1])
  expect offer.rhythm?.pace == 2 and gaps_in(offer)[..3] == [4, 2, 2]
}

test "an order that can't be made says where it sticks, and is offered stacks that keep time" {
  goal = Goal { melody: [:c, :d, :e], layout: one_of(2), tune: [:e, :c, :d], lengths: [3, 1, 2] }
  :impossible(1, some(offer)) = answer(goal) else panic("it isn't stuck by the second note")
  expect offer.setup.layout == two_of(2)
  expect offer.rhythm?.pace == 2 and gaps_in(offer)[..2] == [6, 2]
}

test "a rhythm that no cycle has room for is the trouble, and is offered stacks that keep time" {
  tune: List<Note> = [:c, :a, :g, :f, :e, :d, :b, :high_c, :high_d, :high_e]
  goal = Goal { melody: Note.all, layout: one_of(4), tune }
  expect timed_offer(goal, [1, 1, 1, 1, 1, 1, 1, 1, 1, 1]).rhythm?.pace == 5
  :out_of_time(some(offer)) = answer(Goal { ..goal, lengths: [1, 4, 4, 4, 4, 4, 4, 4, 4, 4] })
    else panic("the rhythm isn't the trouble")
  expect offer.setup.layout == two_of(4) and offer.rhythm?.pace == 2
}

test "larger stacks that make the order but can't keep time are passed over" {
  tune: List<Note> = [:c, :a, :g, :f, :e, :d, :b, :high_c, :high_d, :high_e]
  goal = Goal { melody: Note.all, layout: one_of(3), tune }
  :impossible(1, some(untimed)) = answer(goal) else panic("it isn't stuck by the second note")
  :impossible(1, some(timed)) = answer(Goal { ..goal, lengths: [1, 4, 4, 4, 4, 4, 4, 4, 4, 4] })
    else panic("it isn't stuck by the second note")
  expect untimed.setup.layout == one_of(4) and timed.setup.layout == two_of(3)
}

test "one pan keeps time, however long its note" {
  length = each(1..=4)
  offer = timed_offer(Goal { melody: [:g], layout: one_of(1), tune: [:g] }, [length])
  expect offer.rhythm?.pace == 2 and gaps_in(offer) == [if length <= 2 { 4 } else { 8 }]
}

test "the usual offer is kept whenever it keeps time at the slow model's pace" {
  set_time_limit(120s)
  melody = Note.all[..each(4, 5)]
  layout = each(one_of(2), one_of(4), two_of(2))
  lengths = List.filled(melody.size, Length(1))
  var kept = 0
  for tune, _ in fewest_steps(melody, layout, working_moves(layout), 8) {
    usual = offer_for(melody, layout, tune)
    offer = timed_offer(Goal { melody, layout, tune }, lengths)
    (pace, _) = plain_pace(melody, layout, tune, lengths) else panic("it can't keep time")
    is_in_time = are_in_time(gaps_in(usual), lengths, pace)
    expect offer.rhythm?.pace == pace and (offer.setup == usual.setup) == is_in_time
    kept += Int(is_in_time)
  }

  expect kept > 0
}
