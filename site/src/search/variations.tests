import ../rules/beat_model { fewest_steps, working_moves }
import ../rules/notes { spell }

fn tunes(melody: Melody, layout: Layout) -> List<Text> {
  variations_of(melody, layout).map(offer => spell(offer.tune))
}

test "one stack makes every order of three pans but one" {
  expect tunes([:c, :d, :e], Layout { stack_count: 1, height: 2 }).sorted()
    == ["C E D", "D C E", "D E C", "E D C"]
}

test "pans that are all alike have no variations" {
  expect tunes([:g, :g, :g], Layout { stack_count: 3, height: 5 }) == []
}

test "the variations all differ, and the shortest routines come first" {
  found = variations_of(Note.all, Layout { stack_count: each(1, 2, 3), height: 4 })
  expect found.size == 24 and Set.of(found.map(offer => offer.tune)).size == 24
  lengths = found.map(offer => offer.setup.routine.size)
  expect lengths == lengths.sorted()
}

test "each variation has its shortest routine, and none that's left out has a shorter one" {
  set_time_limit(120s)
  layout = Layout { stack_count: each(1, 2, 3), height: each(1, 5) }
  melody: List<Note> = each(Note.all, [:c, :c, :g, :g, :a, :a, :g])
  found = variations_of(melody, layout)
  longest = found.map(offer => offer.setup.routine.size).max() else panic("there are no variations")
  fewest = fewest_steps(melody, layout, working_moves(layout), longest)
  for offer in found { expect fewest.get(offer.tune) == offer.setup.routine.size }
  for tune, steps in fewest {
    expect tune == melody or steps == longest or found.any(offer => offer.tune == tune)
  }
}

// With no variations, the page says that the pans only ring one way.
test "even one pan that's unlike the rest makes a variation" {
  set_time_limit(120s)
  var melody = List.filled(each(2, 9, 10), Note.c)
  melody[each(0, melody.size - 1)] = :g
  expect not variations_of(melody, Layout { stack_count: each(1, 2, 3), height: each(1, 5) })
    .is_empty()
}
