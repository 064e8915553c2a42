import ../rules/notes { spell }

fn tunes(melody: Melody, layout: Layout) -> List<Text> {
  variations_of(melody, layout).map(offer => spell(offer.tune))
}

test "one stack makes every order of three pans but one" {
  expect tunes([:c, :d, :e], Layout { stack_count: 1, height: 2 }).sorted()
    == ["C E D", "D C E", "D E C", "E D C"]
}

test "pans that are all alike have no variations" {
  expect tunes([:g, :g, :g], Layout { stack_count: 3, height: 5 }) == []
}

test "the variations all differ, and the shortest routines come first" {
  found = variations_of(Note.all, Layout { stack_count: each(1, 2, 3), height: 4 })
  expect found.size == 24 and Set.of(found.map(offer => offer.tune)).size == 24
  lengths = found.map(offer => offer.setup.routine.size)
  expect lengths == lengths.sorted()
}
