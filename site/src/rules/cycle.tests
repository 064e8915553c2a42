const roomy = Layout { stack_count: 2, height: 3 }

test "a short routine repeats, and swaps each pair" {
  cycle = wash(roomy, 6, [:stack(:one), :rinse, :unstack(:one), :rinse])
  expect cycle.end().rack == [1, 0, 3, 2, 5, 4]
  expect cycle.beats.size == 12 and not cycle.needs_closing()
  expect cycle.beats[5].cue == :step(1) and cycle.beats[5].outcome.ringing() == 3
  expect cycle.kitchen_after(0).next_pan == 0 and cycle.kitchen_after(5).stacks == [[2], []]
}

test "a cycle ends with its last pan, even in the middle of a lap" {
  expect wash(roomy, 2, [:rinse, :rest, :rest]).beats.size == 4
}

test "with no routine, the dishwasher just rinses" {
  cycle = wash(roomy, 3, [])
  expect cycle.end().rack == [0, 1, 2] and cycle.beats.all(beat => beat.cue == :closing)
}

test "closing time clears the sink, the stacks in turn, and then the hatch" {
  cycle = wash(Layout { stack_count: 2, height: 2 }, 7, [:stack(:one), :stack(:two)])
  expect cycle.end().rack == [2, 0, 3, 1, 4, 5, 6]
  expect cycle.beats.count(beat => beat.cue != :closing) == 6

  expect wash(roomy, 3, [:stack(:one), :stack(:one), :unstack(:one)]).end().rack == [2, 1, 0]
}

test "a routine that only passes a pan back and forth still comes to an end" {
  cycle = wash(roomy, 2, [:stack(:one), :unstack(:one), :stack(:two), :unstack(:two)])
  expect cycle.needs_closing() and cycle.end().rack == [0, 1]
}

test "every pan rings once, and the routine's steps are played in turn" (
  layout: Layout,
  pan_count: PanCount,
  routine: List<Move>,
) {
  cycle = wash(layout, pan_count, routine)
  expect cycle.beats.filter_map(beat => beat.outcome.ringing()).sorted()
    == List.filled_by(pan_count, pan => Int(pan))
  for i, beat in cycle.beats {
    if beat.cue is :step(index) {
      expect index == i % routine.size and beat.move == routine[index]
    }
  }
}

test "closing time comes after the first whole lap that gets nowhere, and no sooner" {
  // The second lap only moves a pan from the sink to a stack and back, so it gets nowhere.
  cycle = wash(roomy, 2, [:stack(:one), :stack(:one), :unstack(:one)])
  expect cycle.beats.find_where(beat => beat.cue == :closing) == 6

  // Once the hatch is empty, racking a pan is enough to earn another lap.
  slow = wash(roomy, 4, [:unstack(:one), :rinse, :stack(:one), :stack(:one), :stack(:one)])
  expect slow.beats.size == 17 and not slow.needs_closing()
}
