const roomy = Layout { stack_count: 2, height: 3 }

test "a short routine repeats, and swaps each pair" {
  cycle = wash(roomy, 6, [:stack(:one), :rinse, :unstack(:one), :rinse])
  expect cycle.end().rack == [1, 0, 3, 2, 5, 4]
  expect cycle.beats.size == 12 and not cycle.needs_closing()
  expect cycle.beats[5].cue == :step(1) and cycle.beats[5].outcome.ringing() == 3
  expect cycle.kitchen_after(0).next_pan == 0 and cycle.kitchen_after(5).stacks == [[2], []]
}

test "a cycle ends with its last pan, even in the middle of a lap" {
  expect wash(roomy, 2, [:rinse, :rest, :rest]).beats.size == 4
}

test "with no routine, the dishwasher just rinses" {
  cycle = wash(roomy, 3, [])
  expect cycle.end().rack == [0, 1, 2] and cycle.beats.all(beat => beat.cue == :closing)
}

test "closing time clears the sink, the stacks in turn, and then the hatch" {
  cycle = wash(Layout { stack_count: 2, height: 2 }, 7, [:stack(:one), :stack(:two)])
  expect cycle.end().rack == [2, 0, 3, 1, 4, 5, 6]
  expect cycle.beats.count(beat => beat.cue != :closing) == 6

  expect wash(roomy, 3, [:stack(:one), :stack(:one), :unstack(:one)]).end().rack == [2, 1, 0]
}

test "a routine that only passes a pan back and forth still comes to an end" {
  cycle = wash(roomy, 2, [:stack(:one), :unstack(:one), :stack(:two), :unstack(:two)])
  expect cycle.needs_closing() and cycle.end().rack == [0, 1]
}

test "every pan rings once, and the routine's steps are played in turn" (
  layout: Layout,
  pan_count: PanCount,
  routine: List<Move>,
) {
  cycle = wash(layout, pan_count, routine)
  expect cycle.beats.filter_map(beat => beat.outcome.ringing()).sorted()
    == List.filled_by(pan_count, pan => Int(pan))
  for i, beat in cycle.beats {
    if beat.cue is :step(index) {
      expect index == i % routine.size and beat.move == routine[index]
    }
  }
}

test "closing time comes after the first whole lap that gets nowhere, and no sooner" {
  // The second lap only moves a pan from the sink to a stack and back, so it gets nowhere.
  cycle = wash(roomy, 2, [:stack(:one), :stack(:one), :unstack(:one)])
  expect cycle.beats.find_where(beat => beat.cue == :closing) == 6

  // Once the hatch is empty, racking a pan is enough to earn another lap.
  slow = wash(roomy, 4, [:unstack(:one), :rinse, :stack(:one), :stack(:one), :stack(:one)])
  expect slow.beats.size == 17 and not slow.needs_closing()
}

const swap: List<Move> = [:stack(:one), :rinse, :unstack(:one), :rinse]

fn replaced(cycle: Cycle, begun: Size, layout: Layout, routine: [Move]) -> Cycle? {
  next_step = matching_step(routine, cycle.routine, cycle.next_step(begun))
  cycle.carry_on(begun, layout, routine, next_step)
}

fn changed(cycle: Cycle, begun: Size, layout: Layout, routine: [Move]) -> Cycle {
  replaced(cycle, begun, layout, routine) else panic("the stacks should hold the pans")
}

// Each beat's step, counted from 1, with "c" for closing time and "x" for one that's outdated.
fn cues(cycle: Cycle) -> Text {
  cycle.beats
    .map(beat => match beat.cue {
      :step(index) => "{index + 1}"
      :closing => "c"
      :outdated(_) => "x"
    })
    .join("")
}

test "a change that leaves the pans where they are goes on in the new routine's own cycle" {
  ahead = swap + [Move.rest]
  expect changed(wash(roomy, 4, swap), each(0..=4), roomy, ahead) == wash(roomy, 4, ahead)

  behind: List<Move> = [:rest, :stack(:one), :rinse, :unstack(:one), :rinse]
  before = wash(roomy, 4, [:stack(:one), :rest, :rinse, :unstack(:one), :rinse])
  expect changed(before, 3, roomy, behind) == wash(roomy, 4, behind)
}

test "a step that's added in a later lap is played at the end of that lap" {
  cycle = changed(wash(roomy, 6, swap), each(5..=8), roomy, swap + [Move.rest])
  expect cues(cycle) == "1234123451234" and cycle.end().rack == [1, 0, 3, 2, 5, 4]
}

test "whichever side of him a step is removed, he goes on with the next that's left" {
  before = wash(roomy, 4, [:rinse, :stack(:one), :rest, :rinse, :unstack(:one), :rinse])
  without_first = changed(before, 3, roomy, before.routine[1..])
  expect cues(without_first) == "12234512345" and without_first.end().rack == [0, 2, 1, 3]

  without_own = changed(before, 2, roomy, before.routine[..1] + before.routine[2..])
  expect cues(without_own) == "1x23451" and without_own.end().rack == [0, 2, 1, 3]
}

test "a step that's moved past him leaves him at the same step number" {
  cycle =
    changed(wash(roomy, 3, [:rinse, :rest, :stack(:one)]), 2, roomy, [:rest, :stack(:one), :rinse])
  expect cues(cycle).starts_with("1x3123") and cycle.end().rack == [0, 1, 2]
}

test "a change ends closing time, and only a whole new lap can bring it on" {
  expect cues(changed(wash(roomy, 4, []), 2, roomy, [:rest, :rinse])) == "cx1212"
  expect cues(changed(wash(roomy, 3, []), 1, roomy, [:rest])) == "x1cc"

  late: List<Move> = [:rest, :rest, :rinse]
  expect cues(changed(wash(roomy, 3, late), 4, roomy, [:rest, :rest])) == "1231212cc"
  expect cues(changed(wash(roomy, 2, late), 2, roomy, [:rinse, :rest, :rest])) == "1231231"
}

test "once the last pan is on its way, a change adds no beat and takes none away" {
  before = wash(roomy, 2, [:rinse])
  expect changed(before, each(2..=8), roomy, [:rinse, :rest, :rest, :rest]).beats.size == 2
}

test "smaller stacks only stop a cycle while they can't hold what's stacked" {
  before =
    wash(roomy, 5, [:stack(:two), :stack(:two), :unstack(:two), :rinse, :unstack(:two), :rinse])
  stops = List.filled_by(7, begun => begun)
  low = Layout { stack_count: 2, height: 1 }
  expect stops.filter(begun => replaced(before, begun, low, before.routine) is none) == [2]
  narrow = Layout { stack_count: 1, height: 3 }
  expect stops.filter(begun => replaced(before, begun, narrow, before.routine) is none)
    == [1, 2, 3, 4]
}

data Change { beats_later: Size, layout: Layout, routine: List<Move> } where beats_later <= 6

test "through any changes, what has been played stands, and every pan rings once" (
  layout: Layout,
  pan_count: PanCount,
  routine: List<Move>,
  changes: List<Change>,
) {
  var cycle = wash(layout, pan_count, routine), begun = 0, rung_so_far = List<Pan>()
  for change in changes {
    for beat in begun..begun + change.beats_later {
      if cycle.beats.get(beat)?.outcome.ringing() is some(pan) { rung_so_far.push(pan) }
    }

    begun += change.beats_later
    next = replaced(cycle, begun, change.layout, change.routine) else continue
    expect next.carry_at(begun - 1) == cycle.carry_at(begun - 1)
    expect next.kitchen_after(begun).rack == rung_so_far
    expect next.end().rack.sorted() == List.filled_by(pan_count, pan => Int(pan))
    expect next.end().layout == change.layout
    cycle = next
  }
}
