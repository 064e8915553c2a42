const swap: List<Move> = [:stack(:one), :rinse, :unstack(:one), :rinse]

fn replaced(cycle: Cycle, begun: Size, layout: Layout, routine: [Move]) -> Cycle? {
  next_step = matching_step(routine, cycle.routine, cycle.next_step(begun))
  cycle.carry_on(begun, layout, routine, next_step)
}

fn changed(cycle: Cycle, begun: Size, layout: Layout, routine: [Move]) -> Cycle {
  replaced(cycle, begun, layout, routine) else panic("the stacks should hold the pans")
}

// Each beat's step, counted from 1, with "c" for closing time and "x" for one that's outdated.
fn cues(cycle: Cycle) -> Text {
  cycle.beats
    .map(beat => match beat.cue {
      :step(index) => "{index + 1}"
      :closing => "c"
      :outdated(_) => "x"
    })
    .join("")
}

test "a change that leaves the pans where they are goes on in the new routine's own cycle" {
  ahead = swap + [Move.rest]
  expect changed(wash(roomy, 4, swap), each(0..=4), roomy, ahead) == wash(roomy, 4, ahead)

  behind: List<Move> = [:rest, :stack(:one), :rinse, :unstack(:one), :rinse]
  before = wash(roomy, 4, [:stack(:one), :rest, :rinse, :unstack(:one), :rinse])
  expect changed(before, 3, roomy, behind) == wash(roomy, 4, behind)
}

test "a step that's added in a later lap is played at the end of that lap" {
  cycle = changed(wash(roomy, 6, swap), each(5..=8), roomy, swap + [Move.rest])
  expect cues(cycle) == "1234123451234" and cycle.end().rack == [1, 0, 3, 2, 5, 4]
}

test "whichever side of him a step is removed, he goes on with the next that's left" {
  before = wash(roomy, 4, [:rinse, :stack(:one), :rest, :rinse, :unstack(:one), :rinse])
  without_first = changed(before, 3, roomy, before.routine[1..])
  expect cues(without_first) == "12234512345" and without_first.end().rack == [0, 2, 1, 3]

  without_own = changed(before, 2, roomy, before.routine[..1] + before.routine[2..])
  expect cues(without_own) == "1x23451" and without_own.end().rack == [0, 2, 1, 3]
}

test "a step that's moved past him leaves him at the same step number" {
  cycle =
    changed(wash(roomy, 3, [:rinse, :rest, :stack(:one)]), 2, roomy, [:rest, :stack(:one), :rinse])
  expect cues(cycle).starts_with("1x3123") and cycle.end().rack == [0, 1, 2]
}

test "a change ends closing time, and only a whole new lap can bring it on" {
  expect cues(changed(wash(roomy, 4, []), 2, roomy, [:rest, :rinse])) == "cx1212"
  expect cues(changed(wash(roomy, 3, []), 1, roomy, [:rest])) == "x1cc"

  late: List<Move> = [:rest, :rest, :rinse]
  expect cues(changed(wash(roomy, 3, late), 4, roomy, [:rest, :rest])) == "1231212cc"
  expect cues(changed(wash(roomy, 2, late), 2, roomy, [:rinse, :rest, :rest])) == "1231231"
}

test "once the last pan is on its way, a change adds no beat and takes none away" {
  before = wash(roomy, 2, [:rinse])
  expect changed(before, each(2..=8), roomy, [:rinse, :rest, :rest, :rest]).beats.size == 2
}

test "smaller stacks only stop a cycle while they can't hold what's stacked" {
  before =
    wash(roomy, 5, [:stack(:two), :stack(:two), :unstack(:two), :rinse, :unstack(:two), :rinse])
  stops = List.filled_by(7, begun => begun)
  low = Layout { stack_count: 2, height: 1 }
  expect stops.filter(begun => replaced(before, begun, low, before.routine) is none) == [2]
  narrow = Layout { stack_count: 1, height: 3 }
  expect stops.filter(begun => replaced(before, begun, narrow, before.routine) is none)
    == [1, 2, 3, 4]
}

data Change { beats_later: Size, layout: Layout, routine: List<Move> } where beats_later <= 6

test "through any changes, what has been played stands, and every pan rings once" (
  layout: Layout,
  pan_count: PanCount,
  routine: List<Move>,
  changes: List<Change>,
) {
  var cycle = wash(layout, pan_count, routine), begun = 0, rung_so_far = List<Pan>()
  for change in changes {
    for beat in begun..begun + change.beats_later {
      if cycle.beats.get(beat)?.outcome.ringing() is some(pan) { rung_so_far.push(pan) }
    }

    begun += change.beats_later
    next = replaced(cycle, begun, change.layout, change.routine) else continue
    expect next.carry_at(begun - 1) == cycle.carry_at(begun - 1)
    expect next.kitchen_after(begun).rack == rung_so_far
    expect next.end().rack.sorted() == List.filled_by(pan_count, pan => Int(pan))
    expect next.end().layout == change.layout
    cycle = next
  }
}
