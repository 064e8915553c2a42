// Changes in mid-cycle, made as the page makes them: to a Version, and then through `pick_up`.
import ./cycle { wash }
import ./kitchen { Layout, Pan, PanCount }
import ./notes { Note }

const roomy = Layout { stack_count: 2, height: 3 }
const swap: Routine = [:stack(:one), :rinse, :unstack(:one), :rinse]

// Steps count from 0. Undo and Redo can replace a routine whole, as when they take back an offer.
type Change =
  | add(Move)
  | remove(Size)
  | move(from: Size, to: Size)
  | resize(Layout)
  | replace(Layout, Routine)

fn apply(change: Change, version: Version, edit numbering: Numbering) -> Version {
  var setup = copy version.setup
  match change {
    :add(move) => return version.with_step(move, edit numbering)
    :remove(index) => return version.without_step(index)
    :replace(layout, routine) =>
      return Version.fresh(Setup { ..setup, layout, routine }, edit numbering)
    :resize(layout) => setup.layout = layout
    :move(from, to) => {
      step = setup.routine.remove(from)
      setup.routine.insert(to, step)
    }
  }

  version.in_same_slots(setup)
}

fn washing(pan_count: PanCount, routine: Routine, layout: Layout = roomy) -> Version {
  Version.first(Setup { melody: Note.all[..pan_count], layout, routine })
}

fn try_change(before: Version, begun: Size, change: Change) -> Cycle? {
  var bookmark = Bookmark(), numbering = Numbering()
  bookmark.pick_up(before.setup.cycle(), begun, before, apply(change, before, edit numbering))
}

fn changed(before: Version, begun: Size, change: Change) -> Cycle {
  try_change(before, begun, change) else panic("the stacks should hold the pans")
}

// Each beat's step, counted from 1, with "c" for closing time and "x" for one that's outdated.
fn cues(cycle: Cycle) -> Text {
  cycle.beats
    .map(beat => match beat.cue {
      :step(index) => "{index + 1}"
      :closing => "c"
      :outdated(_) => "x"
    })
    .join("")
}

test "a change that leaves the pans where they are goes on in the new routine's own cycle" {
  expect changed(washing(4, swap), each(0..=4), :add(:rest)) == wash(roomy, 4, swap + [Move.rest])

  before = washing(4, [:stack(:one), :rest, :rinse, :unstack(:one), :rinse])
  expect changed(before, 3, :move(1, 0)) == wash(roomy, 4, [Move.rest] + swap)
}

test "a step that's added in a later lap is played at the end of that lap" {
  cycle = changed(washing(6, swap), each(5..=8), :add(:rest))
  expect cues(cycle) == "1234123451234" and cycle.end().rack == [1, 0, 3, 2, 5, 4]
}

test "whichever side of him a step is removed, he goes on with the next that's left" {
  before = washing(4, [:rinse, :stack(:one), :rest, :rinse, :unstack(:one), :rinse])
  without_first = changed(before, 3, :remove(0))
  expect cues(without_first) == "12234512345" and without_first.end().rack == [0, 2, 1, 3]

  without_own = changed(before, 2, :remove(1))
  expect cues(without_own) == "1x23451" and without_own.end().rack == [0, 2, 1, 3]
}

test "a step that's moved past him leaves him at the same step number" {
  cycle = changed(washing(3, [:rinse, :rest, :stack(:one)]), 2, :move(0, 2))
  expect cues(cycle).starts_with("1x3123") and cycle.end().rack == [0, 1, 2]
}

test "a routine that replaces his whole is picked up by its moves, or else at the same number" {
  before = washing(4, [:rinse, :stack(:one), :rest, :rinse, :unstack(:one), :rinse])
  routine = before.setup.routine
  expect cues(changed(before, 3, :replace(roomy, routine[1..]))) == "12234512345"
  expect cues(changed(before, 2, :replace(roomy, routine[..1] + routine[2..]))) == "1x23451"

  // These differ on both sides of him, and then only ahead of him.
  rotated: Routine = [:rest, :stack(:one), :rinse]
  expect cues(changed(washing(3, [:rinse, :rest, :stack(:one)]), 2, :replace(roomy, rotated)))
    .starts_with("1x3123")
  expect cues(changed(washing(6, swap), each(5..=8), :replace(roomy, swap + [Move.rest])))
    == "1234123451234"
}

test "a change ends closing time, and only a whole new lap can bring it on" {
  expect cues(changed(washing(4, []), 2, :replace(roomy, [:rest, :rinse]))) == "cx1212"
  expect cues(changed(washing(3, []), 1, :add(:rest))) == "x1cc"

  late: Routine = [:rest, :rest, :rinse]
  expect cues(changed(washing(3, late), 4, :remove(2))) == "1231212cc"
  expect cues(changed(washing(2, late), 2, :move(2, 0))) == "1231231"
}

test "once the last pan is on its way, a change adds no beat and takes none away" {
  change = each(Change.add(:rest), Change.replace(roomy, [:rinse, :rest, :rest, :rest]))
  expect changed(washing(2, [:rinse]), each(2..=8), change).beats.size == 2
}

test "smaller stacks only stop a cycle while they can't hold what's stacked" {
  before = washing(5, [:stack(:two), :stack(:two), :unstack(:two), :rinse, :unstack(:two), :rinse])
  stops = List.filled_by(7, begun => begun)
  low = Layout { stack_count: 2, height: 1 }
  expect stops.filter(begun => try_change(before, begun, :resize(low)) is none) == [2]
  narrow = Layout { stack_count: 1, height: 3 }
  expect stops.filter(begun => try_change(before, begun, :resize(narrow)) is none) == [1, 2, 3, 4]
}

// The drawn change with its steps brought into range, or none if the page wouldn't offer it.
fn fitted(change: Change, step_count: Size) -> Change? {
  match change {
    :add(_) if step_count == max_steps => none
    :remove(_) | :move(_, _) if step_count == 0 => none
    :remove(index) => :remove(index % step_count)
    :move(from, to) => :move(from % step_count, to % step_count)
    else => change
  }
}

data TimedChange { beats_later: Size, change: Change } where beats_later <= 6

test "through any changes, what has been played stands, and every pan rings once" (
  layout: Layout,
  pan_count: PanCount,
  routine: Routine,
  changes: List<TimedChange>,
) {
  var version = washing(pan_count, routine, layout: layout)
  var numbering = Numbering()
  var bookmark = Bookmark()
  var cycle = version.setup.cycle(), begun = 0, rung_so_far = List<Pan>()
  for timed in changes {
    for beat in begun..begun + timed.beats_later {
      if cycle.beats.get(beat)?.outcome.ringing() is some(pan) { rung_so_far.push(pan) }
      bookmark = Bookmark()
    }

    begun += timed.beats_later
    change = fitted(timed.change, version.setup.routine.size) else continue
    after = apply(change, version, edit numbering)
    next = bookmark.pick_up(cycle, begun, version, after) else continue
    expect next.carry_at(begun - 1) == cycle.carry_at(begun - 1)
    expect next.kitchen_after(begun).rack == rung_so_far
    expect next.end().rack.sorted() == List.filled_by(pan_count, pan => Int(pan))
    expect next.end().layout == after.setup.layout
    (cycle, version) = (next, after)
  }
}
