// Chooses the step that the dishwasher picks up at, after a change in mid-cycle.
//
// The moves alone can't say where he is, since removing any one of several that are alike leaves
// the same routine. So each step stands in a numbered slot, and he goes on with the slot after his
// own. Only a routine that replaces his whole is picked up by its moves.
import ./cycle { Cycle }
import ./kitchen { Move }
import ./setup { Routine, Setup, max_steps }

// A slot keeps its number while others come and go, and has it again when Undo brings it back.
// Moving a step shifts the steps and leaves the slots.
type Slots {
  // Which routine this one grew from. The slots of different editions have nothing in common.
  edition: Int,
  numbers: List<Size>,
}
  claim every later in 0..@numbers.size {
    every earlier in 0..later { @numbers[earlier] < @numbers[later] }
  }

// Gives out numbers that are never used twice. So it's kept apart from what Undo takes back.
pub type Numbering {
  latest_edition: Int = 0,
  // An edition's first steps are numbered from 0, and there are at most `max_steps` of them. So an
  // added step's number is higher than any before it, even one that has gone, and is ahead of him.
  next_slot: Size = max_steps,
}

pub fn Numbering.new() -> Numbering { Numbering {} }

// A setup as the history keeps it, with a slot for each step.
pub type Version { pub readonly setup: Setup, slots: Slots }
  claim @slots.numbers.size == @setup.routine.size

// What the page opens with.
pub fn Version.first(setup: Setup) -> Version { Version.in_edition(setup, 0) }

// A fresh piece of work, which owes nothing to any version before it.
pub fn Version.fresh(setup: Setup, edit numbering: Numbering) -> Version {
  numbering.latest_edition += 1
  Version.in_edition(setup, numbering.latest_edition)
}

fn Version.in_edition(setup: Setup, edition: Int) -> Version {
  numbers: List<Size> = List.filled_by(setup.routine.size, index => index)
  Version { setup, slots: Slots { edition, numbers } }
}

// For a change of notes or stacks, or of the order of the steps.
pub fn Version.in_same_slots(self, setup: Setup) -> Version {
  require setup.routine.size == @setup.routine.size

  Version { setup, slots: @slots }
}

pub fn Version.with_step(self, move: Move, edit numbering: Numbering) -> Version {
  require @setup.routine.size < max_steps
  require @slots.numbers.all(number => number < numbering.next_slot)

  slots = Slots { ..@slots, numbers: @slots.numbers + [numbering.next_slot] }
  numbering.next_slot += 1
  Version { setup: Setup { ..@setup, routine: @setup.routine + [move] }, slots }
}

pub fn Version.without_step(self, index: Size) -> Version {
  (routine, numbers) = (@setup.routine, @slots.numbers)
  Version {
    setup: Setup { ..@setup, routine: routine[..index] + routine[index + 1..] },
    slots: Slots { ..@slots, numbers: numbers[..index] + numbers[index + 1..] },
  }
}

// Where he is in a lap. The slot needn't be there any more.
type Spot = before_first_step | in_slot(Size)

fn Slots.spot_before(self, step: Size) -> Spot {
  if step == 0 { :before_first_step } else { :in_slot(@numbers[step - 1]) }
}

fn Slots.step_after(self, spot: Spot) -> Size {
  :in_slot(own) = spot else return 0
  @numbers.find_where(number => number > own) else @numbers.size
}

// His spot in each row of slots that he's had during one beat. The step's index won't do, since it
// can't say on which side of him a step comes back. Each beat and each jump needs a new Bookmark.
pub type Bookmark { spots: Map<Slots, Spot> = Map() }

pub fn Bookmark.new() -> Bookmark { Bookmark {} }

// The cycle to go on in, when the version that it's washing gives way to another once `begun` beats
// have begun. It's none if the new stacks can't hold the pans. The step that's chosen here only
// counts if he can't join the new version's own cycle, which comes first.
pub fn Bookmark.pick_up(
  edit self,
  cycle: Cycle,
  begun: Size,
  from: Version,
  to: Version,
) -> Cycle? {
  step = @follow(cycle.next_step(begun), from, to)
  cycle.carry_on(begun, to.setup.layout, to.setup.routine, step)
}

// The index of the step that he goes on with, when `next` was to come. It's the routine's size at
// the end of a lap.
fn Bookmark.follow(edit self, next: Size, from: Version, to: Version) -> Size {
  require next <= from.setup.routine.size

  // His earlier spot stands, unless joining another cycle has since moved him on.
  spot = if @spots.get(from.slots) is some(marked) and from.slots.step_after(marked) == next {
    marked
  } else {
    from.slots.spot_before(next)
  }

  @spots[from.slots] = spot
  if to.slots.edition != from.slots.edition {
    return step_by_moves(next, from.setup.routine, to.setup.routine)
  }

  to.slots.step_after(@spots.get_or_insert(to.slots, spot))
}

// If the routine only differs behind him, he goes on with the same moves. Otherwise he keeps the
// step's number.
fn step_by_moves(next: Size, from: Routine, to: Routine) -> Size {
  (behind, ahead) = (from[..next], from[next..])
  if not to.starts_with(behind) and to.ends_with(ahead) {
    to.size - ahead.size
  } else {
    min(next, to.size)
  }
}

// Whichever step is removed, he goes on with the one that was coming next. If that's the one, he
// goes on with the step after it, which now has its index.
pub proof fn removal_keeps_his_place(version: Version, next: Size, removed: Size) {
  require next <= version.setup.routine.size and removed < version.setup.routine.size
  claim after_change(next, version, version.without_step(removed)) == next - Int(removed < next)
}

// A change that's taken back within the beat leaves him where he was, wherever it had put him.
pub proof fn undo_keeps_his_place(from: Version, to: Version, next: Size, meanwhile: Size) {
  require from.slots.edition == to.slots.edition and from.slots != to.slots
  require next <= from.setup.routine.size and meanwhile <= to.setup.routine.size
  claim after_undo(next, from, to, meanwhile) == next
}

spec fn after_change(next: Size, from: Version, to: Version) -> Size {
  var bookmark = Bookmark()
  bookmark.follow(next, from, to)
}

spec fn after_undo(next: Size, from: Version, to: Version, meanwhile: Size) -> Size {
  var bookmark = Bookmark()
  _ = bookmark.follow(next, from, to)
  bookmark.follow(meanwhile, to, from)
}
