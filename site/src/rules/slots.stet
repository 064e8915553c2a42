// Keeps the dishwasher's place in a routine that's changing. The steps alone can't say where he is,
// since removing any one of several that are alike leaves the same routine.

// Each step stands in a numbered slot. A slot keeps its number while others come and go, and has it
// again when Undo brings it back. Moving a step shifts the steps and leaves the slots.
pub type Slots {
  // Which routine this one grew from. The slots of different editions have nothing in common.
  edition: Int,
  numbers: List<Size>,
}
  claim every later in 0..@numbers.size {
    every earlier in 0..later { @numbers[earlier] < @numbers[later] }
  }

pub fn Slots.new(edition: Int, step_count: Size) -> Slots {
  Slots { edition, numbers: List.filled_by(step_count, index => index) }
}

// The number should be higher than any before it, even one that has gone, so that the new step is
// ahead of him.
pub fn Slots.with_added(self, number: Size) -> Slots {
  require @numbers.all(other => other < number)

  Slots { ..self, numbers: @numbers + [number] }
}

pub fn Slots.without(self, index: Size) -> Slots {
  Slots { ..self, numbers: @numbers[..index] + @numbers[index + 1..] }
}

// The index of the step that follows a slot, which needn't be here any more.
fn Slots.step_after(self, slot: Int) -> Size {
  @numbers.find_where(number => number > slot) else @numbers.size
}

// The slot that he's in, by each routine that he's had during one beat. The step's index won't do,
// since it can't say on which side of him a step comes back.
pub type Bookmark { slots: Map<Slots, Int> = Map() }

pub fn Bookmark.new() -> Bookmark { Bookmark {} }

// The index of the step that he goes on with, when `next` was to come and the slots change. It's
// the routine's size at the end of a lap, and none for another edition.
pub fn Bookmark.follow(edit self, next: Size, from: Slots, to: Slots) -> Size? {
  require next <= from.numbers.size

  slot = if @slots.get(from) is some(marked) and from.step_after(marked) == next {
    marked
  } else if next > 0 {
    from.numbers[next - 1]
  } else {
    -1
  }

  @slots[from] = slot
  if to.edition != from.edition { return none }
  to.step_after(@slots.get_or_insert(to, slot))
}

// Whichever step is removed, he goes on with the one that was coming next. If that's the one, he
// goes on with the step after it, which now has its index.
pub proof fn removal_keeps_his_place(slots: Slots, next: Size, removed: Size) {
  require next <= slots.numbers.size and removed < slots.numbers.size
  claim after_change(next, slots, slots.without(removed)) == some(next - Int(removed < next))
}

// A change that's taken back within the beat leaves him where he was, wherever it had put him.
pub proof fn undo_keeps_his_place(from: Slots, to: Slots, next: Size, meanwhile: Size) {
  require from.edition == to.edition and from != to
  require next <= from.numbers.size and meanwhile <= to.numbers.size
  claim after_undo(next, from, to, meanwhile) == some(next)
}

spec fn after_change(next: Size, from: Slots, to: Slots) -> Size? {
  var bookmark = Bookmark()
  bookmark.follow(next, from, to)
}

spec fn after_undo(next: Size, from: Slots, to: Slots, meanwhile: Size) -> Size? {
  var bookmark = Bookmark()
  _ = bookmark.follow(next, from, to)
  bookmark.follow(meanwhile, to, from)
}
