// Finds short routines that ring a tune by going round several times, which is what makes a groove.
import ../rules/kitchen { Kitchen, Layout, Move, Stack, StackCount }
import ./goal { Goal, useful_moves }

// More stacks mean more routines of each length. These keep a search to about a second.
pub table longest_loop(stack_count: StackCount) -> Int {
  1    => 11
  2    => 8
  else => 7
}

// Returns the shortest routine of up to `max_length` steps that rings the tune, if there is one.
pub fn find_loop(goal: Goal, max_length: Int) -> List<Move>? {
  for length in 1..=max_length {
    if complete(goal, [], goal.start(), length) is some(routine) { return routine }
  }

  none
}

// Tries each way to go on from `begun`, which has led to `kitchen` without a wrong note.
fn complete(goal: Goal, begun: [Move], kitchen: Kitchen, length: Int) -> List<Move>? {
  if begun.size == length {
    return if finishes(goal, begun, kitchen) { begun } else { none }
  }

  for move in next_moves(goal.layout, begun) {
    var after = copy kitchen
    outcome = after.make(move)
    if goal.is_spoiled_by(outcome, after) { continue }
    if complete(goal, begun + [move], after, length) is some(routine) { return routine }
  }

  none
}

// Plays the laps after the first. This is quicker than a whole wash, since it stops at a wrong
// note.
fn finishes(goal: Goal, routine: [Move], take kitchen: Kitchen) -> Bool {
  var work_before = goal.start().work_left()
  while not kitchen.is_done() {
    if kitchen.work_left() == work_before { return false }
    work_before = kitchen.work_left()
    for move in routine {
      outcome = kitchen.make(move)
      if goal.is_spoiled_by(outcome, kitchen) { return false }
    }
  }

  true
}

// The moves worth trying next. The stacks are alike, so it's enough to bring them in from the left.
pub fn next_moves(layout: Layout, begun: [Move]) -> List<Move> {
  last_used = begun.filter_map(move => move.stack_used()).map(stack => Int(stack)).max() else -1
  useful_moves(layout).filter(move => Int(move.stack_used() else Stack.one) <= last_used + 1)
}
