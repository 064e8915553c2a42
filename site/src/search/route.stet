// Finds a route, which is a routine that rings a whole tune in one lap. The search goes through
// every arrangement of the pans that it can reach, the most promising first. So if it finds no
// route, there's no routine of any kind.
import ../rules/kitchen { Kitchen, Move, Pan }
import ../rules/notes { Note }
import ./goal { Goal, useful_moves }

// A dead end says how many of the tune's first notes can be rung.
pub type Route = found(List<Move>) | dead_end(notes_rung: Int)

type Lead { kitchen: Kitchen, moves: List<Move>, estimate: Int }

fn is_better(a: Lead, b: Lead) -> Bool { (a.estimate, b.moves.size) < (b.estimate, a.moves.size) }

pub fn find_route(goal: Goal) -> Route {
  choices = useful_moves(goal.layout)
  var leads = Heap.of([Lead { kitchen: goal.start(), moves: [], estimate: 0 }], is_better)
  var seen = Set<Text>(), notes_rung = 0
  while leads.pop(is_better) is some(lead) {
    if lead.kitchen.is_done() { return :found(lead.moves) }
    notes_rung = max(notes_rung, lead.kitchen.rack.size)

    for move in choices {
      var kitchen = copy lead.kitchen
      outcome = kitchen.make(move)
      if outcome is not :carried(_) or goal.is_spoiled_by(outcome, kitchen) { continue }
      if not seen.add(arrangement(goal, kitchen)) { continue }

      estimate = lead.moves.size + 1 + moves_left(goal, kitchen)
      leads.push(Lead { kitchen, moves: lead.moves + [move], estimate }, is_better)
    }
  }

  :dead_end(notes_rung)
}

// Two kitchens have the same future if they differ only in which stack is which, or in which of two
// pans with the same note is where. This names what's left when that's ignored.
fn arrangement(goal: Goal, kitchen: Kitchen) -> Text {
  piles = kitchen.stacks.map(pile => pile.map(pan => goal.melody[pan].code).join("")).sorted()
  sink = if kitchen.sink is some(pan) { goal.melody[pan].code } else { "" }
  "{kitchen.next_pan}/{sink}/{piles.join("/")}"
}

// A guess, which only decides what's tried first. A stacked pan takes two more moves and any other
// takes one. One that's in the way of a pan that's wanted sooner takes about two more.
fn moves_left(goal: Goal, kitchen: Kitchen) -> Int {
  wanted = goal.tune[kitchen.rack.size..]
  turns = goal.melody.map(note => wanted.find(note) else wanted.size)
  var moves = 0
  for pan in kitchen.next_pan..kitchen.pan_count {
    moves += if turns[pan + 1..].any(turn => turn < turns[pan]) { 3 } else { 1 }
  }

  if kitchen.sink is some(pan) {
    moves += if turns[pan] > 0 { 3 } else { 1 }
  }

  for pile in kitchen.stacks {
    for level, pan in pile {
      moves += if pile[..level].any(below => turns[below] < turns[pan]) { 4 } else { 2 }
    }
  }

  moves
}
