// What the searches are looking for.
import ../rules/kitchen { Kitchen, Layout, Move, Outcome }
import ../rules/notes { Melody, Note }
import ../rules/rhythm { Length }

// It only has lengths if it has to keep time.
pub data Goal { melody: Melody, layout: Layout, tune: List<Note>, lengths: List<Length>? = none }

pub fn Goal.start(self) -> Kitchen { Kitchen(@layout, @melody.size) }

// Whether the move that has just been made rang a note that the tune doesn't have there.
pub fn Goal.is_spoiled_by(self, outcome: Outcome, after: Kitchen) -> Bool {
  outcome.ringing() is some(pan) and @tune.get(after.rack.size - 1) != @melody[pan]
}

// Every move that can carry a pan in this layout.
pub fn useful_moves(layout: Layout) -> List<Move> {
  var moves: List<Move> = [:rinse]
  for stack in layout.stacks() {
    moves.push(:stack(stack))
    moves.push(:unstack(stack))
  }

  moves
}
