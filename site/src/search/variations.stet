// Lists the different tunes that the shortest routines make of a melody.
import ../rules/kitchen { Layout, Move }
import ../rules/notes { Melody, Note }
import ../rules/offer { Offer }
import ../rules/setup { Setup }
import ./loops { longest_loop, next_moves }

const max_variations = 24

// Each tune comes with its shortest routine, and of those, the one that's over soonest.
pub fn variations_of(melody: Melody, layout: Layout) -> List<Offer> {
  // Picking a variation changes nothing but the routine.
  claim every offer in result {
    offer.setup.melody == melody and offer.setup.layout == layout
  }

  var found = List<Offer>(), heard = Set<List<Note>>()
  heard.add(melody)

  // With no wrong note to stop at, every routine is played out, so this can't look as far ahead.
  var routines: List<List<Move>> = [[]]
  for _ in 0..longest_loop(layout.stack_count) - 2 {
    routines = routines.flat_map(begun => next_moves(layout, begun).map(move => begun + [move]))
    for offer in briskest_first(melody, layout, routines) {
      if heard.add(copy offer.tune) { found.push(copy offer) }
      if found.size == max_variations { return found }
    }
  }

  found
}

fn briskest_first(melody: Melody, layout: Layout, routines: [List<Move>]) -> List<Offer> {
  claim every offer in result {
    offer.setup.melody == melody and offer.setup.layout == layout
  }

  var timed = List<(Int, Offer)>()
  for routine in routines {
    if not could_reorder(routine) { continue }
    setup = Setup { melody: copy melody, layout, routine: copy routine }
    cycle = setup.cycle()
    if cycle.needs_closing() { continue }
    if Offer.checked(setup, setup.tune()) is some(offer) { timed.push((cycle.beats.size, offer)) }
  }

  timed.sorted_by(entry => entry.0).map(entry => entry.1)
}

fn could_reorder(routine: [Move]) -> Bool {
  routine.has(:rinse)
    and routine.any(move => move is :stack(stack) and routine.has(:unstack(stack)))
}
