// A slow model of which orders the stacks can make at all, which checks the search for a route. It
// has no routine, no beats and no sink: a pan goes straight from wherever it can be lifted to
// wherever it can be put. That leaves few enough arrangements to try them all, even for ten pans.
//
// rules/beat_model.tests is the other slow model, for what a routine does on each beat. Neither
// shares any code with the rules or the searches, so that a slip in them can't be in it too.
import ../rules/kitchen { Layout }
import ../rules/notes { Note }

data Pans { hatch: List<Note>, piles: List<List<Note>>, rack: List<Note> }

fn Pans.new(melody: [Note], layout: Layout) -> Pans {
  Pans { hatch: melody, piles: List.filled(layout.stack_count, List<Note>()), rack: [] }
}

fn successors(now: Pans, height: Int) -> List<Pans> {
  var lifted = List<(Note, Pans)>()
  if now.hatch.first() is some(note) { lifted.push((note, Pans { ..now, hatch: now.hatch[1..] })) }
  for i in 0..now.piles.size {
    var rest = copy now
    if rest.piles[i].pop() is some(note) { lifted.push((note, rest)) }
  }

  var next = List<Pans>()
  for (note, rest) in lifted {
    next.push(Pans { ..rest, rack: rest.rack + [note] })
    for i, pile in rest.piles {
      var stacked = copy rest
      stacked.piles[i].push(note)
      if pile.size < height { next.push(stacked) }
    }
  }

  next
}

// Every tune that these stacks can make of the melody.
pub fn possible_tunes(melody: [Note], layout: Layout) -> Set<List<Note>> {
  var pending: List<Pans> = [Pans(melody, layout)]
  var seen = Set<Pans>(), tunes = Set<List<Note>>()
  while pending.pop() is some(now) {
    if not seen.add(now) { continue }
    if now.rack.size == melody.size { tunes.add(now.rack) }
    pending.append(successors(now, layout.height))
  }

  tunes
}

// How many of the tune's first notes can be rung.
pub fn possible_notes(melody: [Note], layout: Layout, tune: [Note]) -> Int {
  var pending: List<Pans> = [Pans(melody, layout)]
  var seen = Set<Pans>(), reach = 0
  while pending.pop() is some(now) {
    if now.rack != tune[..now.rack.size] or not seen.add(now) { continue }
    reach = max(reach, now.rack.size)
    pending.append(successors(now, layout.height))
  }

  reach
}
