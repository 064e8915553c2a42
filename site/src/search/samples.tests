// The stacks and the tunes that the searches are tried on.
import random
import ../rules/kitchen { Layout }
import ../rules/notes { Note }

// A test that calls this runs on all 15 sizes of stacks.
pub fn every_layout() -> Layout {
  Layout { stack_count: each(1, 2, 3), height: each(1, 2, 3, 4, 5) }
}

// Every order of the notes. One comes up more than once if some notes are alike.
pub fn orders(notes: [Note]) -> List<List<Note>> {
  if notes.is_empty() { return [[]] }
  var all = List<List<Note>>()
  for i, first in notes {
    for rest in orders(notes[..i] + notes[i + 1..]) { all.push([first] + rest) }
  }

  all
}

// Some orders of the notes at random, which are the same each time for the same seed.
pub fn shuffles(notes: [Note], seed: Int, count: Int) -> List<List<Note>> {
  var tune: List<Note> = copy notes, rng = random.new(seed), tunes = List<List<Note>>()
  for _ in 0..count {
    rng.shuffle(edit tune)
    tunes.push(tune)
  }

  tunes
}

pub fn shuffled(notes: [Note], seed: Int) -> List<Note> { shuffles(notes, seed, 1)[0] }
