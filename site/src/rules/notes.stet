// The notes that a pan can be tuned to.
import ./kitchen { max_pans }

// Ten notes of C major, up from middle C. `code` stands for the note in a link.
pub table Note | label: Str | semitones: Int | code: Str {
  c            | "C"        | 0              | "c"
  d            | "D"        | 2              | "d"
  e            | "E"        | 4              | "e"
  f            | "F"        | 5              | "f"
  g            | "G"        | 7              | "g"
  a            | "A"        | 9              | "a"
  b            | "B"        | 11             | "b"
  high_c       | "C′"       | 12             | "C"
  high_d       | "D′"       | 14             | "D"
  high_e       | "E′"       | 16             | "E"
}

pub type Melody = List<Note> where 1 <= it.size <= max_pans

// Returns a tune as people read it, such as "C E G C′".
pub fn spell(tune: [Note]) -> Text { tune.map(note => note.label).join(" ") }
