// A setup as a short code for the page's address, such as "cdeg-2x4-1rar". That's the melody, the
// number of stacks and their height, and the routine.
import ./rules/kitchen { Height, Layout, Move, StackCount }
import ./rules/notes { Melody, Note }
import ./rules/setup { Routine, Setup }

const move_codes: List<(Move, Text)> = [
  (:stack(:one), "1"), (:stack(:two), "2"), (:stack(:three), "3"),
  (:unstack(:one), "a"), (:unstack(:two), "b"), (:unstack(:three), "c"),
  (:rinse, "r"), (:rest, "z"),
]

pub fn to_code(setup: Setup) -> Text {
  melody = setup.melody.map(note => note.code).join("")
  routine = setup.routine.map(code_of).join("")
  "{melody}-{setup.layout.stack_count}x{setup.layout.height}-{routine}"
}

fn code_of(move: Move) -> Text {
  move_codes.first_where(entry => entry.0 == move)?.1 else panic("every move has a code")
}

pub fn from_code(code: Str) -> Setup? {
  [melody, layout, routine] = code.split('-').list() else return none
  Setup {
    melody: try read_melody(melody),
    layout: try read_layout(layout),
    routine: try read_routine(routine),
  }
}

fn read_melody(code: Str) -> Melody? {
  var melody = List<Note>()
  for letter in code.chars {
    melody.push(try Note.all.first_where(note => note.code == "{letter}"))
  }

  Melody.of(melody)
}

fn read_layout(code: Str) -> Layout? {
  (stack_count, some(height)) = code.cut('x') else return none
  Layout {
    stack_count: try StackCount.of(try stack_count.to_int()),
    height: try Height.of(try height.to_int()),
  }
}

fn read_routine(code: Str) -> Routine? {
  var routine = List<Move>()
  for letter in code.chars {
    routine.push((try move_codes.first_where(entry => entry.1 == "{letter}")).0)
  }

  Routine.of(routine)
}
