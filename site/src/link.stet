// The player's work as a short code for the page's address, such as
// "cdeg-2x4-1rar-260-103-2111-on". That's the melody, the number of stacks and their height, the
// routine and the tempo, and then the request's pans, its lengths and its switch. The last four are
// left out while they're all as usual.
import ./draft { Draft }
import ./playhead { Tempo }
import ./rules/kitchen { Height, Layout, Move, StackCount }
import ./rules/notes { Melody, Note }
import ./rules/rhythm { Length }
import ./rules/setup { Routine, Setup }

pub data Work { setup: Setup, tempo: Tempo, draft: Draft }

// The setup at the usual tempo, with no request.
pub fn Work.new(setup: Setup) -> Work {
  Work { setup, tempo: 200, draft: Draft.blank(setup.melody.size) }
}

const move_codes: List<(Move, Text)> = [
  (:stack(:one), "1"), (:stack(:two), "2"), (:stack(:three), "3"),
  (:unstack(:one), "a"), (:unstack(:two), "b"), (:unstack(:three), "c"),
  (:rinse, "r"), (:rest, "z"),
]

pub fn to_code(work: Work) -> Text {
  setup = setup_code(work.setup)
  if work == Work(work.setup) { setup } else { "{setup}-{work.tempo}-{draft_code(work.draft)}" }
}

fn draft_code(draft: Draft) -> Text {
  picks = draft.picks.map(pan => "{pan}").join("")
  lengths = draft.lengths.map(length => "{length}").join("")
  "{picks}-{lengths}-{if draft.keeps_time { "on" } else { "off" }}"
}

fn setup_code(setup: Setup) -> Text {
  melody = setup.melody.map(note => note.code).join("")
  routine = setup.routine.map(code_of).join("")
  "{melody}-{setup.layout.stack_count}x{setup.layout.height}-{routine}"
}

fn code_of(move: Move) -> Text {
  move_codes.first_where(entry => entry.0 == move)?.1 else panic("every move has a code")
}

pub fn from_code(code: Str) -> Work? {
  // No link can request a pan twice or one that isn't there, or leave a place without a length.
  claim if result is some(work) { work.draft.fits(work.setup.melody.size) }

  parts = code.split('-').list()
  [melody, layout, routine, ..] = parts else return none
  setup = Setup {
    melody: try read_melody(melody),
    layout: try read_layout(layout),
    routine: try read_routine(routine),
  }

  if parts.size == 3 { return Work(setup) }
  [tempo, picks, lengths, switch] = parts[3..] else return none
  draft = try read_draft(picks, lengths, switch)
  if not draft.fits(setup.melody.size) { return none }
  Work { setup, tempo: try Tempo.of(try tempo.parse_digits(10)), draft }
}

fn read_draft(picks: Str, lengths: Str, switch: Str) -> Draft? {
  if switch is not "on" | "off" { return none }
  var draft = Draft { picks: [], lengths: [], keeps_time: switch == "on" }
  for digit in picks.chars { draft.picks.push(try digit.to_digit(10)) }
  for digit in lengths.chars { draft.lengths.push(try Length.of(try digit.to_digit(10))) }
  draft
}

fn read_melody(code: Str) -> Melody? {
  var melody = List<Note>()
  for letter in code.chars {
    melody.push(try Note.all.first_where(note => note.code == "{letter}"))
  }

  Melody.of(melody)
}

fn read_layout(code: Str) -> Layout? {
  (stack_count, some(height)) = code.cut('x') else return none
  Layout {
    stack_count: try StackCount.of(try stack_count.to_int()),
    height: try Height.of(try height.to_int()),
  }
}

fn read_routine(code: Str) -> Routine? {
  var routine = List<Move>()
  for letter in code.chars {
    routine.push((try move_codes.first_where(entry => entry.1 == "{letter}")).0)
  }

  Routine.of(routine)
}
