import random

test "a setup's code reads back the same" (setup: Setup) {
  expect from_code(to_code(Work(setup))) == Work(setup)
}

test "so does one with any tempo and request" (
  setup: Setup,
  tempo: Tempo,
  keeps_time: Bool,
  seed: u16,
) {
  var draft = Draft { ..Draft.blank(setup.melody.size), keeps_time }, rng = random.new(seed)
  for pan in 0..setup.melody.size { draft.picks.push(pan) }
  rng.shuffle(edit draft.picks)
  draft.picks.truncate(rng.below(setup.melody.size + 1))
  for edit length in draft.lengths { length = 1 + rng.below(4) }

  work = Work { setup, tempo, draft }
  expect from_code(to_code(work)) == work
}

test "links that people have kept go on meaning the same" {
  expect from_code("cC-3x1-1bzr3")?.setup == Setup {
    melody: [:c, :high_c],
    layout: Layout { stack_count: 3, height: 1 },
    routine: [:stack(:one), :unstack(:two), :rest, :rinse, :stack(:three)],
  }

  work = from_code("cdef-1x2-r-260-032-2114-on") else panic("it wasn't read")
  expect work.tempo == 260
  expect work.draft == Draft { picks: [0, 3, 2], lengths: [2, 1, 1, 4], keeps_time: true }
}

test "a code that's damaged or beyond the limits is refused" {
  code = each(
    "",
    "c-1x1",
    "-1x1-r",
    "cdefgabCDEc-1x1-r",
    "h-1x1-r",
    "é-1x1-r",
    "c-0x1-r",
    "c-4x1-r",
    "c-1x6-r",
    "c-1-r",
    "c-1x1-4",
    "c-1x1-r-",
  )
  expect from_code(code) is none
}

test "a tempo or a request that can't be read is refused, and so is one that's cut short" {
  expect from_code("cde-1x1-r-200-20-114-on") is not none
  ending = each(
    "59-20-114-on",
    "481-20-114-on",
    "-20-114-on",
    "fast-20-114-on",
    "99999999999999999999-20-114-on",
    "200-23-114-on",
    "200-22-114-on",
    "200-2c-114-on",
    "200-20-11-on",
    "200-20-1141-on",
    "200-20-110-on",
    "200-20-115-on",
    "200-20-11é-on",
    "200-20-114-on-",
    "200-20-114-o",
    "200-20-114",
    "200-20",
    "200",
  )
  expect from_code("cde-1x1-r-{ending}") is none
}

expect from_code("c-1x1-{"r".repeat(120)}") is not none
expect from_code("c-1x1-{"r".repeat(121)}") is none
