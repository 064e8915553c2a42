test "a setup's code reads back the same" (setup: Setup) {
  expect from_code(to_code(setup)) == setup
}

test "links that people have kept go on meaning the same" {
  expect from_code("cC-3x1-1bzr3") == Setup {
    melody: [:c, :high_c],
    layout: Layout { stack_count: 3, height: 1 },
    routine: [:stack(:one), :unstack(:two), :rest, :rinse, :stack(:three)],
  }
}

test "a code that's damaged or beyond the limits is refused" {
  code = each(
    "",
    "c-1x1",
    "-1x1-r",
    "cdefgabCDEc-1x1-r",
    "h-1x1-r",
    "é-1x1-r",
    "c-0x1-r",
    "c-4x1-r",
    "c-1x6-r",
    "c-1-r",
    "c-1x1-4",
    "c-1x1-r-",
  )
  expect from_code(code) is none
}

expect from_code("c-1x1-{"r".repeat(120)}") is not none
expect from_code("c-1x1-{"r".repeat(121)}") is none
