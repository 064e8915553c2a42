import test_tabs { css, open_tab, role, wait }
import ../audio/speaker { Speaker }
import ../helpers { Silent, notes_heard, open_phone, pans_in, promised_tune, steps, write_routine }

with test_tabs, Speaker = Silent {}

test "the routine that the empty editor suggests swaps each pair, as it says" {
  tab = open_tab("/")
  tab.click("Clear")
  expect tab.has_text(css(".steps"), "Try Stack 1, Rinse, Unstack 1, Rinse, which swaps each pair")
  expect tab.is_visible("With no routine, the dishwasher just rinses each pan in turn.")
  expect promised_tune(tab) == "C D E G A G A C′ D′ E′"

  write_routine(tab, "Stack 1, Rinse, Unstack 1, Rinse")
  expect promised_tune(tab) == "D C G E G A C′ A E′ D′"
  expect tab.is_visible("Done in 5 laps, with no misses.") and tab.is_visible("4 steps, on a loop")
}

test "README.md's first routine runs as shown" {
  tab = open_tab("/?wash=cdef-1x2-")
  expect pans_in(tab, ".hatch") == "C D E F"
  for (step, words) in [
    ("Stack 1", "Step 1: C goes on stack 1."),
    ("Rinse", "Step 2: D is rinsed, and rings."),
    ("Unstack 1", "Step 3: C drops into the sink."),
    ("Rinse", "Step 4: C is rinsed, and rings."),
  ] {
    tab.click("Add {step}")
    wait(1s)
    expect tab.is_visible(words)
  }

  tab.click("Back to the start")
  tab.click("Play")
  for rack in ["", "D", "D", "D C", "D C", "D C F", "D C F", "D C F E"] {
    wait(300ms)
    expect pans_in(tab, ".rack") == rack
  }

  expect notes_heard() == "D C D C F E" and promised_tune(tab) == "D C F E"
  expect tab.is_visible("Done in 2 laps, with no misses.")
}

test "a new step is acted out, marked and narrated" {
  tab = open_tab("/")
  write_routine(tab, "Stack 2, Rinse")
  wait(1s)
  expect pans_in(tab, ".pile-two") == "C" and pans_in(tab, ".rack") == "D"
  expect tab.texts(css("[aria-current=step]")) == ["Rinse"]
  expect tab.is_visible("Step 2: D is rinsed, and rings.")

  tab.click("Add Unstack 1")
  wait(1s)
  expect tab.is_visible("Step 3 misses: that stack is empty.")
  expect tab.texts(css(".idle")) == ["Unstack 1"]
}

test "a routine that gets stuck says so, and its pans are still all racked" {
  tab = open_tab("/")
  write_routine(tab, "Stack 1")
  expect tab.is_visible("Lap 5 gets nowhere, so 10 pans are cleared up at closing time.")
  tab.click("Play")
  wait(1700ms)
  expect tab.is_visible("Closing time: G drops into the sink.")
  wait(4200ms)
  expect pans_in(tab, ".rack") == "G E D C A G A C′ D′ E′"
}

test "a step that's struck out says why, to the pointer and to the keys" {
  tab = open_tab("/?wash=cde-1x1-ar")
  if each(true, false) {
    tab.hover(css(".idle .name"))
  } else {
    tab.press_in("Move step 1, Unstack 1", "tab")
  }

  wait(1s)
  expect tab.texts(role(:tooltip)) == ["This step never moves a pan"]
}

test "misses are counted" {
  tab = open_tab("/")
  write_routine(tab, "Unstack 2, Rinse")
  expect tab.is_visible("Done in 10 laps, with 10 misses.")
}

test "steps are removed, and that can be undone and redone" {
  tab = open_tab("/")
  write_routine(tab, "Stack 1, Rinse, Rest, Rinse")
  tab.click("Remove step 2")
  expect steps(tab) == "Stack 1, Rest, Rinse"
  tab.click("Undo")
  expect steps(tab) == "Stack 1, Rinse, Rest, Rinse"
  tab.click("Redo")
  expect steps(tab) == "Stack 1, Rest, Rinse" and tab.is_disabled("Redo")
}

test "a step is moved by dragging or by the keys" {
  tab = open_tab("/")
  write_routine(tab, "Stack 1, Rinse, Rest")
  tab.drag("Move step 3, Rest", "Move step 1, Stack 1")
  wait(1s)
  expect steps(tab) == "Rest, Stack 1, Rinse"

  tab.press_in("Move step 2, Stack 1", "space")
  tab.press("right")
  tab.press("space")
  wait(1s)
  expect steps(tab) == "Rest, Rinse, Stack 1" and tab.is_focused("Move step 3, Stack 1")
  expect tab.is_visible("Play")
}

test "a finger drops a step at the front of a row, however it trembles there" {
  set_time_limit(120s)
  tab = open_phone("cde-1x2-rzz1rar")
  (list, rows) = (tab.bounding_box(css(".steps")), tab.bounding_boxes(css(".sortable-row")))
  expect rows[3].x == rows[0].x and rows[3].y > rows[0].y

  y = rows[3].y - list.y + 15.0
  tab.finger_down(css(".steps"), rows[4].x - list.x + 35.0, y)
  wait(700ms)
  x = each(12.0, 22.0, 32.0, 42.0)
  for tremble in [0.0, 2.0, -1.0] {
    tab.finger_move(css(".steps"), x + tremble, y)
    wait(100ms)
  }

  tab.finger_up()
  expect steps(tab) == "Rinse, Rest, Rest, Rinse, Stack 1, Unstack 1, Rinse"
  expect promised_tune(tab) == "C D E"
}

test "wherever a step is held, the gap stays under the pointer, and the step lands in it" {
  set_time_limit(120s)
  var names: List<Text> = ["Rest", "Unstack 1", "Rinse", "Rest", "Stack 1", "Rinse", "Unstack 1"]
  (width, from, to) = each((320, 0, 4), (360, 6, 0), (390, 5, 3), (1280, 3, 6))
  tab = open_tab("/?wash=cde-1x2-zarz1ra")
  tab.set_frame_rate(10)
  tab.resize(width, 1000)
  (list, rows) = (tab.bounding_box(css(".steps")), tab.bounding_boxes(css(".sortable-row")))

  // A step is aimed by its middle, so it's held there.
  start = rows[from]
  tab.point_at(css(".steps"), start.x + start.width / 2.0 - list.x, start.y + 16.0 - list.y)
  tab.pointer_down()
  for row in rows + [rows[to]] {
    for part in [0.9, 0.1] {
      (x, y) = (row.x + row.width * part, row.y + row.height / 2.0)
      for tremble in [0.0, 1.0] {
        tab.point_at(css(".steps"), x + tremble - list.x, y - list.y)
        gap = tab.bounding_box(css(".sortable-gap"))
        expect gap.x <= x <= gap.x + gap.width and gap.y <= y <= gap.y + gap.height
      }
    }
  }

  tab.pointer_up()
  moved = names.remove(from)
  names.insert(to, moved)
  expect steps(tab) == names.join(", ")
}

test "Undo puts a lifted step down unmoved, whether the keys or the mouse had lifted it" {
  set_time_limit(120s)
  tab = open_tab("/?wash=cdef-1x2-z1rar")
  tab.click("Remove step 1")
  wait(1s)
  if each(true, false) {
    tab.press_in("Move step 3, Unstack 1", "space")
    for key in ["ctrl+z", "left", "space"] { tab.press(key) }
    expect tab.is_focused("Move step 4, Unstack 1")
  } else {
    tab.hover("Move step 3, Unstack 1")
    tab.pointer_down()
    tab.point_at(css(".steps"), 230.0, 20.0)
    tab.press("ctrl+z")
    tab.point_at(css(".steps"), 20.0, 20.0)
    tab.pointer_up()
  }

  wait(1s)
  expect steps(tab) == "Rest, Stack 1, Rinse, Unstack 1, Rinse"
}

// No two steps are alike, and Undo and Redo take back or repeat a change of each kind.
test "however the routine changes while a step is lifted, no other step is moved" {
  set_time_limit(120s)
  (earlier, key) = each(
    ("remove", "ctrl+z"),
    ("remove and undo", "ctrl+shift+z"),
    ("move", "ctrl+z"),
    ("clear and undo", "t"),
    ("remove", "backspace"),
  )
  tab = open_tab("/?wash=cdef-2x2-1ra2b")
  tab.set_frame_rate(10)
  if earlier.starts_with("remove") { tab.click("Remove step 1") }
  if earlier.starts_with("clear") { tab.click("Clear") }
  if earlier == "move" { tab.drag("Move step 1, Stack 1", "Move step 5, Unstack 2") }
  if earlier.ends_with("undo") { tab.click("Undo") }
  wait(1s)

  names = tab.texts(css(".step .name"))
  place = each(1, names.size - 1)
  tab.press_in("Move step {place + 1}, {names[place]}", "space")
  tab.press("left")
  tab.press(key)
  changed = tab.texts(css(".step .name"))
  expect changed != names and tab.count(css(".lifted")) == 0
  for then in ["left", "space", "left", "space"] { tab.press(then) }
  expect tab.texts(css(".step .name")).filter(name => name != names[place])
    == changed.filter(name => name != names[place])
}

test "pressing Enter twice on a step's Remove takes out that step and the next" {
  tab = open_tab("/?wash=cde-1x1-r1ar")
  tab.press_in("Remove step 1", "enter")
  wait(1s)
  tab.press("enter")
  expect steps(tab) == "Unstack 1, Rinse"
}

test "among steps that are alike, the focus goes with one that's moved, and stays at a removal" {
  set_time_limit(120s)
  var names: List<Text> = ["Rinse", "Rinse", "Stack 1", "Rinse"]
  tab = open_tab("/?wash=cde-1x1-rr1r")
  (from, to) = (each(0..4), each(0..4))
  tab.press_in("Move step {from + 1}, {names[from]}", "space")
  for _ in 0..(to - from).abs() {
    tab.press(if to > from { "right" } else { "left" })
  }

  tab.press("space")
  wait(1s)
  moved = names.remove(from)
  names.insert(to, moved)
  expect steps(tab) == names.join(", ") and tab.is_focused("Move step {to + 1}, {names[to]}")

  tab.press_in("Remove step {to + 1}", "enter")
  wait(1s)
  names.remove(to)
  expect steps(tab) == names.join(", ")
  expect tab.is_focused(if to < names.size { "Remove step {to + 1}" } else { css(".steps") })
}

test "a routine stops growing at its limit" {
  tab = open_tab("/?wash=c-1x1-{"z".repeat(119)}")
  tab.click("Add Rinse")
  expect tab.is_disabled("Add Rest") and tab.is_visible("A routine can have up to 120 steps.")
  expect tab.is_visible("120 steps, on a loop")
}
