// Changes that a cycle carries on through. Those that start it again are in bench.tests.
import test_tabs { BrowserTab, becomes_true, css, open_tab, wait }
import ./audio/speaker { Speaker }
import ./helpers { Silent, notes_heard, pans_in, play, promised_tune, remove, rings, steps }

with test_tabs, Speaker = Silent {}

test "a pan that's retuned ahead of the dishwasher rings its new note in this cycle and the next" {
  tab = play("cdefg-1x2-r")
  wait(1400ms)
  tab.click("Pan 4: A")
  expect pans_in(tab, ".rack") == "C" and pans_in(tab, ".hatch") == "E A G"
  expect promised_tune(tab) == "C D E A G"
  expect Speaker.play_now.calls.map(call => call.args.sound) == [:ring(:a)]
  wait(12s)
  expect rings() == "C1 D2 E3 A4 G5 C9 D10 E11 A12 G13"
}

test "a pan that's retuned in the air lands on time, and rings only its new note" {
  tab = play("cdefg-1x2-r")
  wait(1400ms)
  if each(false, true) { tab.click("Pan 2: A") }
  tab.click("Pan 2: B")
  expect pans_in(tab, ".in-the-air") == "B"
  wait(4s)
  expect rings() == "C1 B2 E3 F4 G5" and pans_in(tab, ".rack") == "C B E F G"
}

test "a pan that's retuned just after it lands doesn't ring again" {
  tab = play("cdefg-1x2-r")
  wait(1900ms)
  tab.click("Pan 2: B")
  expect pans_in(tab, ".rack") == "C B"
  wait(4s)
  expect rings() == "C1 D2 E3 F4 G5"
}

test "retuning a pan in the air doesn't undo a mute" {
  tab = play("cde-1x2-r")
  wait(1400ms)
  tab.click("Mute")
  tab.click("Pan 2: B")
  wait(2s)
  expect notes_heard() == "C"
}

test "after a jump, the pan that's still to be heard rings its own note through any change" {
  set_time_limit(120s)
  (button, notes) = each(
    ("Add Rest", "C D E F G"),
    ("Pan 5: A", "C D E F A"),
    ("Pan 3: A", "C D A F G"),
    ("Pan 2: A", "C A E F G"),
  )
  tab = play("cdefg-1x2-r")
  wait(1200ms)

  // This is the end of beat 2.
  tab.point_at(css(".journeys"), 370.0, 50.0)
  tab.click(css(".journeys"))
  wait(350ms)
  tab.click(button)
  wait(4700ms)
  expect notes_heard() == notes and pans_in(tab, ".rack") == notes
}

test "steps that are typed quickly, on both sides of Play, ring each pan's own note" {
  tab = open_tab("/?wash=cdefg-1x2--60--11111-off")
  for key in ["r", "r", "p", "r"] {
    tab.press(key)
    wait(120ms)
  }

  wait(5s)
  expect notes_heard() == "C D E F G" and pans_in(tab, ".rack") == "C D E F G"
}

fn lit_step(tab: BrowserTab) -> Text { tab.texts(css("[aria-current=step]")).join(", ") }

test "a step that's added is played when he comes to it" {
  tab = play("cdef-1x2-1rar")
  wait(1400ms)
  if each(true, false) { tab.click("Add Rest") } else { tab.press("t") }
  expect pans_in(tab, ".in-the-air") == "D" and lit_step(tab) == "Rinse"
  expect tab.count(css(".journeys .beat")) == 9
  wait(9s)
  expect rings() == "D2 C4 F7 E9"
}

test "stacks that are raised take more pans in the same cycle" {
  tab = play("cdef-1x1-r11rarar")
  expect promised_tune(tab) == "C E D F"
  wait(1400ms)
  tab.click("Raise the stacks")
  expect promised_tune(tab) == "C F E D" and tab.count(css(".scene .notch")) == 1
  wait(8s)
  expect rings() == "C1 F4 E6 D8"
}

test "a step that's removed is left out, unless that's undone in time" {
  tab = play("cdef-1x2-rzzzrrr")
  wait(1400ms)
  tab.click("Remove step 4")
  wait(1s)
  is_undone = each(false, true)
  if is_undone { tab.click("Undo") }
  wait(6s)
  expect rings() == if is_undone { "C1 D5 E6 F7" } else { "C1 D4 E5 F6" }
}

test "undoing or redoing while it plays carries on" {
  tab = open_tab("/?wash=cdefg-1x1-r")
  tab.click("Play")
  tab.click("Add Rest")
  wait(1300ms)
  expect pans_in(tab, ".rack") == "C D"
  tab.click("Undo")
  expect pans_in(tab, ".rack") == "C D"
  wait(600ms)
  expect pans_in(tab, ".rack") == "C D E F"
  tab.click("Redo")
  expect pans_in(tab, ".rack") == "C D E F"
}

test "a step that's moved is played in its new place" {
  set_time_limit(120s)
  tab = play("cde-1x2-rzz1rar")
  expect promised_tune(tab) == "C E D"
  wait(1100ms)
  if each(true, false) {
    tab.drag("Move step 5, Rinse", "Move step 4, Stack 1")
  } else {
    tab.press_in("Move step 5, Rinse", "space")
    tab.press("left")
    tab.press("space")
  }

  wait(7s)
  expect steps(tab) == "Rinse, Rest, Rest, Rinse, Stack 1, Unstack 1, Rinse"
  expect rings() == "C1 D4 E7"
}

// By the new routine, beat 3 would ring the D again.
test "a change behind the dishwasher rings no pan twice, and the next cycle is the new one" {
  tab = play("cdef-1x2-r")
  wait(2400ms)
  tab.click("Add Rest")
  expect pans_in(tab, ".rack") == "C D" and pans_in(tab, ".in-the-air") == "E"
  expect tab.count(css(".journeys .beat")) == 7 and tab.count(css(".off-course")) == 1
  wait(13s)
  expect rings() == "C1 D2 E3 F5 C9 D11 E13 F15" and tab.count(css(".off-course")) == 0
}

// By the new routine, the D would have rung on beat 2, and never be heard.
test "a change behind the dishwasher skips no pan, and his own step stays lit" {
  tab = play("cdef-1x2-rz1rar")
  wait(2400ms)
  tab.click("Remove step 2")
  expect lit_step(tab) == "Stack 1" and tab.is_visible("Step 2: D goes on stack 1.")
  wait(6s)
  expect rings() == "C1 E4 D6 F7"
}

test "a pan in the air lands and is heard, even if its step is removed" {
  tab = play("cde-1x2-zrzr")
  wait(1400ms)
  tab.click("Remove step 2")
  expect pans_in(tab, ".in-the-air") == "C" and lit_step(tab) == ""
  expect tab.is_visible("The old step: C is rinsed, and rings.")
  wait(6s)
  expect rings() == "C2 D4 E7"
}

test "when his own step is removed, he goes on with the next, though it's just like it" {
  tab = play("cdefgabC-1x2-rr1rar")
  wait(6400ms)
  remove(tab, 1)
  wait(6s)
  expect rings() == "C1 D2 F4 E6 G7 A8 C′10 B12"
}

test "a removal that would have every pan where it is takes him into the new routine's cycle" {
  tab = play("cdef-1x3-111rararar")
  wait(1400ms)
  remove(tab, 1)
  wait(8s)
  expect rings() == "E3 D5 C7 F9" and promised_tune(tab) == "E D C F"
}

test "removing his own step and undoing that doesn't make him do it twice" {
  set_time_limit(120s)
  tab = play("cdefgab-1x2-1rar")
  wait(5400ms)
  tab.press("t")
  wait(4s)
  remove(tab, 1)
  tab.click("Undo")
  if each(false, true) {
    tab.click("Redo")
    tab.click("Undo")
  }

  wait(9s)
  expect rings() == "D2 C4 F6 E8 A11 G13 B18"
}

test "undoing the removal of a like step just behind him doesn't make him repeat his own" {
  tab = play("cdefg-1x2-rrz")
  wait(4400ms)
  tab.press("t")
  remove(tab, 1)
  tab.click("Undo")
  wait(4s)
  expect rings() == "C1 D2 E4 F5 G8"
}

// The removal takes him into the shorter routine's own cycle, where his lap is over.
test "Undo within the beat gives him back his step, wherever the removal had put him" {
  tab = play("cdef-1x2-rzz")
  wait(6400ms)
  tab.press("t")
  wait(2s)
  remove(tab, each(2..=4))
  expect tab.count(css(".off-course")) == 0
  tab.click("Undo")
  expect tab.count(css(".off-course")) == 1
  wait(3s)
  expect rings() == "C1 D4 E7 F11"
}

test "an Undo that would have every pan where it is takes him into that routine's cycle" {
  tab = play("cde-1x2-rzz")
  wait(3400ms)
  tab.press("t")
  wait(2s)
  remove(tab, 2)
  tab.click("Undo")
  expect tab.count(css(".off-course")) == 0
  wait(4s)
  expect rings() == "C1 D4 E9"
}

test "a routine that Undo brings back whole is picked up by its moves" {
  tab = play("cde-1x2-zr")
  tab.click("Clear")
  wait(1400ms)
  tab.click("Undo")
  wait(1s)
  expect tab.is_visible("Step 1: a rest.") and pans_in(tab, ".rack") == "C D"
}

test "undoing an offer picks up the old routine at the moves that were still to come" {
  tab = open_tab("/?wash=cdef-1x2-z1rar-60-1032-1111-off")
  tab.set_frame_rate(20)
  wait(1s)
  tab.click("Play this routine")
  expect steps(tab) == "Stack 1, Rinse, Unstack 1, Rinse"
  wait(1400ms)
  tab.click("Undo")
  expect steps(tab) == "Rest, Stack 1, Rinse, Unstack 1, Rinse"
  wait(1s)
  expect lit_step(tab) == "Unstack 1"
  wait(7s)
  expect rings() == "D2 C4 F7 E9"
}

test "undoing a song carries on with the old notes, even for the pan in the air" {
  tab = play("cdefgabC-1x2-r")
  tab.type("Song", "Westminster chimes")
  wait(2400ms)
  tab.click("Undo")
  wait(6s)
  expect rings() == "A1 F2 E3 F4 G5 A6 B7 C′8" and pans_in(tab, ".rack") == "C D E F G A B C′"
}

test "a change in the breath between cycles neither rings a pan nor moves the next cycle" {
  tab = play("cd-1x2-r")
  wait(Duration.from_ms(each(1400, 2400, 7400)))
  for _ in 0..5 { tab.press("t") }
  expect becomes_true(20s, () => notes_heard() == "C D C D")
  expect rings() == "C1 D2 C9 D15"
}

test "smaller stacks carry on as soon as the last pan that doesn't fit is lifted" {
  tab = play("cde-2x2-2rbrr")
  wait(2400ms)
  tab.click("Remove a stack")
  expect tab.count(css(".scene .frame")) == 1 and pans_in(tab, ".in-the-air") == "C"
  wait(3s)
  expect rings() == "D2 C4 E5"
}

test "a cycle that has carried on keeps its pans through a pause, and steps back to the change" {
  tab = play("cdefg-1x2-r")
  wait(2400ms)
  tab.click("Add Rest")
  wait(2s)
  tab.click("Pause")
  wait(1s)
  expect pans_in(tab, ".rack") == "C D E F"
  for _ in 0..2 { tab.click("Step back") }
  expect pans_in(tab, ".rack") == "C D E"

  // Before the change, there's only the new routine's own cycle.
  tab.click("Step back")
  expect pans_in(tab, ".rack") == "C" and tab.count(css(".off-course")) == 0
}

test "a jump into the new routine's cycle silences the pan in the air, even at its own beat's end" {
  set_time_limit(120s)
  tab = play("cdef-1x2-r")
  wait(2400ms)
  tab.click("Add Rest")

  // This is the end of beat 3.
  tab.point_at(css(".journeys"), 391.0, 50.0)
  tab.pointer_down()
  tab.pointer_up()
  expect pans_in(tab, ".rack") == "C D"
  wait(5s)
  expect notes_heard() == "C D E F" and pans_in(tab, ".rack") == "C D E F"
}
