import test_tabs { BrowserTab, becomes_true, css, open_tab, wait }
import ../audio/speaker { Speaker }
import ../helpers {
  Silent, lengths_in, notes_heard, open_timed_request, pans_in, pick, promised_tune, requested,
  rings, set_lengths, steps, tempo_in,
}

with test_tabs, Speaker = Silent {}

fn open_bugle_call() -> BrowserTab {
  tab = open_tab("/")
  tab.type("Song", "Bugle call")
  tab
}

test "a tune that's tapped in gets a routine, which is heard to ring it" {
  tab = open_bugle_call()
  pick(tab, "2, E; 1, C; 4, C′; 3, G; 6, G")
  expect tab.is_visible("1 pan still to choose.")
  pick(tab, "5, E′")
  expect requested(tab) == "E C C′ G G E′"
  wait(1s)
  expect tab.has_text(css(".reply"), "Found a routine of 4 steps. Done in 3 laps, with no misses.")
  expect tab.name_of(css(".reply .strip")) == "Stack 1, Rinse, Unstack 1, Rinse"

  tab.click("Play this routine")
  wait(4s)
  expect steps(tab) == "Stack 1, Rinse, Unstack 1, Rinse"
  expect pans_in(tab, ".rack") == "E C C′ G G E′"
  expect notes_heard() == "E C C′ G G E′"
}

test "tapping a pan again takes it out, and withdraws the offer" {
  tab = open_bugle_call()
  tab.click("Backwards")
  wait(1s)
  expect requested(tab) == "G E′ C′ G E C" and tab.is_visible("Play this routine")
  pick(tab, "4, C′")
  expect requested(tab) == "G E′ G E C" and not tab.is_visible("Play this routine")
  tab.click("Start the request over")
  expect tab.is_visible("6 pans still to choose.")
}

test "the ready-made orders are what they say" {
  tab = open_bugle_call()
  tab.click("Rising")
  expect requested(tab) == "C E G G C′ E′"
  tab.click("Falling")
  expect requested(tab) == "E′ C′ G G E C"
  tab.click("Shuffle")
  expect tab.texts(css(".wanted .dot")).sorted() == ["C", "C′", "E", "E′", "G", "G"]
  expect requested(tab) != "C E G C′ E′ G"
}

test "an impossible tune says why, and offers the room that it needs" {
  tab = open_tab("/")
  tab.click("Backwards")
  wait(1s)
  expect tab.has_text(
    css(".reply"),
    "That can’t be done with 2 stacks of height 4. Every routine is stuck by note 1, the E′.",
  )
  expect tab.has_text(css(".reply"), "With 2 stacks of height 5, it takes")
  tab.click("Make room and play it")
  expect tab.texts(css(".counter output")) == ["10", "2", "5"]
  expect promised_tune(tab) == "E′ D′ C′ A G A G E D C"
}

test "an offer is never left standing for other stacks, another tune or another melody" {
  tab = open_bugle_call()
  tab.click("Backwards")
  wait(1s)
  tab.click("Remove a stack")
  expect tab.is_visible("Looking for a routine…") and not tab.is_visible("Play this routine")

  // This asks again while the last search is still running. One stack would leave C′ under E′.
  tab.click("Rising")
  wait(1s)
  expect tab.has_text(css(".reply"), "Every routine is stuck by note 5, the C′.")
  tab.click("Make room and play it")
  expect promised_tune(tab) == "C E G G C′ E′"

  tab.click("Remove a pan")
  wait(1s)
  expect requested(tab) == "" and tab.count(css(".reply button")) == 0
}

test "going straight to another tune withdraws the offer until that tune's is found" {
  tab = open_bugle_call()
  tab.click("Backwards")
  wait(1s)
  expect tab.is_visible("Play this routine")
  tab.click("Rising")
  expect tab.is_visible("Looking for a routine…") and not tab.is_visible("Play this routine")
  wait(1s)
  tab.click("Play this routine")
  expect promised_tune(tab) == "C E G G C′ E′"
}

test "a request follows its pans through any melody of the same size, and through Undo" {
  tab = open_tab("/?wash=cdefgabC-2x4-r")
  pick(tab, "3, E; 1, C")
  tab.click("Pan 3: B")
  expect requested(tab) == "B C"
  tab.type("Song", "Westminster chimes")
  expect requested(tab) == "G A"

  // Undo takes back the song, and not the order that was chosen after it.
  tab.click("Backwards")
  wait(1s)
  tab.click("Undo")
  expect requested(tab) == "C′ B A G F B D C" and not tab.is_visible("Play this routine")
  wait(1s)
  tab.click("Play this routine")
  expect promised_tune(tab) == "C′ B A G F B D C"
}

test "any change in the number of pans empties the request for good" {
  tab = open_tab("/?wash=cdef-1x2-r")
  for change in ["Add a pan", "Remove a pan", "Undo", "Redo"] {
    tab.click("Backwards")
    tab.click(change)
    expect requested(tab) == ""
  }

  tab.click("Backwards")
  tab.type("Song", "Bugle call")
  tab.click("Undo")
  expect tab.is_visible("4 pans still to choose.")
}

fn states_pace(tab: BrowserTab, pace: Int) -> Bool {
  tab.is_visible("It keeps time at pace {pace}, which is {pace} beats to a count.")
}

test "Twinkle is heard in time, cycle after cycle" {
  set_time_limit(120s)
  tab = open_tab("/?wash=gccaagg-1x2-")
  tab.set_frame_rate(25)
  tab.click("Request a tune")
  pick(tab, "2, C; 3, C; 1, G; 6, G; 4, A; 5, A; 7, G")
  tab.click("Keep time")
  set_lengths(tab, "1 1 1 1 1 1 2")
  wait(1s)
  expect states_pace(tab, 3) and tempo_in(tab) == "200"

  tab.click("Play this routine")
  expect tempo_in(tab) == "300" and tab.value("Tempo") == "300"
  wait(14s)
  expect rings(tempo: 300)
    == "C2 C5 G8 G11 A14 A17 G20 C26 C29 G32 G35 A38 A41 G44 C50 C53 G56 G59 A62 A65 G68"
}

test "with the switch off there are no lengths, no pace and no change of tempo" {
  tab = open_tab("/?wash=cdeg-1x1-r")
  expect not tab.is_checked("Keep time") and lengths_in(tab) == ""
  pick(tab, "2, D; 1, C; 4, G; 3, E")
  tab.click("Keep time")
  expect lengths_in(tab) == "1 1 1 1"
  set_lengths(tab, "3 1 1 4")
  wait(1s)
  expect states_pace(tab, 2)

  tab.click("Keep time")
  expect lengths_in(tab) == "" and not tab.is_visible("Play this routine")
  wait(1s)
  tab.type("Tempo", "90")
  tab.click("Play this routine")
  expect steps(tab) == "Stack 1, Rinse, Unstack 1, Rinse"
  expect tempo_in(tab) == "90" and not states_pace(tab, 2)
}

test "a new length withdraws the offer" {
  tab = open_tab("/?wash=cdeg-1x1-r")
  pick(tab, "2, D; 1, C; 4, G; 3, E")
  wait(1s)
  tab.click("Keep time")
  expect not tab.is_visible("Play this routine")
  wait(1s)
  expect states_pace(tab, 2)
  expect tab.name_of(css(".reply .strip")) == "Stack 1, Rinse, Unstack 1, Rinse"

  tab.type("Length of note 4", "4")
  expect tab.is_visible("Looking for a routine…") and not tab.is_visible("Play this routine")
  wait(1s)
  expect states_pace(tab, 2)
  expect tab.name_of(css(".reply .strip"))
    == "Rest, Rest, Stack 1, Rinse, Unstack 1, Rinse, Stack 1, Rinse, Unstack 1, Rinse"
}

test "lengths stay in their places, and only the eraser sets them back" {
  tab = open_timed_request()
  set_lengths(tab, "2 4 1 3")
  for control in ["Request pan 1, C", "Backwards", "Rising", "Falling", "Shuffle", "Add a stack"] {
    tab.click(control)
    expect lengths_in(tab) == "2 4 1 3"
  }

  tab.click("Keep time")
  tab.click("Keep time")
  expect lengths_in(tab) == "2 4 1 3"
  tab.click("Start the request over")
  expect requested(tab) == "" and lengths_in(tab) == "1 1 1 1"
  expect tab.is_disabled("Start the request over")

  // There's something to erase even before a pan is chosen.
  tab.type("Length of note 3", "2")
  tab.click("Start the request over")
  expect lengths_in(tab) == "1 1 1 1"
}

test "an order that sticks says where, and is offered room to keep time" {
  tab = open_tab("/?wash=cde-1x2-r")
  pick(tab, "3, E; 1, C; 2, D")
  tab.click("Keep time")
  set_lengths(tab, "3 1 2")
  wait(1s)
  expect tab.has_text(css(".reply"), "Every routine is stuck by note 2, the C.")
  expect tab.has_text(css(".reply"), "With 2 stacks of height 2, it takes") and states_pace(tab, 2)
  expect not tab.is_visible("The rhythm is the trouble.")
}

test "the tempo stops at 480, and a rhythm that can't be kept is said to be the trouble" {
  tab = open_tab("/?wash=cdefgabCDE-1x4-r")
  pick(tab, "1, C; 6, A; 5, G; 4, F; 3, E; 2, D; 7, B; 8, C′; 9, D′; 10, E′")
  tab.click("Keep time")
  wait(1s)
  tab.click("Play this routine")
  expect states_pace(tab, 5) and tempo_in(tab) == "480"

  tab.click("Pause")
  set_lengths(tab, "1 4 4 4 4 4 4 4 4 4")
  wait(1s)
  expect tab.is_visible("The rhythm is the trouble.")
  expect tab.has_text(css(".reply"), "With 2 stacks of height 4, it takes") and states_pace(tab, 2)
  tab.click("Make room and play it")
  expect tab.texts(css(".counter output")) == ["10", "2", "4"] and tempo_in(tab) == "200"
  expect promised_tune(tab) == "C A G F E D B C′ D′ E′"

  tab.click("Undo")
  expect tab.texts(css(".counter output")) == ["10", "1", "4"] and tempo_in(tab) == "200"
}

// The offer is on these stacks, since one for larger stacks has another button.
test "two stacks of four keep time at a pace as large as 8, in 82 steps" {
  set_time_limit(120s)
  tab = open_tab("/?wash=cdefgabCDE-2x4--200-0924357816-1111111111-on")
  expect requested(tab) == "C E′ E G F A C′ D′ D B"
  expect becomes_true(10s, () => tab.is_visible("Play this routine"))
  expect tab.is_visible("Found a routine of 82 steps.") and states_pace(tab, 8)
  tab.click("Play this routine")
  expect tab.texts(css(".counter output")) == ["10", "2", "4"] and tempo_in(tab) == "480"
  expect promised_tune(tab) == "C E′ E G F A C′ D′ D B"
}

test "an offer's cycle can take all 120 beats" {
  set_time_limit(120s)
  tab = open_tab("/?wash=cdefgabCDE-2x3--200-0769134825-1444144421-on")
  expect requested(tab) == "C C′ B E′ D F G D′ E A"
  expect becomes_true(10s, () => tab.is_visible("Play this routine"))
  expect states_pace(tab, 4)
  tab.click("Play this routine")
  expect tab.texts(css(".counter output")) == ["10", "2", "3"] and tempo_in(tab) == "400"
  expect tab.count(css(".journeys .beat")) == 120 and promised_tune(tab) == "C C′ B E′ D F G D′ E A"
}

test "retuning a pan keeps the lengths, and adding one sets them back" {
  tab = open_timed_request()
  tab.click("Pan 2: A")
  expect requested(tab) == "C F E A" and lengths_in(tab) == "2 1 1 1"
  wait(1s)
  tab.click("Play this routine")
  expect states_pace(tab, 2) and promised_tune(tab) == "C F E A"

  tab.click("Backwards")
  expect requested(tab) == "F E A C" and lengths_in(tab) == "2 1 1 1"
  tab.click("Add a pan")
  expect requested(tab) == "" and lengths_in(tab) == "1 1 1 1 1" and tab.is_checked("Keep time")
  tab.click("Undo")
  expect requested(tab) == "" and lengths_in(tab) == "1 1 1 1"
}

test "the keys work the switch and the lengths, and add no steps as they do" {
  tab = open_tab("/?wash=cdef-3x2-r")
  tab.press_in("Keep time", "space")

  // Measuring also takes this test to Chromium, where a list answers to the keys as it really does.
  expect not tab.overflows_horizontally(css(".lengths"))
  tab.press_in("Length of note 1", "3")
  tab.press("tab")
  tab.press("down")
  expect lengths_in(tab) == "3 2 1 1" and steps(tab) == "Rinse"
  expect tab.is_focused("Length of note 2") and tab.is_enabled("Start the request over")
  tab.press_in("Keep time", "t")
  expect steps(tab) == "Rinse, Rest"
}
