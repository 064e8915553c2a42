import test_tabs { BrowserTab, css, open_tab, wait }
import ../audio/speaker { Speaker }
import ../helpers { Silent, pans_in, promised_tune, steps }
import ../rules/notes { spell }

with test_tabs, Speaker = Silent {}

fn requested(tab: BrowserTab) -> Text { tab.texts(css(".wanted .dot")).join(" ") }

fn open_bugle_call() -> BrowserTab {
  tab = open_tab("/")
  tab.type("Song", "Bugle call")
  tab
}

fn pick(tab: BrowserTab, pans: Str) {
  for pan in pans.split_text("; ") { tab.click("Request pan {pan}") }
}

test "a tune that's tapped in gets a routine, which is heard to ring it" {
  tab = open_bugle_call()
  pick(tab, "2, E; 1, C; 4, C′; 3, G; 6, G")
  expect tab.is_visible("1 pan still to choose.")
  pick(tab, "5, E′")
  expect requested(tab) == "E C C′ G G E′"
  wait(1s)
  expect tab.has_text(css(".reply"), "Found a routine of 4 steps. Done in 3 laps, with no misses.")
  expect tab.name_of(css(".reply .strip")) == "Stack 1, Rinse, Unstack 1, Rinse"

  tab.click("Play this routine")
  wait(4s)
  expect steps(tab) == "Stack 1, Rinse, Unstack 1, Rinse"
  expect pans_in(tab, ".rack") == "E C C′ G G E′"
  expect spell(Speaker.play_at.calls.filter_map(call => call.args.sound.note())) == "E C C′ G G E′"
}

test "tapping a pan again takes it out, and withdraws the offer" {
  tab = open_bugle_call()
  tab.click("Backwards")
  wait(1s)
  expect requested(tab) == "G E′ C′ G E C" and tab.is_visible("Play this routine")
  pick(tab, "4, C′")
  expect requested(tab) == "G E′ G E C" and not tab.is_visible("Play this routine")
  tab.click("Start the request over")
  expect tab.is_visible("6 pans still to choose.")
}

test "the ready-made orders are what they say" {
  tab = open_bugle_call()
  tab.click("Rising")
  expect requested(tab) == "C E G G C′ E′"
  tab.click("Falling")
  expect requested(tab) == "E′ C′ G G E C"
  tab.click("Shuffle")
  expect tab.texts(css(".wanted .dot")).sorted() == ["C", "C′", "E", "E′", "G", "G"]
  expect requested(tab) != "C E G C′ E′ G"
}

test "an impossible tune says why, and offers the room that it needs" {
  tab = open_tab("/")
  tab.click("Backwards")
  wait(1s)
  expect tab.has_text(
    css(".reply"),
    "That can’t be done with 2 stacks of height 4. Every routine is stuck by note 1, the E′.",
  )
  expect tab.has_text(css(".reply"), "With 2 stacks of height 5, it takes")
  tab.click("Make room and play it")
  expect tab.texts(css(".counter output")) == ["10", "2", "5"]
  expect promised_tune(tab) == "E′ D′ C′ A G A G E D C"
}

test "an offer is never left standing for other stacks, another tune or another melody" {
  tab = open_bugle_call()
  tab.click("Backwards")
  wait(1s)
  tab.click("Remove a stack")
  expect tab.is_visible("Looking for a routine…") and not tab.is_visible("Play this routine")

  // This asks again while the last search is still running. One stack would leave C′ under E′.
  tab.click("Rising")
  wait(1s)
  expect tab.has_text(css(".reply"), "Every routine is stuck by note 5, the C′.")
  tab.click("Make room and play it")
  expect promised_tune(tab) == "C E G G C′ E′"

  tab.click("Remove a pan")
  wait(1s)
  expect requested(tab) == "" and tab.count(css(".reply button")) == 0
}

test "going straight to another tune withdraws the offer until that tune's is found" {
  tab = open_bugle_call()
  tab.click("Backwards")
  wait(1s)
  expect tab.is_visible("Play this routine")
  tab.click("Rising")
  expect tab.is_visible("Looking for a routine…") and not tab.is_visible("Play this routine")
  wait(1s)
  tab.click("Play this routine")
  expect promised_tune(tab) == "C E G G C′ E′"
}

test "a request follows its pans through any melody of the same size, and through Undo" {
  tab = open_tab("/?wash=cdefgabC-2x4-r")
  pick(tab, "3, E; 1, C")
  tab.click("Pan 3: B")
  expect requested(tab) == "B C"
  tab.type("Song", "Westminster chimes")
  expect requested(tab) == "G A"

  // Undo takes back the song, and not the order that was chosen after it.
  tab.click("Backwards")
  wait(1s)
  tab.click("Undo")
  expect requested(tab) == "C′ B A G F B D C" and not tab.is_visible("Play this routine")
  wait(1s)
  tab.click("Play this routine")
  expect promised_tune(tab) == "C′ B A G F B D C"
}

test "any change in the number of pans empties the request for good" {
  tab = open_tab("/?wash=cdef-1x2-r")
  for change in ["Add a pan", "Remove a pan", "Undo", "Redo"] {
    tab.click("Backwards")
    tab.click(change)
    expect requested(tab) == ""
  }

  tab.click("Backwards")
  tab.type("Song", "Bugle call")
  tab.click("Undo")
  expect tab.is_visible("4 pans still to choose.")
}
