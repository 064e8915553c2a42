import test_tabs { css, open_tab, wait }
import ../audio/speaker { Speaker }
import ../helpers { Silent, pans_in, promised_tune, write_routine }

with test_tabs, Speaker = Silent {}

test "tuning a pan rings it, and changes the hatch and the tune" {
  tab = open_tab("/")
  tab.click("Pan 3: F")
  expect Speaker.play_now.calls.map(call => call.args.sound) == [:ring(:f)]
  expect pans_in(tab, ".hatch") == "C D F G A G A C′ D′ E′"
  expect promised_tune(tab) == "F A D G C C′ E′ A D′ G"
  expect tab.value("Song") == ""

  tab.click("Undo")
  expect tab.is_checked("Pan 3: E") and tab.value("Song") == "Two climbs"
}

test "a melody has from one pan to ten" {
  tab = open_tab("/")
  expect tab.is_disabled("Add a pan")
  tab.type("Song", "Bugle call")
  tab.click("Add a pan")
  expect pans_in(tab, ".hatch") == "C E G C′ E′ G G"
  for _ in 0..6 { tab.click("Remove a pan") }
  expect pans_in(tab, ".hatch") == "C" and tab.is_disabled("Remove a pan")
  expect promised_tune(tab) == "C"
}

test "a shorter melody can be chosen while a longer one is on the rack" {
  tab = open_tab("/")
  tab.click("Play")
  wait(7s)
  tab.type("Song", "Bugle call")
  expect pans_in(tab, ".hatch") == "C E G C′ E′ G" and pans_in(tab, ".rack") == ""
}

test "a stack takes no more pans than its height" {
  tab = open_tab("/")
  tab.click("Lower the stacks")
  tab.click("Lower the stacks")
  expect tab.texts(css(".counter output")) == ["10", "2", "2"]
  write_routine(tab, "Stack 1, Stack 1, Stack 1")
  wait(1s)
  expect pans_in(tab, ".pile-one") == "C D" and tab.is_visible("Step 3 misses: that stack is full.")
}

test "the steps for a stack that's removed are kept, and miss" {
  tab = open_tab("/")
  tab.click("Remove a stack")
  expect tab.texts(css(".idle")) == ["Stack 2", "Unstack 2"] and not tab.is_visible("Add Stack 2")
  tab.click("Add a stack")
  expect tab.count(css(".idle")) == 0 and tab.is_visible("Add Stack 2")
  tab.click("Add a stack")
  expect tab.is_disabled("Add a stack") and tab.is_visible("Add Unstack 3")
}
