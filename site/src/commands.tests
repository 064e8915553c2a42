import test_tabs { open_tab, wait }
import ./audio/speaker { Speaker }
import ./helpers { Silent, pans_in, steps }

with test_tabs, Speaker = Silent {}

test "a routine can be typed, corrected and played" {
  tab = open_tab("/?wash=cde-2x2-")
  for key in ["backspace", "1", "2", "3", "e", "r", "q", "w", "t", "t", "backspace"] {
    tab.press(key)
  }

  expect steps(tab) == "Stack 1, Stack 2, Rinse, Unstack 1, Unstack 2, Rest"
  tab.press("ctrl+z")
  expect steps(tab).ends_with("Rest, Rest")
  tab.press("ctrl+shift+z")
  expect steps(tab).ends_with("Unstack 2, Rest")

  tab.press(".")
  wait(1s)
  expect pans_in(tab, ".pile-one") == "C"
  tab.press(",")
  expect pans_in(tab, ".pile-one") == ""
  tab.press("p")
  expect tab.is_visible("Pause")
}

test "the keys do nothing behind the help" {
  tab = open_tab("/?wash=cde-2x2-r")
  tab.click("How it works")
  expect tab.is_visible("Remove the last step")
  tab.press("1")
  tab.click("Back to the sink")
  expect steps(tab) == "Rinse" and not tab.is_visible("Remove the last step")
}
