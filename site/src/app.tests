import test_tabs { open_tab, wait }
import ./helpers { pans_in }

with test_tabs

test "a whole cycle plays through the browser's own audio" {
  set_time_limit(120s)
  tab = open_tab("/")
  tab.click("Play")
  wait(7500ms)
  expect pans_in(tab, ".rack") == "E A D G C C′ E′ A D′ G"
}
