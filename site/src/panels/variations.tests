import test_tabs { BrowserTab, css, open_tab, wait }
import ../audio/speaker { Speaker }
import ../helpers { Silent, pans_in, steps }

with test_tabs, Speaker = Silent {}

fn open_variations() -> BrowserTab {
  tab = open_tab("/")
  tab.type("Song", "Bugle call")
  tab.click("Variations")
  wait(1s)
  tab
}

test "a variation is drawn as its tune goes, and plays when it's picked" {
  tab = open_variations()
  card = `[aria-label="Play E C C′ G G E′"]`
  expect tab.attribute(css("{card} polyline"), "points") == "6,34 33,42 61,14 88,26 116,26 144,6"

  tab.click(css(card))
  wait(4s)
  expect steps(tab) == "Stack 1, Rinse, Unstack 1, Rinse"
  expect pans_in(tab, ".rack") == "E C C′ G G E′"
  expect tab.count(css(".variation[aria-pressed=true]")) == 1
  expect tab.attribute(css(card), "aria-pressed") == "true"
}

test "the gallery follows the melody, down to one with no variations" {
  tab = open_variations()
  for _ in 0..4 { tab.click("Remove a pan") }
  expect tab.count(css(".variation")) == 0
  wait(1s)
  expect tab.count(css(".variation")) == 1 and tab.is_visible("Play E C")

  tab.click("Pan 2: C")
  wait(1s)
  expect tab.is_visible("These pans only ring one way. Give the melody some different notes.")
}

test "the gallery follows the stacks" {
  tab = open_tab("/?wash=cde-2x1-r")
  tab.click("Variations")
  wait(1s)
  expect tab.count(css(".variation")) == 5 and tab.is_visible("Play E C D")

  // One stack of one pan can't hold two back, so the E can no longer come first.
  tab.click("Remove a stack")
  wait(1s)
  expect tab.count(css(".variation")) == 3 and not tab.is_visible("Play E C D")
}
