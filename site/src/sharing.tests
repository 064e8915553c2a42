import test_tabs { css, open_tab, wait }
import ./audio/speaker { Speaker }
import ./helpers { Silent, pans_in, promised_tune, steps, write_routine }

with test_tabs, Speaker = Silent {}

test "a reload keeps the work" {
  tab = open_tab("/")
  wait(1s)
  expect tab.address() == "/"
  tab.type("Song", "Bugle call")
  write_routine(tab, "Stack 2, Rinse, Rest")
  wait(1s)
  expect tab.address() == "/?wash=cegCEg-2x4-2rz"
  tab.reload()
  expect pans_in(tab, ".hatch") == "C E G C′ E′ G" and steps(tab) == "Stack 2, Rinse, Rest"
}

test "a copied link has the very latest change, and opens for a friend" {
  tab = open_tab("/?wash=dec-1x1-1ra")
  tab.click("Add Rinse")
  tab.click("Copy link")
  (_, some(query)) = (tab.copied() else "").cut('?') else panic("no link was copied")
  friend = open_tab("/?{query}", browser: "friend")
  expect promised_tune(friend) == "E D C" and steps(friend) == "Stack 1, Rinse, Unstack 1, Rinse"
  expect friend.is_visible("Hot Cross Buns")
}

test "a damaged link says so, and opens the usual kitchen" {
  tab = open_tab("/?wash=cde-9x9-r")
  expect tab.has_text(css(".toast"), "That link is damaged")
  expect tab.value("Song") == "Two climbs"
}

test "a routine stops growing at its limit" {
  tab = open_tab("/?wash=c-1x1-{"z".repeat(119)}")
  tab.click("Add Rinse")
  expect tab.is_disabled("Add Rest") and tab.is_visible("A routine can have up to 120 steps.")
  expect tab.is_visible("120 steps, on a loop")
}
