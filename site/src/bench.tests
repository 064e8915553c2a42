// Changes that start the cycle again, or are made while paused. carrying_on.tests has the rest.
import test_tabs { css, open_tab, wait }
import ./audio/speaker { Speaker }
import ./helpers { Silent, heard, notes_heard, pans_in, play, remove, write_routine }

with test_tabs, Speaker = Silent {}

test "adding a pan starts the cycle again, and so does retuning one while it's paused" {
  tab = play("cdefg-1x2-r")
  wait(2400ms)
  tab.click("Add a pan")
  expect pans_in(tab, ".rack") == "" and pans_in(tab, ".hatch") == "C D E F G G"
  wait(6500ms)
  expect notes_heard() == "C D C D E F G G"

  tab.click("Pause")
  tab.click("Pan 1: D")
  wait(3s)
  expect pans_in(tab, ".hatch") == "D D E F G G" and tab.is_visible("Play")
}

test "stacks that can't hold what's on them start the cycle again" {
  tab = play("cde-2x2-22rbrbr")
  wait(2400ms)
  tab.click(each("Lower the stacks", "Remove a stack"))
  expect pans_in(tab, ".hatch") == "C D E" and tab.is_visible("Pause")
  wait(500ms)
  expect notes_heard() == ""
}

test "a song, Clear, an offer, a variation or a ticket starts the cycle again" {
  tab = play("cegCEg-1x5-r")
  start = each("Song", "Clear", "Offer", "Variations", "Chef’s tickets")
  tab.click("Pan 6: A")
  tab.click("Backwards")
  if start is "Variations" | "Chef’s tickets" { tab.click(start) }
  wait(2400ms)
  expect pans_in(tab, ".rack") == "C E"
  match start {
    "Song" => tab.type("Song", "Bugle call")
    "Clear" => tab.click("Clear")
    "Offer" => tab.click("Play this routine")
    "Variations" => tab.click("Play E C C′ G A E′")
    else => tab.click("Take a ticket")
  }

  expect tab.count(css(".hatch .pan")) == tab.count(css(".tuner")) and tab.is_visible("Pause")
}

test "clearing the routine while it plays begins a fresh cycle, and goes on playing" {
  tab = open_tab("/")
  tab.click("Play")
  wait(6s)
  write_routine(tab, "Rinse")
  expect pans_in(tab, ".rack") == "" and tab.is_visible("Pause")
  wait(950ms)
  expect pans_in(tab, ".rack") == "C D E"
}

test "Undo and Redo start the cycle again if they change the number of pans" {
  tab = play("cde-1x1-r")
  tab.click("Remove a pan")
  for button in ["Undo", "Redo"] {
    wait(1400ms)
    expect pans_in(tab, ".rack") == "C"
    tab.click(button)
    expect pans_in(tab, ".rack") == ""
  }
}

test "removing a step while it's paused goes to that step's place, in silence" {
  tab = open_tab("/?wash=cdef-1x2-1rar")
  remove(tab, 4)
  wait(2s)
  expect pans_in(tab, ".rack") == "D" and pans_in(tab, ".sink") == "C"
  expect pans_in(tab, ".hatch") == "E F" and tab.is_visible("Play")
  expect heard().is_empty() and Speaker.play_now.calls.is_empty()
}

test "removing a step while it's paused silences the pan in the air, wherever that step was" {
  tab = open_tab("/?wash=cde-1x2-rrr-60--111-off")
  tab.click("Step forward")
  wait(400ms)
  expect pans_in(tab, ".in-the-air") == "C"
  (step, rack) = each((1, ""), (2, "C"), (3, "C D"))
  remove(tab, step)
  wait(2s)
  expect pans_in(tab, ".rack") == rack and heard().is_empty()
}

test "a step that's added while it's paused isn't acted out if the cycle is over before it" {
  tab = open_tab("/?wash=cd-1x1-rr")
  tab.click("Add Rest")
  wait(2s)
  expect pans_in(tab, ".rack") == "C D" and tab.texts(css(".idle")) == ["Rest"]
  expect heard().is_empty() and Speaker.play_now.calls.is_empty()
}
