// Changes that are made while the cycle plays.
import test_tabs { BrowserTab, open_tab, wait }
import ./audio/speaker { Speaker }
import ./helpers { Silent, notes_heard, pans_in, promised_tune, timed_sounds }

with test_tabs, Speaker = Silent {}

// Plays a link's setup at tempo 60, so that beat 2 runs from 1 s to 2 s, and lands at 1.7 s.
fn play(code: Str) -> BrowserTab {
  tab = open_tab("/?wash={code}")
  tab.set_frame_rate(20)
  tab.type("Tempo", "60")
  tab.click("Play")
  tab
}

// Each note that's heard and its beat, as in "C1 D2", counting on through later cycles. A note
// that's off the beat shows its fraction.
fn rings() -> Text {
  first = Speaker.play_at.calls[0].args.time
  timed_sounds()
    .filter_map(((time, sound)) => {
      beat = ((time - first) / 1000.0 + 1.0).to_fixed(3)
      "{(try sound.note()).label}{beat.strip_suffix(".000") else beat}"
    })
    .join(" ")
}

test "a pan that's retuned ahead of the dishwasher rings its new note in this cycle and the next" {
  tab = play("cdefg-1x2-r")
  wait(1400ms)
  tab.click("Pan 4: A")
  expect pans_in(tab, ".rack") == "C" and pans_in(tab, ".hatch") == "E A G"
  expect promised_tune(tab) == "C D E A G"
  expect Speaker.play_now.calls.map(call => call.args.sound) == [:ring(:a)]
  wait(12s)
  expect rings() == "C1 D2 E3 A4 G5 C9 D10 E11 A12 G13"
}

test "a pan that's retuned in the air lands on time, and rings only its new note" {
  tab = play("cdefg-1x2-r")
  wait(1400ms)
  if each(false, true) { tab.click("Pan 2: A") }
  tab.click("Pan 2: B")
  expect pans_in(tab, ".in-the-air") == "B"
  wait(4s)
  expect rings() == "C1 B2 E3 F4 G5" and pans_in(tab, ".rack") == "C B E F G"
}

test "a pan that's retuned just after it lands doesn't ring again" {
  tab = play("cdefg-1x2-r")
  wait(1900ms)
  tab.click("Pan 2: B")
  expect pans_in(tab, ".rack") == "C B"
  wait(4s)
  expect rings() == "C1 D2 E3 F4 G5"
}

test "retuning a pan in the air doesn't undo a mute" {
  tab = play("cde-1x2-r")
  wait(1400ms)
  tab.click("Mute")
  tab.click("Pan 2: B")
  wait(2s)
  expect notes_heard() == "C"
}

test "adding a pan starts the cycle again, and so does retuning one while it's paused" {
  tab = play("cdefg-1x2-r")
  wait(2400ms)
  tab.click("Add a pan")
  expect pans_in(tab, ".rack") == "" and pans_in(tab, ".hatch") == "C D E F G G"
  wait(6500ms)
  expect notes_heard() == "C D C D E F G G"

  tab.click("Pause")
  tab.click("Pan 1: D")
  wait(3s)
  expect pans_in(tab, ".hatch") == "D D E F G G" and tab.is_visible("Play")
}
