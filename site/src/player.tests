import test_tabs { becomes_true, css, open_tab, wait }
import ./helpers { Silent, heard, notes_heard, pans_in, rings }

with test_tabs, Speaker = Silent {}

// At the opening tempo, a beat lasts 300 ms. The opening cycle has 24, and then a breath of 4.

test "the picture shows where each pan is" {
  tab = open_tab("/")
  expect pans_in(tab, ".hatch") == "C D E G A G A C′ D′ E′"
  for _ in 0..7 { tab.click("Step forward") }
  wait(5s)
  expect pans_in(tab, ".hatch") == "G A C′ D′ E′"
  expect pans_in(tab, ".pile-one") == "C" and pans_in(tab, ".pile-two") == "G"
  expect pans_in(tab, ".sink") == "D" and pans_in(tab, ".rack") == "E A"
  expect tab.name_of(css(".scene"))
    == "Hatch: G A C′ D′ E′. Stack 1: C. Stack 2: G. Sink: D. Rack: E A."
}

test "each pan is drawn once at every moment, and the cycle comes round again" {
  set_time_limit(120s)
  tab = open_tab("/")
  tab.click("Play")
  always(() => tab.count(css(".scene .pan")) == 10, () => wait(7500ms))
  expect pans_in(tab, ".rack") == "E A D G C C′ E′ A D′ G"
  wait(1900ms)
  expect pans_in(tab, ".rack") == "E" and pans_in(tab, ".pile-one") == "C D"
}

test "a pause lets the pan in the air land, and then nothing moves" {
  tab = open_tab("/")
  tab.click("Play")
  wait(400ms)
  expect pans_in(tab, ".in-the-air") == "D"
  tab.click("Pause")
  wait(5s)
  expect pans_in(tab, ".pile-one") == "C D" and pans_in(tab, ".in-the-air") == ""
  expect pans_in(tab, ".rack") == ""
}

test "stepping stops at the start, and goes round at the end" {
  tab = open_tab("/")
  tab.click("Step back")
  tab.click("Play")
  wait(7600ms)
  tab.click("Pause")
  wait(1s)
  expect tab.count(css(".rack .pan")) == 10
  tab.click("Step back")
  expect pans_in(tab, ".sink") == "G"
  for _ in 0..2 {
    tab.click("Step forward")
    wait(1s)
  }

  expect pans_in(tab, ".pile-one") == "C" and pans_in(tab, ".rack") == ""
  tab.click("Back to the start")
  expect tab.count(css(".hatch .pan")) == 10
}

test "the tempo sets how fast the pans are racked" {
  tab = open_tab("/")
  tab.type("Tempo", "60")
  tab.click("Play")
  wait(2500ms)
  expect pans_in(tab, ".rack") == ""
  wait(500ms)
  expect pans_in(tab, ".rack") == "E"
}

test "the notes are heard in the rack's order, once in each cycle, with the routine's clatter" {
  tab = open_tab("/")
  tab.click("Play")
  wait(16500ms)
  expect notes_heard() == "E A D G C C′ E′ A D′ G E A D G C C′ E′ A D′ G"
  expect heard()[..9] == [
    :clank(:one), :thump, :clank(:one), :ring(:e), :splash, :clank(:two), :ring(:a), :splash, :plop,
  ]
  expect heard().count(sound => sound == :thump) == 4
}

test "the sounds fall exactly on the beat, even when frames are few" {
  tab = open_tab("/")
  tab.set_frame_rate(13)
  tab.click("Play")
  wait(10s)
  expect rings(tempo: 200) == "E3 A5 D8 G10 C12 C′15 E′17 A20 D′22 G24 E31 A33"
}

test "slow frames lose no note, even at the fastest tempo" {
  set_time_limit(120s)
  tab = open_tab("/")
  tab.set_frame_rate(each(1, 3, 8))
  tab.type("Tempo", "{fastest}")
  tab.click("Play")
  expect becomes_true(2m, () => heard().count(sound => sound is :ring(_)) >= 20)
  expect notes_heard() == "E A D G C C′ E′ A D′ G E A D G C C′ E′ A D′ G"
}

test "slow frames lose no note when the beats are stepped through" {
  tab = open_tab("/?wash=cdefg-1x1-r")
  tab.set_frame_rate(1)
  tab.type("Tempo", "{fastest}")
  for _ in 0..4 { tab.click("Step forward") }
  wait(10s)
  expect notes_heard() == "C D E F" and pans_in(tab, ".rack") == "C D E F"
}

test "stepping faster than the beat racks the last pan before the next cycle begins" {
  tab = open_tab("/?wash=cde-1x1-r")
  for _ in 0..4 {
    tab.click("Step forward")
    wait(120ms)
  }

  wait(5s)
  expect notes_heard() == "C D E" and pans_in(tab, ".rack") == "C D E"
}

test "steps that are typed faster than the beat are all heard" {
  tab = open_tab("/?wash=cde-1x1-")
  for key in ["1", "r", "q", "r"] {
    tab.press(key)
    wait(100ms)
  }

  wait(1s)
  expect heard() == [:clank(:one), :thump, :ring(:d), :splash, :plop, :ring(:c), :splash]
}

// The D's sound is timed as its slow beat begins, and the quick beats after it once overtook it.
test "raising the tempo in the middle of a beat keeps the notes in order" {
  tab = open_tab("/?wash=cdefgab-1x1-r")
  tab.type("Tempo", "60")
  tab.click("Play")
  wait(1100ms)
  tab.type("Tempo", "480")
  wait(1700ms)
  expect notes_heard() == "C D E F G A B"
}

test "a hidden tab holds its place, and goes on from there" {
  tab = open_tab("/?wash=cdefgab-1x1-r")
  tab.click("Play")
  wait(750ms)
  tab.hide()
  wait(1m)
  tab.show()
  wait(30ms)
  expect notes_heard() == "C D E"
  wait(1500ms)
  expect notes_heard() == "C D E F G A B"
}

test "pausing and playing again neither drops nor repeats a note" {
  tab = open_tab("/")
  pause = each(0ms, 50ms, 1s)
  for _ in 0..8 {
    tab.click("Play")
    wait(470ms)
    tab.click("Pause")
    wait(pause)
  }

  wait(1s)
  expect notes_heard() == pans_in(tab, ".rack")
  expect tab.count(css(".rack .pan")) >= 4
}

test "a muted page plays nothing" {
  tab = open_tab("/")
  tab.click("Mute")
  tab.click("Play")
  tab.click("Pan 1: F")
  wait(2s)
  expect heard().is_empty() and Speaker.play_now.calls.is_empty()
  tab.click("Unmute")
  wait(1s)
  expect not heard().is_empty()
}
