import test_tabs { css, open_tab, wait }
import ./helpers { Silent, pans_in }
import ./rules/notes { spell }
import ./audio/sounds { Sound }

with test_tabs, Speaker = Silent {}

// At the opening tempo, a beat lasts 300 ms. The opening cycle has 24, and then a breath of 4.

test "the picture shows where each pan is" {
  tab = open_tab("/")
  expect pans_in(tab, ".hatch") == "C D E G A G A C′ D′ E′"
  for _ in 0..7 { tab.click("Step forward") }
  wait(5s)
  expect pans_in(tab, ".hatch") == "G A C′ D′ E′"
  expect pans_in(tab, ".pile-one") == "C" and pans_in(tab, ".pile-two") == "G"
  expect pans_in(tab, ".sink") == "D" and pans_in(tab, ".rack") == "E A"
  expect tab.name_of(css(".scene"))
    == "Hatch: G A C′ D′ E′. Stack 1: C. Stack 2: G. Sink: D. Rack: E A."
}

test "each pan is drawn once at every moment, and the cycle comes round again" {
  set_time_limit(120s)
  tab = open_tab("/")
  tab.click("Play")
  always(() => tab.count(css(".scene .pan")) == 10, () => wait(7500ms))
  expect pans_in(tab, ".rack") == "E A D G C C′ E′ A D′ G"
  wait(1900ms)
  expect pans_in(tab, ".rack") == "E" and pans_in(tab, ".pile-one") == "C D"
}

test "a pause lets the pan in the air land, and then nothing moves" {
  tab = open_tab("/")
  tab.click("Play")
  wait(400ms)
  expect pans_in(tab, ".in-the-air") == "D"
  tab.click("Pause")
  wait(5s)
  expect pans_in(tab, ".pile-one") == "C D" and pans_in(tab, ".in-the-air") == ""
  expect pans_in(tab, ".rack") == ""
}

test "stepping stops at the start, and goes round at the end" {
  tab = open_tab("/")
  tab.click("Step back")
  tab.click("Play")
  wait(7600ms)
  tab.click("Pause")
  wait(1s)
  expect tab.count(css(".rack .pan")) == 10
  tab.click("Step back")
  expect pans_in(tab, ".sink") == "G"
  for _ in 0..2 {
    tab.click("Step forward")
    wait(1s)
  }

  expect pans_in(tab, ".pile-one") == "C" and pans_in(tab, ".rack") == ""
  tab.click("Back to the start")
  expect tab.count(css(".hatch .pan")) == 10
}

test "the tempo sets how fast the pans are racked" {
  tab = open_tab("/")
  tab.type("Tempo", "60")
  tab.click("Play")
  wait(2500ms)
  expect pans_in(tab, ".rack") == ""
  wait(500ms)
  expect pans_in(tab, ".rack") == "E"
}

fn heard() -> List<Sound> { Speaker.play_at.calls.map(call => call.args.sound) }

test "the notes are heard in the rack's order, once in each cycle, with the routine's clatter" {
  tab = open_tab("/")
  tab.click("Play")
  wait(16500ms)
  expect spell(heard().filter_map(sound => sound.note()))
    == "E A D G C C′ E′ A D′ G E A D G C C′ E′ A D′ G"
  expect heard()[..9] == [
    :clank(:one), :thump, :clank(:one), :ring(:e), :splash, :clank(:two), :ring(:a), :splash, :plop,
  ]
  expect heard().count(sound => sound == :thump) == 4
}

test "the sounds fall exactly on the beat, even when frames are few" {
  tab = open_tab("/")
  tab.set_frame_rate(13)
  tab.click("Play")
  wait(10s)
  times =
    Speaker.play_at.calls.filter(call => call.args.sound is :ring(_)).map(call => call.args.time)
  beats = times.map(time => ((time - times[0]) / 300.0).to_fixed(2))
  expect beats.join(" ") == "0.00 2.00 5.00 7.00 9.00 12.00 14.00 17.00 19.00 21.00 28.00 30.00"
}

test "pausing and playing again neither drops nor repeats a note" {
  tab = open_tab("/")
  pause = each(0ms, 50ms, 1s)
  for _ in 0..8 {
    tab.click("Play")
    wait(470ms)
    tab.click("Pause")
    wait(pause)
  }

  wait(1s)
  expect spell(heard().filter_map(sound => sound.note())) == pans_in(tab, ".rack")
  expect tab.count(css(".rack .pan")) >= 4
}

test "a muted page plays nothing" {
  tab = open_tab("/")
  tab.click("Mute")
  tab.click("Play")
  wait(2s)
  expect heard().is_empty()
  tab.click("Unmute")
  wait(1s)
  expect not heard().is_empty()
}
