import test_tabs { BrowserTab, css, open_tab, wait }
import ../audio/speaker { Speaker }
import ../helpers { Silent, pans_in, write_routine }

with test_tabs, Speaker = Silent {}

// Two pans are swapped in four beats, so the lines between beats are at 64, 255, 446, 637 and 828.
fn open_swap() -> BrowserTab {
  tab = open_tab("/")
  for _ in 0..8 { tab.click("Remove a pan") }
  write_routine(tab, "Stack 2, Rinse, Unstack 2, Rinse")
  tab
}

fn drawn(tab: BrowserTab, selector: Str, attribute: Str) -> Text {
  tab.attribute(css(".journeys {selector}"), attribute) else panic("it has no {attribute}")
}

test "a pan's thread waits on its stack, and passes through the sink to the rack" {
  tab = open_swap()

  // The hatch is at 16, the bottom of stack 2 at 117.5, the sink at 138 and the rack at 168.
  expect drawn(tab, ".note-c .thread", "d")
    == "M 64 16 H 64 C 159.5 16 159.5 117.5 255 117.5"
      + " H 446 C 541.5 117.5 541.5 138 637 138 H 637 C 732.5 138 732.5 168 828 168"
  expect drawn(tab, ".start .note-d", "cx") == "255"
  expect drawn(tab, ".finish .note-d", "cx") == "446"
  expect drawn(tab, ".finish .note-c", "cx") == "828"
}

test "the chart marks laps, misses and closing time" {
  tab = open_swap()
  write_routine(tab, "Stack 1")
  expect tab.count(css(".lap")) == 3 and tab.count(css(".beat")) == 7
  expect tab.count(css(".beat.missed")) == 1 and tab.count(css(".beat.closing")) == 4
}

test "dragging across the chart winds the kitchen, until it's let go" {
  tab = open_swap()
  drawing = css(".journeys")
  tab.point_at(drawing, 430.0, 100.0)
  tab.pointer_down()
  expect pans_in(tab, ".pile-two") == "C" and pans_in(tab, ".rack") == "D"
  expect drawn(tab, ".playhead", "d").starts_with("M 446 ")
  tab.point_at(drawing, 5.0, 100.0)
  tab.pointer_up()
  tab.point_at(drawing, 800.0, 100.0)
  expect pans_in(tab, ".hatch") == "C D"
}

test "an interrupted touch stops the winding" {
  tab = open_swap()
  tab.finger_down(css(".journeys"), 640.0, 100.0)
  tab.cancel_touch()
  tab.point_at(css(".journeys"), 70.0, 100.0)
  expect pans_in(tab, ".sink") == "C"
}

test "a pointer that trembles on one beat while the cycle plays sounds it only once" {
  tab = open_swap()
  tab.point_at(css(".journeys"), 250.0, 100.0)
  tab.press("p")
  tab.pointer_down()
  for x in [252.0, 254.0, 256.0, 258.0] {
    wait(50ms)
    tab.point_at(css(".journeys"), x, 100.0)
  }

  expect Speaker.play_at.calls.count(call => call.args.sound == :ring(:d)) == 1
}
