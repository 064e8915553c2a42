import test_tabs { BrowserTab, css, open_tab, wait }
import ../audio/speaker { Speaker }
import ../helpers { Silent, open_phone, pans_in, rings, write_routine }

with test_tabs, Speaker = Silent {}

// Two pans are swapped in four beats, so the lines between beats are at 64, 255, 446, 637 and 828.
fn open_swap() -> BrowserTab {
  tab = open_tab("/")
  for _ in 0..8 { tab.click("Remove a pan") }
  write_routine(tab, "Stack 2, Rinse, Unstack 2, Rinse")
  tab
}

fn drawn(tab: BrowserTab, selector: Str, attribute: Str) -> Text {
  tab.attribute(css(".journeys {selector}"), attribute) else panic("it has no {attribute}")
}

test "a pan's thread waits on its stack, and passes through the sink to the rack" {
  tab = open_swap()

  // The hatch is at 16, the bottom of stack 2 at 117.5, the sink at 138 and the rack at 168.
  expect drawn(tab, ".note-c .thread", "d")
    == "M 64 16 H 64 C 159.5 16 159.5 117.5 255 117.5"
      + " H 446 C 541.5 117.5 541.5 138 637 138 H 637 C 732.5 138 732.5 168 828 168"
  expect drawn(tab, ".start .note-d", "cx") == "255"
  expect drawn(tab, ".finish .note-d", "cx") == "446"
  expect drawn(tab, ".finish .note-c", "cx") == "828"
}

test "the chart marks laps, misses and closing time" {
  tab = open_swap()
  write_routine(tab, "Stack 1")
  expect tab.count(css(".lap")) == 3 and tab.count(css(".beat")) == 7
  expect tab.count(css(".beat.missed")) == 1 and tab.count(css(".beat.closing")) == 4
}

test "dragging across the chart winds the kitchen, until it's let go" {
  tab = open_swap()
  drawing = css(".journeys")
  tab.point_at(drawing, 430.0, 100.0)
  tab.pointer_down()
  expect pans_in(tab, ".pile-two") == "C" and pans_in(tab, ".rack") == "D"
  expect drawn(tab, ".playhead", "d").starts_with("M 446 ")
  tab.point_at(drawing, 5.0, 100.0)
  tab.pointer_up()
  tab.point_at(drawing, 800.0, 100.0)
  expect pans_in(tab, ".hatch") == "C D"
}

test "an interrupted touch stops the winding" {
  tab = open_swap()
  tab.finger_down(css(".journeys"), 260.0, 100.0)
  tab.finger_move(css(".journeys"), 640.0, 100.0)
  tab.cancel_touch()
  tab.point_at(css(".journeys"), 70.0, 100.0)
  expect pans_in(tab, ".sink") == "C"
}

test "a pointer that trembles on one beat while the cycle plays sounds it only once" {
  tab = open_swap()
  tab.point_at(css(".journeys"), 250.0, 100.0)
  tab.press("p")
  tab.pointer_down()
  for x in [252.0, 254.0, 256.0, 258.0] {
    wait(50ms)
    tab.point_at(css(".journeys"), x, 100.0)
  }

  // This counts the sounds that were called off too, since each would be a beat begun again.
  expect Speaker.play_at.calls.count(call => call.args.sound == :ring(:d)) == 1
}

// A phone, scrolled to the chart. Its eight beats end at 159.5, 255, and so on up to 828.
fn open_scale() -> BrowserTab {
  tab = open_phone("cdefgabC-1x2-r-60--11111111-off", frame_rate: 10)
  tab.scroll_by(css(".journeys"), 0.0, 5000.0)
  tab
}

fn open_two_beats_in() -> BrowserTab {
  tab = open_scale()
  for _ in 0..2 { tab.press(".") }
  wait(2500ms)
  tab
}

// Puts a finger on the chart, and slides it through the other points. Says whether that scrolled.
fn swipe(tab: BrowserTab, points: [(F64, F64)]) -> Bool {
  drawing = css(".journeys")
  tab.finger_down(drawing, points[0].0, points[0].1)
  top = tab.bounding_box(drawing).y
  for (x, y) in points[1..] { tab.finger_move(drawing, x, y) }
  tab.finger_up()
  tab.bounding_box(drawing).y != top
}

test "a swipe down from the chart scrolls the page, and the tune goes on in time" {
  set_time_limit(120s)
  tab = open_scale()
  tab.press("p")
  wait(1900ms)
  expect swipe(tab, [(732.0, 20.0), (732.0, 220.0)])
  wait(6500ms)
  expect rings() == "C1 D2 E3 F4 G5 A6 B7 C′8"
}

test "a finger that scrolls keeps the place, one that taps jumps, and one that drags across winds" {
  set_time_limit(120s)
  tab = open_two_beats_in()
  expect swipe(tab, [(732.0, 20.0), (732.0, 220.0)])
  expect pans_in(tab, ".rack") == "C D"

  tab.scroll_by(css(".journeys"), 0.0, 5000.0)
  expect not swipe(tab, [(732.0, 20.0)])
  expect pans_in(tab, ".rack") == "C D E F G A B"

  tab.finger_down(css(".journeys"), 732.0, 20.0)
  tab.finger_move(css(".journeys"), 446.0, 20.0)
  expect pans_in(tab, ".rack") == "C D E F"
  tab.finger_up()
  expect pans_in(tab, ".rack") == "C D E F"
}

test "whichever way a finger sets off from the chart, it never both scrolls and winds" {
  set_time_limit(120s)
  tab = open_two_beats_in()

  // The browser makes up its mind after about 15 pixels, which is 36 in the chart's units.
  reach = each(25.0, 37.0, 90.0)
  var scrolls = 0
  for (across, down) in [(-1.0, 0.0), (0.75, 0.7), (-0.7, 0.75), (0.3, 1.0), (0.7, -0.75)] {
    tab.scroll_by(css(".journeys"), 0.0, 5000.0)
    before = pans_in(tab, ".rack")
    (x, y) = (if before == "C D" { 637.0 } else { 255.0 }, 60.0)
    bend = (x + across * reach, y + down * reach)
    if swipe(tab, [(x, y), bend, (bend.0, 170.0)]) {
      scrolls += 1
      expect pans_in(tab, ".rack") == before
    }
  }

  expect scrolls > 0
}

test "wherever a swipe that scrolls begins, it leaves the place, the tempo and the setup alone" {
  set_time_limit(120s)
  tab = open_two_beats_in()
  (picture, address) = (tab.name_of(css(".scene")), tab.address())
  for part in ["Tempo", "Step forward", "Add Rest", "Remove step 1", "Pan 1: A", css(".journeys")] {
    tab.finger_down(part, 15.0, 10.0)
    top = tab.bounding_box(css("main")).y
    tab.finger_move(part, 15.0, if top < 0.0 { 50.0 } else { -30.0 })
    tab.finger_up()
    wait(1s)
    expect tab.bounding_box(css("main")).y != top
    expect (tab.name_of(css(".scene")), tab.address()) == (picture, address)
  }
}
