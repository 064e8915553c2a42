import test_tabs { css }
import ../audio/speaker { Speaker }
import ../helpers { Silent, open_phone, pans_in }

with test_tabs, Speaker = Silent {}

// A test can't set the page coasting. With a second finger down, the first makes no click either.
test "a finger that lifts without a click sets the tempo, and leaves Journeys alone" {
  set_time_limit(120s)
  tab = open_phone("cdefgabC-1x2-r-60--11111111-off", frame_rate: 10)
  for (control, x) in [
    ("Tempo", tab.bounding_box("Tempo").width - 2.0),
    (css(".journeys"), 732.0),
  ] {
    tab.finger_down(control, x, 10.0)
    tab.finger_down(control, x, 12.0, finger: 2)
    tab.finger_up(finger: 2)
    tab.finger_up()
  }

  expect tab.address().contains("-480-") and pans_in(tab, ".rack") == ""
}
