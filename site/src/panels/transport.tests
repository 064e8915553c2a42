import test_tabs { css, open_tab }
import ../audio/speaker { Speaker }
import ../helpers { Silent, open_phone }

with test_tabs, Speaker = Silent {}

test "the tempo's number is beside its slider" {
  tab = open_tab("/")
  expect tab.texts(css(".tempo .number")) == ["200"]
  tab.type("Tempo", "60")
  expect tab.texts(css(".tempo .number")) == ["60"]
}

test "a finger still sets the tempo, by a tap or while it drags across" {
  set_time_limit(120s)
  tab = open_phone("cdefgabC-1x2-r-60--11111111-off", frame_rate: 10)
  width = tab.bounding_box("Tempo").width
  tab.finger_down("Tempo", width - 2.0, 10.0)
  tab.finger_up()
  expect tab.address().contains("-480-")
  tab.finger_down("Tempo", width - 8.0, 10.0)
  tab.finger_move("Tempo", 0.0, 10.0)
  expect tab.address().contains("-60-")
}

test "a mouse sets the tempo as it drags, even once it has left the slider" {
  set_time_limit(120s)
  tab = open_tab("/?wash=cde-1x2-r")
  slider = tab.bounding_box("Tempo")
  expect tab.value("Tempo") == "200"
  tab.point_at("Tempo", slider.width - 2.0, slider.height / 2.0)
  tab.pointer_down()
  expect tab.address().contains("-480-")
  tab.point_at("Tempo", -40.0, 60.0)
  expect tab.address().contains("-60-")
  tab.pointer_up()
  tab.point_at("Tempo", slider.width / 2.0, slider.height / 2.0)
  expect tab.address().contains("-60-")
}
