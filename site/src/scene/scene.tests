import test_tabs { BrowserTab, css, open_tab, wait }
import ../audio/speaker { Speaker }
import ../helpers { Silent }

with test_tabs, Speaker = Silent {}

// Where the pan with this note is drawn, as "X Y".
fn spot(tab: BrowserTab, note: Str) -> Text {
  transform = tab.attribute(css(".pan.note-{note}"), "transform") else panic("it has no transform")
  (transform.strip_prefix("translate(") else panic("its transform has another form")).cut(')').0
}

test "each pan is drawn on its own hook, level or place in the queue" {
  tab = open_tab("/?wash=cdefgabC-2x3-112rr2b")
  for _ in 0..7 { tab.click("Step forward") }
  wait(3s)
  expect ["c", "d"].map(note => spot(tab, note)) == ["174 392", "174 359"]
  expect spot(tab, "e") == "330 392"
  expect ["f", "g"].map(note => spot(tab, note)) == ["562 118", "604.5 118"]
  expect spot(tab, "a") == "858 340"
  expect ["b", "high_c"].map(note => spot(tab, note)) == ["311 128", "353.5 128"]
}

test "there's a frame for each stack with room for its height, and a hook for each pan" {
  tab = open_tab("/?wash=cdefg-3x4-")
  expect tab.count(css(".scene .frame")) == 3 and tab.count(css(".scene .notch")) == 9
  expect tab.count(css(".scene .hook")) == 5
}
