import test_tabs { css, open_tab }

with test_tabs

test "the picture shows where each pan is" {
  tab = open_tab("/")
  expect tab.texts(css(".hatch .pan")).join(" ") == "C D E G A G A C′ D′ E′"
  for _ in 0..7 { tab.click("One step") }
  expect tab.texts(css(".hatch .pan")).join(" ") == "G A C′ D′ E′"
  expect tab.texts(css(".pile-one .pan")) == ["C"] and tab.texts(css(".pile-two .pan")) == ["G"]
  expect tab.texts(css(".sink .pan")) == ["D"] and tab.texts(css(".rack .pan")) == ["E", "A"]
  expect tab.name_of(css(".scene"))
    == "Hatch: G A C′ D′ E′. Stack 1: C. Stack 2: G. Sink: D. Rack: E A."
}
