import test_tabs { becomes_true, css, open_tab, wait }
import ./helpers { pans_in }

with test_tabs

test "a whole cycle plays through the browser's own audio" {
  set_time_limit(120s)
  tab = open_tab("/")
  tab.click("Play")
  wait(7500ms)
  expect pans_in(tab, ".rack") == "E A D G C C′ E′ A D′ G"
}

test "ten pans fit a phone and a tablet, on every tab" {
  set_time_limit(120s)
  tab = open_tab("/?wash=gdecCfgDEb-2x2-121rabr")
  tab.resize(each(360, 768), 800)
  for title in ["Chef’s tickets", "Variations", "Request a tune"] {
    tab.click(title)
    wait(100ms)
    expect not tab.overflows_horizontally(css("html"))
      and not tab.overflows_horizontally(css(".panel"))
  }
}

test "ten lengths, their offer, the tempo and the help fit a phone" {
  set_time_limit(120s)
  tab = open_tab("/?wash=cdefgabCDE-1x4-r-480-0543216789-1444444444-on")
  width = each(320, 390)
  tab.resize(width, 800)
  expect becomes_true(10s, () => tab.is_visible("Make room and play it"))
  expect tab.is_visible("480") and tab.count(css(".lengths select")) == 10
  for part in ["html", ".panel", ".lengths", ".transport"] {
    expect not tab.overflows_horizontally(css(part))
  }

  tab.click("How it works")
  expect tab.is_visible("Tinkering")
  expect tab.is_visible("Keeping time") and not tab.overflows_horizontally(css("dialog"))
  expect tab.bounding_box(css("dialog")).width <= F64(width)
}

test "every tooltip is on a button, or on something whose button has one too" {
  tab = open_tab("/?wash=dec-1x1-ar")
  tab.click(each("Chef’s tickets", "Variations", "Request a tune"))
  wait(1s)
  expect tab.count(css("button[data-tip]")) > 0
  expect tab.count(css("[data-tip]:not(button)"))
    == tab.count(css("[data-tip]:not(button) > button[data-tip]"))
}

test "nothing that's pressed at random breaks the page" {
  set_time_limit(300s)
  open_tab("/").run_random_steps(60)
}
