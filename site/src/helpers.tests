// What the page tests share.
import test_tabs { BrowserTab, css }
import ./audio/sounds { Sound }
import ./audio/speaker { Speaker }

// The notes of the pans that are drawn in one part of the picture, such as ".rack".
pub fn pans_in(tab: BrowserTab, place: Str) -> Text { tab.texts(css("{place} .pan")).join(" ") }

pub fn steps(tab: BrowserTab) -> Text { tab.texts(css(".step .name")).join(", ") }

// The tune that the page says the routine rings.
pub fn promised_tune(tab: BrowserTab) -> Text { tab.texts(css(".outcome .dot")).join(" ") }

// Replaces the routine with steps such as "Stack 1, Rinse".
pub fn write_routine(tab: BrowserTab, routine: Str) {
  if tab.is_enabled("Clear") { tab.click("Clear") }
  for step in routine.split_text(", ") { tab.click("Add {step}") }
}

// A speaker that makes no sound. A test reads its calls to learn what would have been heard.
pub data Silent {}

pub Silent is Speaker {
  fn wake(self) {}

  fn play_now(self, _sound: Sound) {}

  fn play_at(self, _sound: Sound, _time: F64) {}

  fn call_off_after(self, _time: F64) {}
}
