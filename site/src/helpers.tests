// What the page tests share.
import test_tabs { BrowserTab, css, open_blank_tab, open_tab, wait }
import ./audio/sounds { Sound }
import ./audio/speaker { Speaker }
import ./rules/kitchen { Pan }
import ./rules/notes { Note, spell }

// Plays a link's setup at tempo 60, so that beat 2 runs from 1 s to 2 s, and lands at 1.7 s.
pub fn play(code: Str) -> BrowserTab {
  tab = open_tab("/?wash={code}")
  tab.set_frame_rate(20)
  tab.type("Tempo", "60")
  tab.click("Play")
  tab
}

// Opens a link on a phone's touch screen.
pub fn open_phone(code: Str, frame_rate: Int = 60) -> BrowserTab {
  tab = open_blank_tab()
  tab.add_touch_screen()
  tab.resize(390, 844)
  tab.set_frame_rate(frame_rate)
  tab.visit("/?wash={code}")
  tab
}

// The notes of the pans that are drawn in one part of the picture, such as ".rack".
pub fn pans_in(tab: BrowserTab, place: Str) -> Text { tab.texts(css("{place} .pan")).join(" ") }

pub fn steps(tab: BrowserTab) -> Text { tab.texts(css(".step .name")).join(", ") }

// The tune that the page says the routine rings.
pub fn promised_tune(tab: BrowserTab) -> Text { tab.texts(css(".outcome .dot")).join(" ") }

// Replaces the routine with steps such as "Stack 1, Rinse".
pub fn write_routine(tab: BrowserTab, routine: Str) {
  if tab.is_enabled("Clear") { tab.click("Clear") }
  for step in routine.split_text(", ") { tab.click("Add {step}") }
}

// Steps count from 1. A click on one needs a layout, which would move a test to Chromium.
pub fn remove(tab: BrowserTab, step: Int) { tab.press_in("Remove step {step}", "space") }

// A speaker that makes no sound. A test reads its calls to learn what would have been heard.
pub data Silent {}

pub Silent is Speaker {
  fn wake(self) {}

  fn play_now(self, _sound: Sound) {}

  fn play_at(self, _sound: Sound, _time: F64, _pan: Pan?) {}

  fn call_off_after(self, _time: F64) {}

  fn retune_after(self, _time: F64, _melody: [Note]) {}
}

// The sounds that weren't called off, as they were last tuned, in the order that they're due. That
// needn't be the order that they were sent in.
pub fn timed_sounds() -> List<(F64, Sound)> {
  (call_offs, retunings) = (Speaker.call_off_after.calls, Speaker.retune_after.calls)
  var kept = List<(F64, Sound)>()
  for sent in Speaker.play_at.calls {
    (time, sound) = (sent.args.time, sent.args.sound)
    if call_offs.any(off => off.start_index > sent.start_index and time > off.args.time) {
      continue
    }

    retuning =
      retunings.last_where(call => call.start_index > sent.start_index and time > call.args.time)
    if sound is :ring(_) and sent.args.pan is some(pan) and retuning is some(call) {
      kept.push((time, :ring(call.args.melody[pan])))
    } else {
      kept.push((time, sound))
    }
  }

  kept.sorted_by(entry => entry.0)
}

pub fn heard() -> List<Sound> { timed_sounds().map(entry => entry.1) }

pub fn notes_heard() -> Text { spell(heard().filter_map(sound => sound.note())) }

// Each note that's heard and its beat, as in "C1 D2", counting on through later cycles. A note
// that's off the beat shows its fraction.
pub fn rings(tempo: Int = 60) -> Text {
  // Beat 1 always sends a sound, and keeps its number even if that's called off.
  first = Speaker.play_at.calls[0].args.time
  timed_sounds()
    .filter_map(((time, sound)) => {
      beat = ((time - first) * F64(tempo) / 60_000.0 + 1.0).to_fixed(3)
      "{(try sound.note()).label}{beat.strip_suffix(".000") else beat}"
    })
    .join(" ")
}

pub fn requested(tab: BrowserTab) -> Text { tab.texts(css(".wanted .dot")).join(" ") }

// Taps pans such as "2, E; 1, C" into the request.
pub fn pick(tab: BrowserTab, pans: Str) {
  for pan in pans.split_text("; ") { tab.click("Request pan {pan}") }
}

// The lengths that are shown, such as "2 1 1".
pub fn lengths_in(tab: BrowserTab) -> Text {
  List
    .filled_by(tab.count(css(".lengths select")), i => tab.value("Length of note {i + 1}"))
    .join(" ")
}

pub fn set_lengths(tab: BrowserTab, lengths: Str) {
  for i, length in lengths.split(' ').list() { tab.type("Length of note {i + 1}", length) }
}

pub fn tempo_in(tab: BrowserTab) -> Text { tab.texts(css(".tempo .number")).join("") }

// Asks for C F E D with a long C, which one stack of two can ring at pace 2.
pub fn open_timed_request() -> BrowserTab {
  tab = open_tab("/?wash=cdef-1x2-r")
  pick(tab, "1, C; 4, F; 3, E; 2, D")
  tab.click("Keep time")
  set_lengths(tab, "2 1 1 1")
  wait(1s)
  tab
}
