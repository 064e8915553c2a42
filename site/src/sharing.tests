import test_tabs { BrowserTab, css, open_tab, wait }
import ./audio/listening { concert_pitches, samples_in, strength }
import ./audio/speaker { Speaker }
import ./helpers {
  Silent, lengths_in, open_timed_request, pans_in, promised_tune, requested, steps, tempo_in,
  write_routine,
}
import ./rules/notes { Note }

with test_tabs, Speaker = Silent {}

test "a reload keeps the work" {
  tab = open_tab("/")
  wait(1s)
  expect tab.address() == "/"
  tab.type("Song", "Bugle call")
  write_routine(tab, "Stack 2, Rinse, Rest")
  wait(1s)
  expect tab.address() == "/?wash=cegCEg-2x4-2rz"
  tab.reload()
  expect pans_in(tab, ".hatch") == "C E G C′ E′ G" and steps(tab) == "Stack 2, Rinse, Rest"
}

test "a reload straight after typing a routine keeps it" {
  tab = open_tab("/?wash=cde-1x1-")
  for key in ["1", "r", "q", "r"] {
    tab.press(key)
    wait(250ms)
  }

  tab.reload()
  expect steps(tab) == "Stack 1, Rinse, Unstack 1, Rinse"
}

table Change | label: Str {
  step       | "Add Rinse"
  removal    | "Remove step 1"
  clearing   | "Clear"
  note       | "Pan 1: G"
  pan        | "Add a pan"
  stack      | "Add a stack"
  height     | "Raise the stacks"
  undo       | "Undo"
  redo       | "Redo"
}

fn work_in(tab: BrowserTab) -> (Text, Text, List<Text>) {
  (steps(tab), promised_tune(tab), tab.texts(css(".counter output")))
}

test "whatever is changed, and however soon the reload comes, the work is as it was left" {
  set_time_limit(120s)
  tab = open_tab("/?wash=cde-1x1-1r")
  tab.set_frame_rate(4)
  pause = each(0ms, 400ms)
  for change in Change.all[..each(1..=Change.all.size)] {
    wait(pause)
    tab.click(change.label)
  }

  left = work_in(tab)
  tab.reload()
  expect work_in(tab) == left
}

// Safari refuses a page that changes its address over 100 times in 30 seconds.
test "a key that's held down doesn't flood the address, which catches up when it's let go" {
  set_time_limit(120s)
  tab = open_tab("/?wash=c-1x1-")
  tab.set_frame_rate(4)
  pause = each(30ms, 250ms)
  var addresses = Set<Text>()
  for _ in 0..120 {
    tab.press("t")
    wait(pause)
    addresses.add(tab.address())
  }

  wait(500ms)
  expect addresses.size <= 100 and tab.address() == "/?wash=c-1x1-{"z".repeat(120)}"
}

test "a copied link has the very latest change, and opens for a friend" {
  tab = open_tab("/?wash=dec-1x1-1ra")
  tab.click("Add Rinse")
  tab.click("Copy link")
  (_, some(query)) = (tab.copied() else "").cut('?') else panic("no link was copied")
  friend = open_tab("/?{query}", browser: "friend")
  expect promised_tune(friend) == "E D C" and steps(friend) == "Stack 1, Rinse, Unstack 1, Rinse"
  expect friend.is_visible("Hot Cross Buns")
}

test "a damaged link says so, and opens the usual kitchen" {
  tab = open_tab("/?wash=cde-9x9-r")
  expect tab.has_text(css(".toast"), "That link is damaged")
  expect tab.value("Song") == "Two climbs"
}

test "so does one whose tempo or request is damaged" {
  ending = each("999-20-114-on", "9007199254740993-20-114-on", "260-22-114-on", "260-20-115-on")
  tab = open_tab("/?wash=cde-1x1-r-{ending}")
  expect tab.has_text(css(".toast"), "That link is damaged") and tab.value("Song") == "Two climbs"
  expect request_in(tab) == ("200", "", "", false)
}

fn request_in(tab: BrowserTab) -> (Text, Text, Text, Bool) {
  (tempo_in(tab), requested(tab), lengths_in(tab), tab.is_checked("Keep time"))
}

test "a reload and a link keep the tempo and the request, and play their own routine" {
  tab = open_timed_request()
  offer = tab.name_of(css(".reply .strip"))
  tab.type("Tempo", "260")
  tab.click("Copy link")
  (_, some(query)) = (tab.copied() else "").cut('?') else panic("no link was copied")
  tab.reload()
  for opened in [tab, open_tab("/?{query}", browser: "friend")] {
    wait(1s)
    expect request_in(opened) == ("260", "C F E D", "2 1 1 1", true)
    expect opened.name_of(css(".reply .strip")) == offer and steps(opened) == "Rinse"
    expect opened.value("Tempo") == "260"
  }
}

test "each change to a request outlasts a reload, finished or not" {
  set_time_limit(120s)
  tab = open_timed_request()
  for control in ["Request pan 4, F", "Keep time", "Keep time", "Pan 1: G", "Shuffle"] {
    tab.click(control)
    left = request_in(tab)
    tab.reload()
    expect request_in(tab) == left
  }

  expect lengths_in(tab) == "2 1 1 1"
  tab.click("Add a pan")
  tab.reload()
  expect request_in(tab) == ("200", "", "1 1 1 1 1", true)
  tab.click("Keep time")
  expect tab.address() == "/?wash=gdeff-1x2-r"
}

test "README.md's link means what it says there" {
  tab = open_tab("/?wash=cdef-1x2-1rar-260-1032-2111-on")
  expect pans_in(tab, ".hatch") == "C D E F" and steps(tab) == "Stack 1, Rinse, Unstack 1, Rinse"
  expect tab.texts(css(".counter output")) == ["4", "1", "2"]
  expect request_in(tab) == ("260", "D C F E", "2 1 1 1", true)
}

test "an old link opens at tempo 200, with no request" {
  tab = open_tab("/?wash=cdeg-1x1-1rar")
  expect request_in(tab) == ("200", "", "", false) and promised_tune(tab) == "D C G E"
  expect tab.count(css(".toast")) == 0 and tab.address() == "/?wash=cdeg-1x1-1rar"
}

test "the sound is saved at the chosen tempo" {
  tab = open_tab("/?wash=c-1x1-r")
  tab.type("Tempo", "480")
  tab.click("Save sound")
  wait(1s)
  [file] = tab.downloads() else panic("there isn't just one file")

  // Two cycles of four beats take a second, and the last note has 2.5 more to die away.
  expect file.name == "pan-stacks.wav" and file.body.size == 44 + 2 * 154_350
}

test "the saved sound of Twinkle keeps its time, twice through" {
  set_time_limit(120s)
  tab = open_tab("/?wash=gccaagg-1x2--200-1205346-1111112-on")
  tab.click("Request a tune")
  wait(1s)
  tab.click("Play this routine")
  tab.click("Save sound")
  wait(1s)
  [file] = tab.downloads() else panic("there isn't just one file")

  // At tempo 300 a beat has 8,820 samples. A note is struck if it's suddenly much stronger.
  samples = samples_in(file.body)
  var heard = ""
  for beat in 1..48 {
    (before, after) = (samples[beat * 8820 - 4000..][..4000], samples[beat * 8820..][..4000])
    struck =
      concert_pitches.find_where(pitch => strength(after, pitch) - strength(before, pitch) > 2000.0)
    heard.add(if struck is some(note) { Note.all[note].label } else { "-" })
  }

  // This leaves out the one beat of lead-in.
  expect heard == "C--C--G--G--A--A--G-----C--C--G--G--A--A--G----"
}

test "a recording that would be enormous is refused" {
  tab = open_tab("/?wash=cdefgabCDE-1x1-{"z".repeat(60)}r")
  tab.click("Save sound")
  wait(1s)
  expect tab.has_text(css(".toast"), "That would run for over 5 minutes.")
  expect tab.downloads().is_empty()
}
