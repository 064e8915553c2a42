// Random sessions at the page. Each test draws its presses from its own set of controls, since each
// rule only holds for some of them:
//
//   Onward        moves on, and never jumps or changes the setup   the tune is heard whole
//   Interruption  also jumps, mutes and starts again               what's heard is what's seen
//   Tinkering     changes the setup, and never jumps               no pan moves, and no beat does
//   JumpOrRetune  jumps and retunes before a pan can land          each pan rings its own note
//   StepEdit      adds and removes steps around him                each step has its turn
import test_tabs { BrowserTab, css, open_tab, role, wait }
import ./audio/speaker { Speaker }
import ./helpers { Silent, notes_heard, remove, timed_sounds }
import ./playhead { fastest, slowest }
import ./rules/notes { Note }

with test_tabs, Speaker = Silent {}

// A control, and how long the test waits between it and its neighbor. A frame is 50 ms.
data Press<Control, Pause> { control: Control, pause: Pause }
type Milliseconds = Int where 0 <= it <= 400
type Frames = Int where 0 <= it <= 12
type FewFrames = Int where 0 <= it <= 4

type LongSession<Control> = List<Press<Control, Milliseconds>> where it.size <= 16
type ShortSession<Control, Pause> = List<Press<Control, Pause>> where it.size <= 8

type Onward = play_or_pause | step | fastest_tempo | slowest_tempo

test "however it's played, paused and stepped on, the tune is heard whole, round and round" (
  presses: LongSession<Onward>,
) {
  set_time_limit(120s)
  tab = open_tab("/?wash=cd-1x1-r")
  tab.set_frame_rate(20)
  for press in presses {
    match press.control {
      :play_or_pause => tab.press("p")
      :step => tab.press(".")
      :fastest_tempo => tab.type("Tempo", "{fastest}")
      :slowest_tempo => tab.type("Tempo", "{slowest}")
    }

    wait(Duration.from_ms(press.pause))
  }

  wait(2s)
  expect "C D ".repeat(50).starts_with(notes_heard())
}

table Interruption | label: Str {
  step_forward     | "Step forward"
  step_back        | "Step back"
  start            | "Back to the start"
  more_stacks      | "Add a stack"
  fewer_stacks     | "Remove a stack"
  undo             | "Undo"
  redo             | "Redo"
  offer            | "Play this routine"
  mute             | "Mute"
  unmute           | "Unmute"
  pause            | "Pause"
  play             | "Play"
}

test "whatever interrupts it, the notes that are heard are the pans that are seen to be racked" (
  presses: LongSession<Interruption>,
) {
  set_time_limit(120s)
  tab = open_tab("/?wash=cde-1x2-r")
  tab.set_frame_rate(20)
  tab.click("Backwards")
  tab.click("Play")

  // A pan is silent if the page was muted at any time while it was in the air.
  var racked = List<Text>(), is_silenced = false
  for press in presses + [Press { control: Interruption.step_back, pause: Milliseconds(400) }] {
    for _ in 0..=press.pause / 50 {
      is_in_the_air = tab.count(css(".in-the-air .pan")) > 0
      is_silenced = tab.is_visible("Unmute") or (is_silenced and is_in_the_air)
      hook = tab.count(css(".rack .pan"))
      wait(50ms)
      if tab.texts(css(".rack .pan")).get(hook) is some(pan) and not is_silenced {
        racked.push(pan)
      }
    }

    button = role(:button, press.control.label)
    if tab.is_visible(button) and tab.is_enabled(button) { tab.click(button) }
  }

  expect notes_heard() == racked.join(" ")
}

table Tinkering | label: Str {
  stack         | "Add Stack 1"
  unstack       | "Add Unstack 1"
  rinse         | "Add Rinse"
  rest          | "Add Rest"
  drop_first    | "Remove step 1"
  drop_second   | "Remove step 2"
  tune_first    | "Pan 1: A"
  tune_second   | "Pan 2: B"
  tune_third    | "Pan 3: G"
  undo          | "Undo"
  redo          | "Redo"
}

test "however it's tinkered with, each pan is racked once, and is heard as it's seen, on a beat" (
  presses: ShortSession<Tinkering, Frames>,
) {
  set_time_limit(120s)
  tab = open_tab("/?wash=cde-1x2-r1rar")
  tab.set_frame_rate(20)
  tab.click("Play")

  var seen = List<Text>()
  for press in presses + [Press { control: Tinkering.rest, pause: Frames(12) }] {
    for _ in 0..press.pause {
      hook = tab.count(css(".rack .pan"))
      wait(50ms)
      rack = tab.texts(css(".rack .pan"))
      if rack.get(hook) is some(pan) { seen.push(pan) }
      expect rack.size == seen.size % 3 or rack.size == 3
    }

    places = [".hatch", ".pile-one", ".sink", ".rack", ".in-the-air"]
    before = places.map(place => tab.count(css("{place} .pan")))

    // A click on a step needs a layout, which would move this test to Chromium and take minutes.
    if tab.is_visible(press.control.label) and tab.is_enabled(press.control.label) {
      tab.press_in(press.control.label, "space")
    }

    expect places.map(place => tab.count(css("{place} .pan"))) == before
  }

  // This calls off a pan that's still in the air.
  tab.click("Mute")
  expect notes_heard() == seen.join(" ")
  times = timed_sounds().map(entry => entry.0)
  for time in times {
    expect ((time - times[0]) / 300.0).to_fixed(3).ends_with(".000")
  }
}

// No two pans share a note, so a ring that's sent tells which pan it's for.
table Tuning  | pan: Int | note: Note {
  first_low   | 0        | :c
  first_high  | 0        | :g
  second_low  | 1        | :d
  second_high | 1        | :a
  third_low   | 2        | :e
  third_high  | 2        | :b
}

fn pan_with(note: Note) -> Int {
  Tuning.all.first_where(tuning => tuning.note == note)?.pan else panic("no pan has that note")
}

// A step that's typed while it's paused is a jump, as Step back is.
table Key      | name: Str {
  rinse        | "r"
  stack        | "1"
  play         | "p"
  step_back    | ","
  step_forward | "."
  remove_last  | "backspace"
  undo         | "ctrl+z"
}

type JumpOrRetune = key(Key) | retune(Tuning)
type StepsTyped = Int where 1 <= it <= 3

test "however quickly it's jumped about and changed, a pan only rings its own, latest note" (
  typed: StepsTyped,
  presses: ShortSession<JumpOrRetune, FewFrames>,
) {
  set_time_limit(120s)
  tab = open_tab("/?wash=cde-1x2--60--111-off")
  tab.set_frame_rate(20)

  // This leaves up to three pans still to be heard.
  for key in List.filled(typed, "r") + ["p"] {
    tab.press(key)
    wait(100ms)
  }

  for press in presses {
    wait(50ms * press.pause)
    match press.control {
      :key(key) => tab.press(key.name)
      :retune(tuning) => tab.press_in("Pan {tuning.pan + 1}: {tuning.note.label}", "space")
    }
  }

  // Muting calls off just the sounds that are still to come.
  due = timed_sounds()
  tab.click("Mute")
  for (time, sound) in due {
    note = sound.note() else continue

    // The raw calls say which pan a ring was first sent for, before any retuning.
    sent = Speaker.play_at.calls.filter(call => call.args.time == time)
    expect sent.any(call => call.args.sound is :ring(first) and pan_with(first) == pan_with(note))
    if not timed_sounds().has((time, sound)) {
      expect tab.is_checked("Pan {pan_with(note) + 1}: {note.label}")
    }
  }
}

type StepEdit = remove_before | remove_own | remove_next | remove_first | add | undo | redo | go_on

// These need no pauses, since they all fall within one beat until `go_on` lets the next begin.
type StepEdits = List<StepEdit> where it.size <= 12

// The step that the page says he's doing, from 0.
fn narrated_step(tab: BrowserTab) -> Int? {
  words = try tab.texts(css(".narration"))[0].strip_prefix("Step ")
  (try words.cut(':').0.to_int()) - 1
}

// The model names each step by when it was written, and so can tell those that are alike apart.
test "whatever is removed, undone and redone, he does each step that's left once in its turn" (
  edits: StepEdits,
) {
  set_time_limit(120s)
  tab = open_tab("/?wash=cdefgabCDE-1x2-rrzz-300--1111111111-off")
  tab.set_frame_rate(10)
  tab.click("Play")
  wait(2s)

  var names: List<Int> = [0, 1, 2, 3], written = 4
  var undone = List<List<Int>>(), done = List<List<Int>>()
  var own = narrated_step(tab) else panic("he's at work"), has_joined_cycle = false
  for change in [StepEdit.add] + edits + [StepEdit.go_on] {
    next = names.count(name => name <= own)
    match change {
      :go_on => {
        wait(200ms)
        step = narrated_step(tab) else return
        expect has_joined_cycle or step == next % names.size
        (own, has_joined_cycle) = (names[step], false)
        continue
      }
      :undo => if done.pop() is some(earlier) {
        tab.press("ctrl+z")
        undone.push(replace(edit names, earlier))
      }
      :redo => if undone.pop() is some(later) {
        tab.press("ctrl+shift+z")
        done.push(replace(edit names, later))
      }
      :add => {
        tab.press("t")
        done.push(replace(edit names, names + [written]))
        undone.clear()
        written += 1
      }
      else => {
        index = match change {
          :remove_before => next - 2
          :remove_own => next - 1
          :remove_next => next
          else => 0
        }

        if not (0 <= index < names.size) { continue }
        remove(tab, index + 1)
        done.push(replace(edit names, names[..index] + names[index + 1..]))
        undone.clear()
      }
    }

    // A cycle that has every pan where it is has its own idea of the next step.
    if tab.count(css(".off-course")) == 0 { has_joined_cycle = true }
  }
}
