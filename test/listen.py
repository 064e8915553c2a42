#!/usr/bin/env python3
"""Listens to the built page through its real speaker. The page tests use a stand-in for that."""
import cmath
import itertools
import sys
import unittest

sys.dont_write_bytecode = True
from speaker.recorder import record

RATE = 44100

# From a printed table.
PITCHES = {
    "C": 261.6, "D": 293.7, "E": 329.6, "F": 349.2, "G": 392.0,
    "A": 440.0, "B": 493.9, "C′": 523.3, "D′": 587.3, "E′": 659.3,
}


def listen(address, steps, **options):
    """Both channels together."""
    return [(left + right) / 2 for left, right in zip(*record(address, steps, **options))]


def part(samples, start, seconds):
    return samples[max(round(start * RATE), 0) : round((start + seconds) * RATE)]


def peak(samples):
    return max(map(abs, samples), default=0.0)


def difference(samples, others):
    return peak(one - other for one, other in zip(samples, others, strict=True))


def strength(samples, pitch):
    turn = 2j * cmath.pi * pitch / RATE
    total = sum(sample * cmath.exp(turn * i) for i, sample in enumerate(samples))
    return 2 * abs(total) / max(len(samples), 1)


def note_struck(samples, time):
    """The note that begins at this time, or a dash. Earlier notes may still be dying away."""
    before, after = part(samples, time - 0.15, 0.14), part(samples, time + 0.02, 0.14)
    rises = {note: strength(after, hz) - strength(before, hz) for note, hz in PITCHES.items()}
    note = max(rises, key=rises.get)
    return note if rises[note] > 0.05 else "-"


def notes_in(samples):
    """The notes of the lower octave that sound in the samples, from the lowest up."""
    return [note for note in "CDEFGAB" if strength(samples, PITCHES[note]) > 0.02]


def attacks(samples):
    """The times at which a sound breaks out of near silence."""
    levels = [peak(samples[i : i + RATE // 200]) for i in range(0, len(samples), RATE // 200)]
    times = []
    for i, level in enumerate(levels):
        time = i * (RATE // 200) / RATE
        is_new = not times or time > times[-1] + 0.2
        if is_new and level > 0.01 and level > 3 * max(levels[max(i - 10, 0) : i], default=0.0):
            times.append(time)
    return times


class Speaker(unittest.TestCase):
    def test_a_pan_that_is_tuned_rings_its_note_at_once(self):
        steps = [step for note in PITCHES for step in [("click", f"Pan 1: {note}"), ("wait", 1)]]
        samples = listen("/?wash=E-1x1-r", steps)
        self.assertEqual([note_struck(samples, second) for second in range(10)], list(PITCHES))

    def test_the_opening_tune_rings_on_its_beats_twice_through(self):
        samples = listen("/", [("click", "Play"), ("wait", 17)])

        # The cycle starts with the first frame. A beat lasts 0.3 s, and lands 0.7 of the way in.
        heard = [note_struck(samples, 0.04 + (beat + 0.7) * 0.3) for beat in range(56)]
        cycle = "- - E - A - - D - G - C - - C′ - E′ - - A - D′ - G - - - -"
        self.assertEqual(" ".join(heard), f"{cycle} {cycle}")

    def test_ten_pans_keep_the_time_that_was_requested_twice_through(self):
        address = "/?wash=cdefgabCDE-3x5--60-9508243716-4111111214-on"
        samples = listen(address, [("click", "Play this routine"), ("wait", 33)])
        heard = "".join(note_struck(samples, 0.04 + (beat + 0.7) * 0.3) for beat in range(108))

        # At pace 2, the last note has an even number of beats, and at least 8.
        tune = "E′-------A-C-D′-E-G-F-C′---D-B"
        self.assertRegex(heard, f"^-+{tune}-------(--)*{tune}")

    def test_the_clatter_keeps_time_between_frames(self):
        # A rest with the lap's thump, a stack, a miss, a rest, an unstack and a rinse.
        steps = [("slide", "Tempo", 60), ("click", "Play"), ("wait", 6)]
        samples = listen("/?wash=g-1x1-z11zar", steps, frame_rate=13)
        expected = [1 / 13 + beat + 0.7 for beat in [0, 1, 2, 4, 5]]
        times = attacks(samples)
        self.assertEqual(len(times), len(expected), times)
        for time, due in zip(times, expected):
            self.assertAlmostEqual(time, due, delta=0.015)
        self.assertEqual(" ".join(note_struck(samples, time) for time in expected), "- - - - G")

    def test_a_single_step_is_heard_without_play_being_pressed(self):
        for address, button in [("/?wash=a-1x1-r", "Step forward"), ("/?wash=a-1x1-", "Add Rinse")]:
            samples = listen(address, [("click", button), ("wait", 1)])
            self.assertEqual(note_struck(samples, 0.04 + 0.7 * 0.3), "A", button)

    def test_a_pan_in_the_air_is_not_heard_after_muting_or_stepping_back(self):
        for button in ["Mute", "Step back"]:
            steps = [("slide", "Tempo", 60), ("click", "Play"), ("wait", 0.4), ("click", button)]
            self.assertEqual(peak(listen("/?wash=a-1x1-r", steps + [("wait", 0.6)])), 0.0, button)

    def test_a_pan_that_is_retuned_in_the_air_rings_only_its_new_note_on_time(self):
        # The B that sounds as it's chosen hides the second one's attack. So this compares the whole
        # sound with a melody that had the B all along, where a B is chosen for a later pan.
        start = [("slide", "Tempo", 60), ("click", "Play"), ("wait", 1.2)]
        retuned = listen("/?wash=cdefgc-1x2-r", start + [("click", "Pan 2: B"), ("wait", 3.6)])
        expected = listen("/?wash=cbefgc-1x2-r", start + [("click", "Pan 6: B"), ("wait", 3.6)])
        self.assertLess(difference(retuned, expected), 0.001)
        self.assertEqual([note_struck(retuned, time) for time in [0.74, 1.2, 2.74]], list("CBE"))

    def test_a_pan_that_lands_between_a_frame_and_its_retuning_rings_once(self):
        # The C lands at 0.74 s. The new note is only heard as it's chosen, as on a paused page.
        start = [("slide", "Tempo", 60), ("click", "Play"), ("wait", 0.72), ("lag", 0.03)]
        end = [("click", "Pan 1: A"), ("wait", 0.6)]
        playing = listen("/?wash=c-1x1-r", start + end)
        paused = listen("/?wash=c-1x1-r", start + [("click", "Pause")] + end)
        self.assertEqual(notes_in(part(playing, 0.76, 0.5)), ["C", "A"])
        self.assertLess(difference(playing, paused), 0.001)

    def test_pans_that_are_in_the_air_together_each_ring_their_own_note(self):
        # Adding the second step jumps to the end of beat 1, before the C has been heard.
        rinse = [("click", "Add Rinse"), ("wait", 0.2)]
        start = rinse * 2 + [("click", "Play")]
        for button, notes in [("Add Rinse", "CD"), ("Pan 1: A", "AD"), ("Pan 2: B", "CB")]:
            samples = listen("/?wash=cde-1x2--60--111-off", start + [("click", button), ("wait", 1)])
            self.assertEqual([note_struck(samples, time) for time in [0.74, 0.94]], list(notes))

    def test_changes_that_he_does_not_come_to_leave_the_sound_exactly_as_it_was(self):
        address, start = "/?wash=cdef-1x2-r1rarrz", [("click", "Play")]
        buttons = ["Add Rest", "Raise the stacks", "Add a stack", "Undo", "Redo", "Remove step 7"]
        changes = [step for button in buttons for step in [("wait", 0.2), ("click", button)]]
        changed = listen(address, start + changes + [("wait", 4)])
        untouched = listen(address, start + [("wait", 0.2)] * len(buttons) + [("wait", 4)])
        self.assertGreater(peak(untouched), 0.1)
        self.assertLess(difference(changed, untouched), 0.001)

    def test_a_change_behind_the_dishwasher_rings_each_pan_once(self):
        steps = [("click", "Play"), ("wait", 0.72), ("click", "Add Rest"), ("wait", 4)]
        samples = listen("/?wash=cdef-1x2-r", steps)
        heard = [note_struck(samples, 0.04 + (beat + 0.7) * 0.3) for beat in range(15)]
        self.assertEqual(" ".join(heard), "C D E - F - - - C - D - E - F")

    def test_notes_do_not_pile_up_while_the_audio_clock_is_stopped(self):
        steps = [("click", "Play"), ("stall", 1.4), ("click", "Pause"), ("wait", 1)]
        self.assertEqual(notes_in(listen("/?wash=cdefgab-1x1-r", steps, frame_rate=60)), ["G"])

    def test_however_long_the_audio_clock_stops_only_the_latest_note_is_heard(self):
        for tempo, beats in itertools.product([60, 250, 480], [2, 7]):
            steps = [("slide", "Tempo", tempo), ("click", "Play")]
            steps += [("stall", (beats - 0.5) * 60 / tempo), ("click", "Pause"), ("wait", 1)]
            samples = listen("/?wash=cdefgab-1x1-r", steps, frame_rate=60)
            self.assertEqual(notes_in(samples), ["CDEFGAB"[beats - 1]], (tempo, beats))

    def test_an_audio_clock_that_only_stumbles_loses_no_note(self):
        # It stops for 50 ms in each beat of 125.
        stumbles = [("wait", 0.075), ("stall", 0.05)] * 7
        steps = [("slide", "Tempo", 480), ("click", "Play"), *stumbles, ("click", "Pause")]
        samples = listen("/?wash=cdefgab-1x1-r", steps + [("wait", 1)], frame_rate=40)
        self.assertEqual(notes_in(samples), list("CDEFGAB"))

    def test_the_busiest_tune_is_loud_in_both_ears_and_does_not_clip(self):
        steps = [("slide", "Tempo", 480), ("click", "Play"), ("wait", 4)]
        for channel in record("/?wash=cccccccccc-1x1-r", steps):
            self.assertGreater(peak(channel), 0.3)
            self.assertLess(peak(channel), 1.0)


if __name__ == "__main__":
    unittest.main()
