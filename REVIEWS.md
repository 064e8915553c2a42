# Reviews

Bugs 1 to 5 below were fixed by the ticket "Five slips under my hands". It also settled that smaller
stacks which can't hold their pans start the cycle again.

## 2027-01-09, of 7c428bf (after "Keep playing while I tinker")

I tried the built page in Chromium, and logged the pitch and time of each sound that Web Audio
played. Nobody listened by ear, and the phone was emulated. Apart from the bugs below, these held:

- The ticket's cases 1 to 6, and moving a step by mouse, keys, taps and a finger.
- About 4,400 random changes while it played. No change moved a pan, no stack was too high, each
  cycle racked every pan, and the notes heard were the pans seen, on their beats.
- About 1,100 random requests, mostly of ten pans and with Keep time on. A separate model confirmed
  each offer's notes and rhythm, and no answer took over 1.3 s.
- Changes to a cycle of 1,190 beats at tempo 480, and saving its sound.
- Damaged links and scores, Undo after taking a ticket, and removing a step while it's dragged.

### Bugs, worst first

The first two are played at tempo 60, with beats counted from 1.

**1. After a click on Journeys, a change makes a pan ring another pan's note.** Open
`?wash=cdefg-1x2-r` and play. At 1.2 s, while the D is in the air, click Journeys at the end of beat
2, where the D's thread meets the rack. At 1.55 s, press T to add a Rest.

- It should ring C D E F G, as it does with the click alone. No pan was retuned, and the ticket says
  "The notes that the rack rings are those of the pans that I see reach it."
- It rang **C E E F G**, while the rack showed C D E F G. Retuning pan 5 in place of pressing T also
  turned the D into an E. The change has to come before the D would have landed.

**2. Removing his own step can make him skip the next one, and Undo can make him repeat it.**
README.md says "He goes on with the step that was coming next". In both cases the pans are racked in
the wrong order for the rest of that cycle.

- Open `?wash=cdefgabC-1x2-rr1rar` and play. During beat 7, which is step 1, remove step 1. The other
  Rinse was coming next, so the cycle should end G A C′ B, on beats 7, 8, 10 and 12. He skipped that
  Rinse, and it ended **G B A C′**, on beats 7, 9, 11 and 12.
- Open `?wash=cdefgab-1x2-1rar` and play. During beat 6, add a Rest. During beat 10, which is step 1,
  remove step 1 and press Undo. Rinse is still next, so it should ring A and G on beats 11 and 13, as
  it does without those two presses. He did Stack 1 again, and it rang **B and A** on 12 and 14.

**3. Dragging a step in front of the first one on a row works only about half the time.** This is
the ticket's case 6 on a phone. Open `?wash=cde-1x2-rzz1rar` at 390 px wide, where step 4 begins the
second row. Rest a finger on step 5, drag it onto the left part of step 4, and let go.

- Step 5 should go in front of step 4 every time, and the cycle should ring C D E.
- The gap jumped between the end of the first row and its old place at each movement of the finger.
  Three of eight such drops did nothing, which left the tune as C E D. It also happens while paused.
  Dropping at the end of the first row works, and so does tapping the two handles.

### For the owner to decide

README.md names each of these, so they aren't counted as bugs.

- **Should smaller stacks start the cycle again?** Play `?wash=cde-1x2-11rarar`, and lower the stacks
  during beat 3. It goes back to the start, though the ticket says that Height no longer does that.
- **May Rings show a tune that isn't the one being played?** Play `?wash=cdef-1x2-r1rar`, and remove
  step 1 during beat 3. Rings says D C F E, and that cycle begins C E D. The only sign is the dashed
  line on Journeys. In the random changes, the line was dashed after three out of four.
- **Should moving a step past him keep his place?** Play `?wash=cdef-1x2-1rar`, and move step 4 to the
  front during beat 2. He keeps the step's number, so he rinses again where Unstack was next.
- **Is a stumble acceptable on a slow device?** With the processor slowed four times, changes to a
  routine of 119 steps at tempo 480 stretched beats of 125 ms to as much as 310 ms. At full speed,
  none was late.

## 2027-01-09, of 47b0b16 (a second look at the same code)

This looked where the review above didn't, again in Chromium with an emulated phone, and with
Web Audio logged and not listened to. Apart from the bugs below, these held:

- 300 timed requests of ten pans, on stacks up to 2 × 5 and 3 × 3. A separate model that tries every
  move agreed on each smallest pace, each note that a tune sticks at, and the smallest larger stacks.
  None drew "the rhythm is the trouble". A hunt through 3,000 more for a slow one found 2 s at worst.
- 2,400 random keys and clicks, paused and playing, mixing steps, jumps, mutes, Undo and all three
  tabs. After every 60, a cycle rang what Rings showed, and a reload kept the work.
- Every variation of seven melodies, double clicks, the notes of a WAV saved during changes, a hidden
  tab, Back and Forward, dark mode, and widths from 320 px.
- No storage, full storage, no Web Audio, no clipboard API, and a worker that fails to load.

### Bugs, worst first

The numbers go on from the review above, whose three bugs are still open.

**4. Scrolling the page with a finger that starts on Journeys makes the cycle jump.** Open
`?wash=cdefgabC-1x2-r-60--11111111-off` on a touch screen of 390 × 844, scroll to the bottom, and
play. Just after the D rings, put a finger on the right of the chart, and swipe straight down.

- The page should scroll, and the cycle should go on to ring C D E F G A B C′, as it does if the
  swipe starts on the chart's heading. The page says "Drag across to wind through the cycle".
- The page scrolled, and the cycle rang **C D C′**. The same swipe on the left of the chart, after
  the F, gave **C D E F D E F G A**. While paused, it loses the place. The chart is nearly as wide as
  the phone and is last on the page, so it's where a thumb lands to scroll back up.

**5. Undo while a step is lifted swaps it for another, and the wrong step is moved.** Open
`?wash=cdef-1x2-z1rar`, and remove step 1. Focus the handle of Unstack 1, and press Space to lift it.
Press Ctrl+Z, then Left, then Space.

- Unstack 1 should move one place left, to give Rest, Stack 1, Unstack 1, Rinse, Rinse. Putting it
  down unmoved at the Undo would be fair too.
- The lifted step became the Rinse before it, and the routine ended as **Rest, Rinse, Stack 1,
  Unstack 1, Rinse**. Ctrl+Z during a drag by mouse also moved that Rinse. Another Undo mends it.

### Other ways into bugs 1 and 2

- **Bug 1 doesn't need Journeys.** Open `?wash=cdefg-1x2--60--11111-off`, and type R, R, P, R within
  half a second. The rack shows C D E F G, and it rang **D D E F G**. Without the last R, it's right.
- **Bug 2 doesn't need his own step.** Play `?wash=cdef-1x3-111rararar-60--1111-off`, and remove
  step 1 during beat 2. The third Stack was coming next, so it should ring F E D C. He skipped it,
  and it rang **E D C F**.

### For the owner to decide

README.md names each of these, so they aren't counted as bugs.

- **Should Undo bring back a request?** Open `?wash=ccggaag-2x4-1rar-200-0246135-1111114-on`, press
  Remove a pan or take ticket 1, and then Undo. The melody is back, but the order and the lengths
  are gone for good, with no warning.
- **Should the list of songs keep the keys once a song is chosen?** While it has the focus, T doesn't
  add a Rest. It changed Bugle call to Twinkle, Twinkle, which Undo put right.
