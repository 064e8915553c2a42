# The Dishwasher's Pan Stacks

This is a musical toy in a web page. Up to ten tuned pans come through a hatch as a melody, and the
dishwasher, an octopus, washes them up by a routine that you write. Each pan rings as it reaches the
rack, and the clatter is the percussion. Only the top of a stack can be reached, so the melody comes
out nested and partly reversed. The page makes every sound itself.

It's written in Stet, whose pages are experimental, and has only been tried in Chromium.

    stet run --watch      # serves it at http://127.0.0.1:8080 (needs Node 22.15 or later)
    stet test             # runs the tests, some of them in Chromium
    stet test --scripts   # also listens to the built page (needs Python 3.10 or later)
    stet prove            # proves the claims
    stet release          # writes the site to site/dist

## A first routine

1. Serve the page, and open <http://127.0.0.1:8080/?wash=cdef-1x2->. The hatch holds C D E F.
2. Add the steps **Stack 1**, **Rinse**, **Unstack 1** and **Rinse**. He acts out each one. The C
   goes on the stack, the D rings, the C drops into the sink, and the C rings.
3. Press **Back to the start**, and then **Play**. The routine goes round twice, and rings
   **D C F E** on beats 2, 4, 6 and 8. The line marked Rings shows that tune too.

## How a routine is washed

There are up to three stacks, of up to five pans each. A routine has up to 120 steps, and each takes
a beat.

| Step | What it does | Sound |
|-|-|-|
| Stack | Stacks the pan that's in the sink, or else the next from the hatch | a clank |
| Unstack | Drops a stack's top pan into the sink, which holds one | a plop |
| Rinse | Racks the pan that's in the sink, or else the next from the hatch | the pan's note |
| Rest | Waits | |

So a pan can go from one stack to another by way of the sink. A step that can't be done is a *miss*,
which moves nothing and sounds as a knock.

A *lap* is once through the routine. Laps repeat until the beat that racks the last pan, and that's
a *cycle*. After a short *breath*, the next cycle begins.

A routine may never finish by itself. So if a whole lap gets no pan out of the hatch or onto the
rack, or there's no routine, it's *closing time*. He then clears the sink, the stacks from left to
right, and the hatch. A lap that only moves pans between stacks brings it on too, which very rarely
cuts a routine short, as in `?wash=cd-3x1-r2ac3b1c`.

## Playing

- **Journeys** charts each pan's way. Click it to jump, or drag across it to wind the cycle.
- **A swipe that scrolls** changes nothing. So on Journeys and Tempo, a finger or a pen only acts
  once it taps, or has gone 16 px across. A finger that lands on Tempo to stop the page coasting
  counts as a tap, and sets the tempo. On Journeys it does nothing.
- **Step forward** plays quick presses in turn, as far as the end of the cycle.
- **A beat's sounds are timed as it begins,** so a new tempo, or unmuting, starts with the next.
  Muting, starting again or a jump silences the pan that's in the air, and one that has rung dies
  away. But after a jump to the end of its own beat, in the same cycle, that pan rings when it's due.
- **Playing is held** while the tab is hidden, and slows down below ten frames a second. If the sound
  device stalls, the picture goes on, and only the latest beat is heard when it's back. So a device
  that's slow to wake can miss the first notes.
- **Save sound** downloads two cycles as a WAV file, of up to five minutes.
- **How it works** lists the keys. The list of songs, or a note's length, takes them for itself while
  it has the focus.

## Making changes

Move a step by dragging it, by Space and the arrows on its handle, or by tapping two handles. The
steps stand in even columns, and a dragged one takes the place that its middle is over. If the
routine changes while a step is lifted, that step is put down unmoved. The focus goes to it, or to
the nearest step like it.

Taking an offer, a variation or a ticket replaces your work, and only Undo brings it back, until a
reload. Undo and Redo don't restore a request or a tempo.

| Change | While it plays | While it's paused |
|-|-|-|
| Adding a step | It carries on | He acts it out, unless the cycle is over before it |
| Removing a step | It carries on | It goes to that step's place in the first lap, in silence |
| Moving a step, retuning, Stacks, Height, Undo or Redo | It carries on | It goes to the start |
| Any change in the number of pans, by Undo or Redo too | It starts again | It goes to the start |
| A song, Clear or a ticket | It starts again | It goes to the start |
| An offer or a variation | It starts again | It plays from the start |

### Carrying on

A change never moves a pan, and every beat falls just when it would have. A pan in the air lands on
time, and rings its own note, which is the new one if it was retuned. The first of these that
applies says what he does next:

1. **He starts again** if the stacks are lowered below the pans on one, or a stack is removed with
   pans on it. A pan in the air counts as being where it will land.
2. **He joins the new setup's own cycle** if that has every pan where it is, and carries the same one
   on this beat. Joining comes before keeping his place, for Undo too, so he may skip or repeat a step.
3. **He finishes this cycle from where the pans are.** He completes his own step, even if it's
   removed, and goes on with the next that's left, even among steps that are alike.
   - If a step is moved, he keeps his step's number.
   - A step that Undo or Redo brings back waits for the next lap if it's his own or is behind him. So
     a removal that's undone within the beat leaves him with the step that he had next.
   - If Undo or Redo replaces the whole routine, and it only differs behind him, he goes on with the
     same moves. Otherwise he keeps his step's number.
   - If it was closing time, he goes back to step 1. Only a whole lap of the new routine can bring
     closing time on.

Rings and Journeys always show the new cycle from its start. So under the third rule they can differ
from what's heard, and the line on Journeys is dashed until this cycle is over. Clicking or dragging
there, or stepping back past the change, jumps into the cycle that they show.

## Finding a routine

**Variations** shows what the shortest routines make of your melody.

**Chef's tickets** are eight puzzles, to be served without closing time. The shortest routine earns
a star, even if it came from an offer or a friend's link. The browser keeps your best scores, but
not their routines.

**Request a tune** takes the melody's pans in any order, and offers a routine that rings them so,
without closing time. The offer is the shortest loop if there's one of up to 11, 8 or 7 steps, for
one, two or three stacks. A longer one may not be the shortest. If the stacks can't make the tune,
the page says which note they stick at, and offers the smallest larger stacks that will do.

The eraser empties the request, and so does any change in the number of pans. Other changes of
melody keep it, each pan with its new note.

### Keeping time

The switch **Keep time** gives a request a rhythm too. Each place has a length of 1 to 4 counts,
which is set by the arrows or by typing it. Lengths belong to the places, so another order leaves
them alone. Turning the switch off only hides them. They go back to 1 whenever the request is
emptied as above, even while they're hidden.

The *pace* is how many beats make a count, and is 2 or more. The *lead-in* is the beats before the
first note. A routine that rings the request keeps time at a pace when:

- Its cycle has at most 120 beats, with the lead-in and without the breath.
- From each note to the next is exactly that note's length times the pace, in beats.
- From the last note to the next cycle's first is a whole number of counts, and at least the last
  note's length. That takes in the breath and the lead-in.

The offer keeps time at the smallest pace that any routine on these stacks can. It's the routine
that's offered with the switch off, if that keeps time at that pace. Otherwise its lead-in is short,
but neither that nor the routine need be the shortest. Playing it sets the tempo to 100 times the
pace, or to 480 if that's less.

If the order can be made but no routine keeps time, the page says that the rhythm is the trouble.
Whichever is the trouble, the larger stacks on offer are the smallest on which a routine keeps time.

## Links

Your work is kept in the page's address and nowhere else, so a reload keeps it, and **Copy link**
shares it. After over 20 changes in quick succession, the address can be up to 0.4 s behind. These
are the parts of `?wash=cdef-1x2-1rar-260-1032-2111-on`:

| Part | What it is | How it's written |
|-|-|-|
| `cdef` | The melody | `cdefgab` go up from middle C, and `CDE` are C′, D′ and E′ |
| `1x2` | The stacks | Their number comes first, and then their height |
| `1rar` | The routine | `123` stack, `abc` unstack those stacks, `r` rinses and `z` rests |
| `260` | The tempo | It's in beats a minute, from 60 to 480 |
| `1032` | The request | Pans count from 0, and none may come twice, so this is D C F E |
| `2111` | The lengths | There's one for each pan of the melody |
| `on` | Keep time | It's `on` or `off` |

The routine may be empty, and the request may be empty or unfinished. A link without the last four
parts opens at tempo 200, with no request. One with a ticket's melody and stacks opens at Chef's
tickets, even if it has a request. If any part can't be read, the link is damaged, and none of it is
used.

## What's proved, and what's only tested

The proofs are about the cycle that the page works out, and its place in that cycle. That the
controls, the picture and the speaker follow those is only tested.

**These are proved** for every melody, size of stacks and routine:

- **Every pan is racked exactly once per cycle.** Every cycle ends, and the pans ring in the order
  that they hang in. At each beat, a pan that has come in is in exactly one place.
- **Only a stack's top pan can move,** and **stacks never exceed their height.** At most one pan moves
  on a beat, and a move that has a pan to take and room to put it is never refused.
- **A cycle follows its routine.** The steps come in turn, and each does what the table says, or
  misses for a reason that's true. Closing time comes when it should, and clears in its order.
- **Changing the stacks or the routine in mid-cycle moves no pan,** and the rules above hold for the
  rest of that cycle. The pan in the air goes on to the same place. The cycle can carry on just when
  the new stacks hold the pans, and keeps its length once the last pan is on its way.
- **If he finishes from where the pans are, he picks up at the step that's chosen for him,** unless
  there's no routine. After one removal in a beat, that's the next step that's left. Undoing it in
  that beat chooses the step that he had before.
- **A beat is given a note just when a pan reaches the rack,** and it's that pan's note.
- **Playing skips no beat, repeats none and swaps none,** at any tempo or frame rate, unless you jump.
  Each sound is timed within its own beat, and less than 15 ms before the frame that sends it.
- **An offer is for the melody, tune and lengths that the search was given.** It's on the same stacks,
  or on larger ones if the page says that those won't do. The rhythm is only blamed if one was asked
  for. A variation keeps the melody and stacks that it was given.

**These are checked on every call.** What's proved is that nothing gets past without the check:

- **An offered routine rings exactly the requested notes, in order,** without closing time. The
  searches aren't proved, so each routine that they find is washed through first.
- **With Keep time on, an offer keeps time at its stated pace.** So every note falls on a count,
  however many cycles go by.
- **A link is refused** unless it requests only the melody's pans, none twice, and has a length for
  each place.

**The rest is only tested:**

- **That a tune can't be made, and where it sticks,** is compared with a slow model of orders. That's
  on all 15 sizes of stacks, for every order of two melodies of seven pans, and thousands of ten. One
  stack is also compared with the known counts of its tunes.
- **That the pace is the smallest, or that the rhythm is the trouble,** is compared with a slow model
  of beats. That's for up to six pans on all 15 sizes, seven on crowded stacks, and hundreds of tunes
  of ten on small ones. In those the lead-in is the shortest, or within four beats of it on three
  stacks of four or five. The model is too slow for ten pans on large stacks.
- **That a short offer is the shortest** is sampled at each length, on two melodies and all 15 sizes,
  against every routine in the model of beats. That also checks the variations and each ticket's par.
- **The other rules of an offer** are tested, and so is withdrawing one that's stale. If a routine
  didn't fit in 120 steps, the search would panic and offer nothing.
- **The other rules of a change** are tested, including which step is chosen after several, and that
  the page hands over the right one. In Chromium, a change to a cycle of 1,200 beats took up to
  20 ms. One that took over 100 ms would delay the music.
- **The notes that are heard** are compared with the pans that are seen to be racked, through jumps,
  retunings, changes and mutes. The clatter, the breath and keeping up with the tempo are tested too.
- **The real speaker** is checked for pitch, timing, clatter and clipping by test/listen.py, which
  renders the built page's Web Audio in Chromium, on a clock that it also stops and slows. It doesn't
  try a sound card, and nobody has listened by ear yet.
- **The gestures** are tested on Chromium's emulated touch screen. The picture, the chart, links,
  scores and the WAV file have tests too.

## The code

It's all in site/src, apart from the script in test/. Start with `wash`, in rules/cycle.stet.

| Where | What's there |
|-|-|
| rules/ | The kitchen, a cycle, carrying on, where he picks up, a rhythm and an offer, with their claims |
| search/ | The searches for routines and variations, which run in a worker |
| audio/ | The synthesizer, the speaker and the WAV file |
| playhead | The place in the cycle, and how a frame moves it on, with its claims |
| draft, link, address | A request, the code that a link holds, and what the page starts with |
| bench, player, request, scores, sharing | The page's state |
| scene/, panels/, app | The picture and the controls, with the gestures in finger and step_list |

The page uses Stet's look, icons, extra/sortable, extra/undo, tabs, dialog, toasts, tooltips and
shortcuts. It leaves two parts that might have fitted. A request is tapped in, and not ordered with
extra/sortable, so that each note is heard as it's chosen. The melody's grid isn't an
extra/data_table, since it's a set of radio buttons, with nothing to sort or filter. The switch
and the lengths are the browser's own controls.
