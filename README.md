# The Dishwasher's Pan Stacks

A musical toy in a web page. Up to ten tuned pans come through a hatch as a melody, and an octopus
washes them up by a routine that you write. Each pan rings as it reaches the rack, and the clatter
is the percussion. Only the top of a stack can be reached, so the melody comes out nested and partly
reversed. The page makes every sound itself.

It's written in Stet, whose pages are experimental. It has only been tried in Chromium.

    stet run --watch      # serves it at http://127.0.0.1:8080 (needs Node 22.15 or later)
    stet test             # runs the tests, some of them in Chromium
    stet test --scripts   # also listens to the built page (needs Python 3.10 or later)
    stet prove            # proves the claims
    stet release          # writes the site to site/dist

## Using it

Press **Play**. Then change the melody, the stacks (up to three, and five high) or the routine, which
has up to 120 steps and repeats until every pan is racked.

| Step | What it does | Sound |
|-|-|-|
| Stack | Stacks the pan that's in the sink, or else the next from the hatch | a clank |
| Unstack | Drops a stack's top pan into the sink, which holds one | a plop |
| Rinse | Racks the pan that's in the sink, or else the next from the hatch | the pan's note |
| Rest | Waits for a beat | |

- **A step is moved** by dragging it, by Space and the arrows on its handle, or by tapping two
  handles. The steps stand in even columns, and a dragged one takes the place that its middle is
  over. **If the routine changes while a step is lifted, that step is put down unmoved,** and the
  focus goes to it, or to the nearest step like it.
- **Request a tune** takes the pans in any order, and looks for a routine. If the stacks can't make
  that tune, it says which note they stick at, and offers larger stacks that can.
- **Keep time** lets a request have a rhythm too. Each place gets a length of 1 to 4 counts.
- **Variations** shows what the shortest routines make of your melody.
- **Chef's tickets** are eight puzzles. Your best scores stay in the browser.
- **Journeys** charts each pan's way through the stacks. Click it to jump, or drag across it to wind
  the cycle.
- **A swipe that scrolls** changes nothing. So on Journeys and on Tempo, a finger or a pen only acts
  once it lifts, or has gone 16 px across. A finger that lands on Tempo to stop the page coasting
  counts as a tap, and sets the tempo. On Journeys it does nothing.
- **Copy link** shares the melody, stacks, routine, tempo and request, and **Save sound** downloads
  two cycles as a WAV file, of up to five minutes.
- **How it works** lists the keys. While the list of songs or a length has the focus, it takes them
  for itself. A length is set by the arrows, or by typing 1 to 4.

## Keeping time

The *pace* is how many beats make a count, and is 2 or more. A routine keeps time at a pace when:

- It rings the requested notes in order, without closing time, in a cycle of at most 120 beats.
- From each note to the next is exactly that note's length times the pace, in beats.
- From the last note to the next cycle's first is a whole number of counts, and at least the last
  note's length. That takes in the breath between cycles, and the *lead-in* before the first note.

The offer keeps time at the smallest pace that any routine on these stacks can. It's the routine
that's offered with the switch off, if that keeps time at that pace. Otherwise its lead-in is short,
but neither that nor the routine need be the shortest. Playing it sets the tempo to 100 times the
pace, or to 480 if that's less. If the order can be made but no routine keeps time, the page says
that the rhythm is the trouble. Whichever is the trouble, it offers the smallest larger stacks on
which a routine keeps time.

Lengths belong to the places, and not to the pans, so choosing another order leaves them alone, and
so does the switch. The eraser empties the request and sets them back to 1. Any change in the number
of pans does the same. Other changes of melody keep the request, each pan with its new note. Undo
and Redo don't restore a request or a tempo.

## Changing it while it plays

The cycle carries on through retuning a pan, changing Stacks or Height, adding, removing or moving
a step, and Undo and Redo. Every beat falls just when it would have. A pan that's in the air lands
on time, and rings its own note, which is the new one if it was retuned. The cycle starts again if
you change the number of pans, by Undo and Redo too, choose a song, press Clear, or take an offer, a
variation or a ticket.

**A change never moves a pan,** since that could rack one twice in a cycle, or not at all.

- If the new stacks and routine would have every pan where it is, and would carry the same one on
  this beat, the dishwasher simply goes on in their cycle. This comes first, for Undo too.
- Otherwise what's done stays done, and he finishes this cycle from where the pans are. He goes on
  with the step that was coming next, or with that step's number if the routine changed on both
  sides of him. If it was closing time, he goes back to step 1. Closing time then takes a whole lap
  of the new routine that gets nowhere. If his own step is removed, he still finishes it.
- That holds for a removal among steps that are alike, too. If the step that was coming next is the
  one that's removed, he goes on with the one after it. A step that Undo or Redo brings back waits
  for the next lap if it's his own or is behind him. So a removal that's undone within the beat
  leaves him with the step that he had next, unless the first rule takes him into the routine's
  own cycle.
- Rings and Journeys always show the new cycle from its start, so until this one is over they can
  differ from what's heard. The line on Journeys is dashed meanwhile. Dragging on it, or stepping
  back past the change, jumps into the cycle that it shows.
- **One change can't be carried through.** If the stacks are lowered below the pans that are on one,
  or a stack is removed with pans on it, the cycle starts again, since stacks never exceed their
  height and only a top pan can move. A pan in the air counts as being where it will land.

## Choices that the brief left open

- A step that can't be done is a *miss*. It moves nothing, takes its beat, and sounds as a knock.
- A routine may never finish by itself. So if a whole lap gets no pan out of the hatch or onto the
  rack, it's *closing time*, and the dishwasher clears the sink, the stacks and then the hatch. No
  offered routine relies on that, and it doesn't serve a ticket. A lap that only moves pans between
  stacks brings it on too, which very rarely cuts a routine short, as in `?wash=cd-3x1-r2ac3b1c`.
- A pan can move from one stack to another, by way of the sink.
- A requested tune has the melody's own notes. With Keep time off, it fixes only their order, and the
  offer is the shortest loop if there's one of up to 11, 8 or 7 steps, for one, two or three stacks.
  A longer offer may not be the shortest.
- The 120 beats of a cycle that keeps time include its lead-in, but not the breath after it.
- The lengths are hidden while Keep time is off. The eraser still sets them back.
- A link with a ticket's melody and stacks opens at Chef's tickets, even if it has a request.
- Most changes let a cycle that's playing carry on, as above. While it's paused, a new step is acted
  out, removing a step goes to its place in the first lap, and other changes go back to the start.
- The melody, stacks, routine, tempo and request are kept in the page's address, and nowhere else, so
  a reload keeps them. After over 20 changes in quick succession, the address can be up to 0.4 s
  behind. An old link opens at tempo 200, with no request. If any part of a link can't be read, it's
  damaged, and none of it is used.
- Taking a ticket, an offer or a variation replaces the work, and only Undo brings it back, until a
  reload. A solved ticket keeps its score but not its routine.
- A star needn't be the player's own work. Playing an offer earns one, and so does a friend's link.
- Quick presses of Step forward are played in turn, as far as the end of the cycle.
- Playing is held while the tab is hidden. Below ten frames a second, the music slows down.
- If the sound device stalls, the picture goes on, and only the latest beat is heard when it's back.
  So a device that's slow to wake can miss the first notes.
- A beat's sounds are timed as it begins. So a new tempo, or unmuting, starts with the next beat.
  Muting, starting again or a jump silences the pan that's in the air, and one that has rung dies
  away. After a jump to the end of its own beat, that pan still rings when it was due to.

## The rules, and how they're kept

The proofs are about the cycle that the page works out, and about its place in that cycle. That the
controls, the picture and the speaker follow those is only tested. REVIEWS.md has what reviewers found.

**Proved,** for every melody, size of stacks and routine:

- **Every pan is racked exactly once per cycle.** Every cycle ends, and each pan rings in it once, in
  the order that it hangs in. At each beat, a pan that has come in is in exactly one place.
- **Only a stack's top pan can move.** On a beat at most one pan moves, from the front of the hatch,
  the sink or the top of a stack. A move that has a pan to take and room to put it is never refused.
- **Stacks never exceed their height.**
- **A cycle follows its routine.** The steps come in turn, round and round, and it ends with the beat
  that racks the last pan. Each step does what the table above says, or else misses for a reason
  that's true.
- **Closing time** comes just when a whole lap has got no pan out of the hatch or onto the rack, or
  at once if there's no routine. It clears the sink, the stacks from left to right, and the hatch.
- **Changing the stacks or the routine in mid-cycle moves no pan.** The one in the air goes on to the
  same place, and every pan still rings once in that cycle. The cycle can carry on whenever the new
  stacks hold the pans, and never otherwise. Once the last pan is on its way, no change makes the
  cycle longer or shorter.
- **After such a change, the rules above hold for the new stacks and routine.** If he finishes from
  where the pans are, he picks up at the step that's chosen for him, and not at closing time, unless
  there's no routine.
- **After one removal in a beat, the step that's chosen is the one that was coming next,** or the one
  after it if that was removed. Undoing it in that beat chooses the step that he had before. Longer
  runs of changes, the choice after other changes, and that the page hands over the right step are
  only tested.
- **A beat is given a note just when a pan reaches the rack,** and it's that pan's note. Retuning a
  pan in the air replaces the note afterwards. That's only tested, and so is the clatter.
- **Playing skips no beat, repeats none and swaps none,** at any tempo or frame rate, unless you jump
  to another place. Each sound is timed to fall within its own beat, and less than 15 ms before the
  frame that sends it. That the music keeps up with the tempo is only tested.
- **An offer is for the melody, tune and lengths that the search was given.** It's on the same stacks,
  or on larger ones if the page says that those won't do. The rhythm is only blamed if one was asked
  for. A variation keeps the melody and stacks that it was given.

**Checked on every call.** The searches aren't proved, so each routine that they find is washed
through first. What's proved is that nothing is offered without passing these checks:

- **An offered routine rings exactly the requested notes, in order,** by its own steps and without
  closing time.
- **With Keep time on, an offer keeps time at its stated pace,** by the three rules under "Keeping
  time". So every note falls on a count, however many cycles go by. The length of the breath between
  cycles is only tested.

A link is checked as it's opened, too. It's refused unless it requests only the melody's pans, none
twice, and has a length for each place. That a good link opens is only tested.

**Only tested:**

- That "can't be done" is true, and the note that it sticks at. Both are compared with a slow model
  on all 15 sizes of stacks, for every order of two melodies of seven pans, and for thousands of
  orders of ten. One stack is also compared with the known counts of its tunes.
- That the pace is the smallest, and that "the rhythm is the trouble" is true. A slow model tries
  every move on every beat. It's compared for up to six pans on all 15 sizes, for seven on crowded
  stacks, and for hundreds of tunes of ten on small ones. There the lead-in is the shortest, or within
  four beats of it on three stacks of four or five. The model is too slow for ten pans on large stacks.
- That the usual offer stands if it keeps time, and that playing an offer sets the tempo.
- That the larger stacks on offer are the smallest that will do, and that a routine that's found
  fits in 120 steps. If one didn't, the search would panic and offer nothing.
- That an offer is the shortest loop, up to 11, 8 or 7 steps. A second slow model tries every routine
  of those lengths, on two melodies and all 15 sizes, and some tunes of each length are requested.
  It also checks the variations' routines, and every routine up to each ticket's par.
- That the page asks the search about the tune and lengths that it shows, and withdraws an offer
  that's stale.
- That the notes heard are the pans seen to be racked, through jumps, changes and mutes, and that
  each rings its own note when those come in quick succession.
- Which changes carry on and which start again, that each beat still falls when it would have, and
  that a pan that's retuned in the air rings only its new note. In Chromium, a change to a cycle of
  1,200 beats took up to 20 ms. One that held the page for over 100 ms would delay the music.
- That the real speaker sounds each note, at its pitch and on its beat, with the clatter and without
  clipping. test/listen.py renders the built page's Web Audio in Chromium, on a clock of its own,
  which it also stops and slows. It doesn't try a sound card, and nobody has listened by ear yet.
- That a swipe that scrolls changes nothing. The touch screen is Chromium's emulated one.
- That only the step that's lifted is moved, and that it lands in the gap, which doesn't jump about.
- The picture, the chart, the controls, links, scores and the WAV file.

## The code

It's all in site/src, apart from the script in test/ that listens to the built page.

| | |
|-|-|
| rules/ | The kitchen, a cycle, his place in a changing routine, a rhythm and an offer, with their claims |
| search/ | The searches for routines and variations, which run in a worker |
| audio/ | The synthesizer, the speaker and the WAV file |
| playhead | The place in the cycle, and how a frame moves it on, with its claims |
| draft, link, address | A request, the code that a link holds, and what the page starts with |
| bench, player, request, scores, sharing | The page's state |
| scene/, panels/, app | The picture and the controls |

The page uses Stet's look, icons, extra/sortable, extra/undo, tabs, dialog, toasts, tooltips and
shortcuts. It leaves two parts that might have fitted. A request is tapped in, and not ordered with
extra/sortable, so that each note is heard as it's chosen. The melody's grid isn't an
extra/data_table, since it's a set of radio buttons, with nothing to sort or filter. The switch
and the lengths are the browser's own controls.
