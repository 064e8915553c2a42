// The page can only offer a routine as an Offer, and this file is the only one that can make one.
// So the searches need no proofs: they propose, and `Offer.checked` decides.
import ../timing { loop_length }
import ./cycle { goes_round, rung }
import ./notes { Note }
import ./rhythm { Rhythm, ringing_beats }
import ./setup { Setup }

pub type Offer {
  pub readonly setup: Setup,
  pub readonly tune: List<Note>,
  pub readonly rhythm: Rhythm? = none,
}
  // An offered routine rings the requested notes, in exactly that order.
  claim @setup.plays(@tune)
  // If it's offered in a rhythm, it keeps to that.
  claim if @rhythm is some(rhythm) { rhythm.is_kept_by(@setup.cycle().beats) }

pub fn Offer.checked(setup: Setup, tune: [Note]) -> Offer? {
  claim (result is not none) == setup.plays(tune)
  claim if result is some(offer) { offer.setup == setup and offer.tune == tune }

  if setup.plays(tune) { Offer { setup, tune } } else { none }
}

// The same offer with a rhythm promised too, if its routine keeps to that.
pub fn Offer.in_time(self, rhythm: Rhythm) -> Offer? {
  claim (result is not none) == rhythm.is_kept_by(@setup.cycle().beats)
  claim if result is some(offer) {
    offer.setup == @setup and offer.tune == @tune and offer.rhythm == some(rhythm)
  }

  if rhythm.is_kept_by(@setup.cycle().beats) { Offer { ..self, rhythm } } else { none }
}

// These are README.md's rules for keeping time.
pub proof fn keeps_time(offer: Offer, rhythm: Rhythm) {
  require offer.rhythm == some(rhythm)

  spec beats = offer.setup.cycle().beats
  spec rings = ringing_beats(beats)
  spec last = rhythm.lengths.size - 1
  claim beats.size <= 120 and rhythm.pace >= 2 and rings.size == rhythm.lengths.size > 0
  claim every i in 0..last { rings[i + 1] - rings[i] == rhythm.lengths[i] * rhythm.pace }
  claim (loop_length(beats.size) + rings[0] - rings[last]) % rhythm.pace == 0
  claim loop_length(beats.size) + rings[0] - rings[last] >= rhythm.lengths[last] * rhythm.pace
}

// The tune never lurches. Whoever taps out counts from its first note finds every note on a tap,
// however many cycles have gone by.
pub proof fn stays_on_the_count(offer: Offer, rhythm: Rhythm, cycles: Size, note: Size) {
  require offer.rhythm == some(rhythm) and note < rhythm.lengths.size

  spec beats = offer.setup.cycle().beats
  spec rings = ringing_beats(beats)
  claim (cycles * loop_length(beats.size) + rings[note] - rings[0]) % rhythm.pace == 0

  decreases (cycles, note)

  keeps_time(offer, rhythm)
  spec last = rhythm.lengths.size - 1
  if note > 0 {
    stays_on_the_count(offer, rhythm, cycles, note - 1)
  } else if cycles > 0 {
    stays_on_the_count(offer, rhythm, cycles - 1, last)
  }
}

// Whoever plays an offer hears their tune, and sees no move but the offered steps, in turn.
pub proof fn is_as_offered(offer: Offer) {
  spec beats = offer.setup.cycle().beats
  spec routine = offer.setup.routine
  claim rung(beats).map(pan => offer.setup.melody[pan]) == offer.tune
  claim every i, beat in beats { routine.size > 0 and beat.move == routine[i % routine.size] }

  prove every i in 0..beats.size {
    routine.size > 0 and beats[i].move == routine[i % routine.size]
  } by {
    goes_round(offer.setup.cycle(), i)
  }
}
