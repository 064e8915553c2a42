// The page can only offer a routine as an Offer, and this file is the only one that can make one.
// So the searches need no proofs: they propose, and `Offer.checked` decides.
import ./cycle { goes_round, rung }
import ./notes { Note }
import ./setup { Setup }

pub type Offer { pub readonly setup: Setup, pub readonly tune: List<Note> }
  // An offered routine rings the requested notes, in exactly that order.
  claim @setup.plays(@tune)

pub fn Offer.checked(setup: Setup, tune: [Note]) -> Offer? {
  claim (result is not none) == setup.plays(tune)
  claim if result is some(offer) { offer.setup == setup and offer.tune == tune }

  if setup.plays(tune) { Offer { setup, tune } } else { none }
}

// Whoever plays an offer hears their tune, and sees no move but the offered steps, in turn.
pub proof fn is_as_offered(offer: Offer) {
  spec beats = offer.setup.cycle().beats
  spec routine = offer.setup.routine
  claim rung(beats).map(pan => offer.setup.melody[pan]) == offer.tune
  claim every i, beat in beats { routine.size > 0 and beat.move == routine[i % routine.size] }

  prove every i in 0..beats.size {
    routine.size > 0 and beats[i].move == routine[i % routine.size]
  } by {
    goes_round(offer.setup.cycle(), i)
  }
}
