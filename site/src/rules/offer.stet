// The page can only offer a routine as an Offer, and this file is the only one that can make one.
// So the searches need no proofs: they propose, and `Offer.checked` decides.
import ./notes { Note }
import ./setup { Setup }

pub type Offer { pub readonly setup: Setup, pub readonly tune: List<Note> }
  // An offered routine rings the requested notes, in exactly that order.
  claim @setup.plays(@tune)

pub fn Offer.checked(setup: Setup, tune: [Note]) -> Offer? {
  claim (result is not none) == setup.plays(tune)
  claim if result is some(offer) { offer.setup == setup and offer.tune == tune }

  if setup.plays(tune) { Offer { setup, tune } } else { none }
}
