import ./beat_model { are_in_time, plain_gaps, plain_tune }
import ./kitchen { Layout, Move }
import ./rhythm { Length }

fn with_routine(routine: List<Move>) -> Setup {
  Setup { melody: [:c, :e, :e, :g], layout: Layout { stack_count: 1, height: 3 }, routine }
}

test "a routine is offered only for the tune that it rings" {
  swapping = with_routine([:stack(:one), :rinse, :unstack(:one), :rinse])
  expect Offer.checked(swapping, [:e, :c, :g, :e]) is not none
  expect Offer.checked(swapping, [:e, :c, :e, :g]) is none
  expect Offer.checked(swapping, [:e, :c, :g]) is none
}

test "a routine that leaves pans for closing time isn't offered, even for the right tune" {
  lazy = with_routine([:stack(:one)])
  expect lazy.tune() == [:e, :e, :c, :g]
  expect Offer.checked(lazy, [:e, :e, :c, :g]) is none
}

test "a routine is offered for just the tune that it rings in the slow model" (setup: Setup) {
  expected = plain_tune(setup.melody, setup.layout, setup.routine)
  expect Offer.checked(setup, setup.tune())?.tune == expected
}

fn is_in_time(setup: Setup, lengths: List<Length>, pace: Int) -> Bool {
  offer = Offer.checked(setup, setup.tune()) else return false
  offer.in_time(Rhythm { lengths, pace }) is not none
}

test "a routine is offered only in the rhythm that it rings, repeat and all" {
  // The notes are 2 beats apart, and there are 6 from the last to the next cycle's first.
  swapping = with_routine([:stack(:one), :rinse, :unstack(:one), :rinse])
  expect is_in_time(swapping, [1, 1, 1, 1], 2) and is_in_time(swapping, [1, 1, 1, 3], 2)
  expect not is_in_time(swapping, [1, 1, 1, 4], 2)
  expect not is_in_time(swapping, [1, 1, 2, 1], 2)
  expect not is_in_time(swapping, [1, 1, 1, 1], 3)
  expect not is_in_time(swapping, [1, 1, 1], 2) and not is_in_time(swapping, [], 2)
}

fn rinse_after(rests: Int) -> List<Move> { List.filled(rests, Move.rest) + [Move.rinse] }

test "a cycle of 120 beats can keep time, and a longer one can't" {
  notes = rinse_after(1) + rinse_after(1) + rinse_after(1)
  expect is_in_time(with_routine(rinse_after(113) + notes), [1, 1, 1, 1], 2)

  // These ring every 48 beats, and repeat 16 after the last note, but take 154.
  slow = with_routine(rinse_after(9) + List.filled(38, Move.rest))
  expect slow.cycle().beats.size == 154 and not is_in_time(slow, [3, 3, 3, 1], 16)
}

test "a routine keeps time just when it does in the slow model" {
  (pace, last) = (each(2..=7), each(1..=4))
  lengths: List<Length> = [2, 1, 3, last]
  notes = rinse_after(2 * pace - 1) + rinse_after(pace - each(0, 1, 2)) + rinse_after(3 * pace - 1)
  for lead_in in 0..120 - notes.size {
    setup = with_routine(rinse_after(lead_in) + notes)
    gaps = plain_gaps(setup.melody, setup.layout, setup.routine) else panic("it doesn't finish")
    expect is_in_time(setup, lengths, pace) == are_in_time(gaps, lengths, pace)
  }
}
