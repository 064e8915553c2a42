import ./kitchen { Layout, Move }
import ./plain { plain_tune }

fn with_routine(routine: List<Move>) -> Setup {
  Setup { melody: [:c, :e, :e, :g], layout: Layout { stack_count: 1, height: 3 }, routine }
}

test "a routine is offered only for the tune that it rings" {
  swapping = with_routine([:stack(:one), :rinse, :unstack(:one), :rinse])
  expect Offer.checked(swapping, [:e, :c, :g, :e]) is not none
  expect Offer.checked(swapping, [:e, :c, :e, :g]) is none
  expect Offer.checked(swapping, [:e, :c, :g]) is none
}

test "a routine that leaves pans for closing time isn't offered, even for the right tune" {
  lazy = with_routine([:stack(:one)])
  expect lazy.tune() == [:e, :e, :c, :g]
  expect Offer.checked(lazy, [:e, :e, :c, :g]) is none
}

test "a routine is offered for just the tune that it rings in the slow model" (setup: Setup) {
  expected = plain_tune(setup.melody, setup.layout, setup.routine)
  expect Offer.checked(setup, setup.tune())?.tune == expected
}
