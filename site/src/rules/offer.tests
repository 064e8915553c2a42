import ./kitchen { Layout, Move }

fn with_routine(routine: List<Move>) -> Setup {
  Setup { melody: [:c, :e, :e, :g], layout: Layout { stack_count: 1, height: 3 }, routine }
}

test "a routine is offered only for the tune that it rings" {
  swapping = with_routine([:stack(:one), :rinse, :unstack(:one), :rinse])
  expect Offer.checked(swapping, [:e, :c, :g, :e]) is not none
  expect Offer.checked(swapping, [:e, :c, :e, :g]) is none
  expect Offer.checked(swapping, [:e, :c, :g]) is none
}

test "a routine that leaves pans for closing time isn't offered, even for the right tune" {
  lazy = with_routine([:stack(:one)])
  expect lazy.tune() == [:e, :e, :c, :g]
  expect Offer.checked(lazy, [:e, :e, :c, :g]) is none
}
