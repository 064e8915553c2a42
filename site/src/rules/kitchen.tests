fn after(moves: [Move]) -> Kitchen {
  var kitchen = Kitchen(Layout { stack_count: 2, height: 2 }, 3)
  for move in moves { _ = kitchen.make(move) }
  kitchen
}

fn outcome_of(move: Move, following: [Move]) -> Outcome {
  var kitchen = after(following)
  kitchen.make(move)
}

test "pans that are only rinsed keep their order" {
  kitchen = after([:rinse, :rinse, :rinse])
  expect kitchen.rack == [0, 1, 2] and kitchen.is_done()
}

test "pans come off a stack in reverse" {
  kitchen =
    after([:stack(:one), :stack(:one), :rinse, :unstack(:one), :rinse, :unstack(:one), :rinse])
  expect kitchen.rack == [2, 1, 0]
}

test "a pan goes from one stack to another by way of the sink" {
  kitchen = after([:stack(:one), :stack(:one), :unstack(:one), :stack(:two)])
  expect kitchen.stacks == [[0], [1]] and kitchen.sink is none and kitchen.next_pan == 2
}

test "a move that can't be made says why" {
  expect outcome_of(:stack(:one), [:stack(:one), :stack(:one)]) == :missed(:stack_full)
  expect outcome_of(:unstack(:two), [:stack(:one)]) == :missed(:stack_empty)
  expect outcome_of(:unstack(:two), [:stack(:one), :stack(:two), :unstack(:one)])
    == :missed(:sink_full)
  expect outcome_of(:rinse, [:stack(:one), :stack(:one), :stack(:two)]) == :missed(:no_pan)
  expect outcome_of(:stack(:two), [:rinse, :rinse, :rinse]) == :missed(:no_pan)
  expect outcome_of(:stack(:three), []) == :missed(:no_such_stack)
  expect outcome_of(:unstack(:three), []) == :missed(:no_such_stack)
  expect outcome_of(:rest, []) == :rested
}
