fn after(moves: [Move]) -> Kitchen {
  var kitchen = Kitchen(Layout { stack_count: 2, height: 2 }, 3)
  for move in moves { _ = kitchen.make(move) }
  kitchen
}

fn outcome_of(move: Move, following: [Move]) -> Outcome {
  var kitchen = after(following)
  kitchen.make(move)
}

test "pans that are only rinsed keep their order" {
  kitchen = after([:rinse, :rinse, :rinse])
  expect kitchen.rack == [0, 1, 2] and kitchen.is_done()
}

test "pans come off a stack in reverse" {
  kitchen = after([:stack(:a), :stack(:a), :rinse, :unstack(:a), :rinse, :unstack(:a), :rinse])
  expect kitchen.rack == [2, 1, 0]
}

test "a pan goes from one stack to another by way of the sink" {
  kitchen = after([:stack(:a), :stack(:a), :unstack(:a), :stack(:b)])
  expect kitchen.stacks == [[0], [1]] and kitchen.sink is none and kitchen.next_pan == 2
}

test "a move that can't be made says why" {
  expect outcome_of(:stack(:a), [:stack(:a), :stack(:a)]) == :missed(:stack_full)
  expect outcome_of(:unstack(:b), [:stack(:a)]) == :missed(:stack_empty)
  expect outcome_of(:unstack(:b), [:stack(:a), :stack(:b), :unstack(:a)]) == :missed(:sink_full)
  expect outcome_of(:rinse, [:stack(:a), :stack(:a), :stack(:b)]) == :missed(:no_pan)
  expect outcome_of(:stack(:b), [:rinse, :rinse, :rinse]) == :missed(:no_pan)
  expect outcome_of(:stack(:c), []) == :missed(:no_such_stack)
  expect outcome_of(:unstack(:c), []) == :missed(:no_such_stack)
  expect outcome_of(:rest, []) == :rested
}
