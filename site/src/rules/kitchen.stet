// The kitchen, and the moves that carry one pan from place to place in it.

pub const max_pans = 10
pub const max_stacks = 3
pub const max_height = 5

pub type PanCount = Int where 1 <= it <= max_pans
pub type StackCount = Int where 1 <= it <= max_stacks
pub type Height = Int where 1 <= it <= max_height

// A pan is known by its place in the melody, from 0, since several pans may have the same note.
pub type Pan = Int

pub table Stack | label: Str {
  one           | "1"
  two           | "2"
  three         | "3"
}

pub data Layout { stack_count: StackCount, height: Height }

pub fn Layout.stacks(self) -> List<Stack> { Stack.all.filter(stack => @has(stack)) }

pub fn Layout.has(self, stack: Stack) -> Bool { Int(stack) < @stack_count }

// Stacking and rinsing take the pan that's in the sink, or else the next one from the hatch.
// Unstacking puts a stack's top pan in the sink.
pub type Move = stack(Stack) | unstack(Stack) | rinse | rest

pub fn Move.stack_used(self) -> Stack? {
  if self is :stack(stack) | :unstack(stack) { stack } else { none }
}

// A level counts up from 0 at the bottom of a stack, and a hook from 0 at the start of the rack.
pub type Place = hatch | stack(stack: Stack, level: Int) | sink | rack(hook: Int)

pub data Carry { pan: Pan, from: Place, to: Place }

// Why a move couldn't be made.
pub type Snag = no_pan | no_such_stack | stack_full | stack_empty | sink_full

pub type Outcome = carried(Carry) | missed(Snag) | rested

// The pan that rings, which is the one that reaches the rack.
pub fn Outcome.ringing(self) -> Pan? {
  if self is :carried(carry) and carry.to is :rack(_) { carry.pan } else { none }
}

pub type Kitchen {
  pub readonly layout: Layout,
  pub readonly pan_count: PanCount,
  // The pans from this one on are still waiting at the hatch.
  pub readonly next_pan: Pan,
  pub readonly stacks: List<List<Pan>>,
  pub readonly sink: Pan?,
  pub readonly rack: List<Pan>,
}
  claim 0 <= @next_pan <= @pan_count and @stacks.size == @layout.stack_count
  // No stack is ever higher than the layout allows.
  claim every pile in @stacks { pile.size <= @layout.height }
  // Each pan that has come in is in exactly one place, and there are no others.
  claim every pan: Pan {
    @stacks.sum(pile => pile.count_of(pan)) + Int(@sink == some(pan)) + @rack.count_of(pan)
      == Int(0 <= pan < @next_pan)
  }
  claim @stacks.sum(pile => pile.size) + Int(@sink is not none) + @rack.size == @next_pan

pub fn Kitchen.new(layout: Layout, pan_count: PanCount) -> Kitchen {
  claim result.layout == layout and result.pan_count == pan_count
  claim result.next_pan == 0 and result.rack.is_empty()

  stacks = List.filled(layout.stack_count, List<Pan>())
  Kitchen { layout, pan_count, next_pan: 0, stacks, sink: none, rack: [] }
}

pub fn Kitchen.is_done(self) -> Bool { @rack.size == @pan_count }

// The pans on a stack, from the bottom up. A stack that isn't there has none.
pub fn Kitchen.pile(self, stack: Stack) -> [Pan] {
  if @layout.has(stack) { @stacks[Int(stack)] } else { [] }
}

// The same pans in the same places, on other stacks. It's none if those can't hold them.
pub fn Kitchen.refitted(self, layout: Layout) -> Kitchen? {
  claim (result is not none) == @fits(layout)
  claim if result is some(kitchen) { kitchen.layout == layout and has_same_pans(self, kitchen) }

  var stacks = List<List<Pan>>()
  for stack in Stack.all {
    room = if layout.has(stack) { layout.height } else { 0 }
    if @pile(stack).size > room { return none }
    if layout.has(stack) { stacks.push(@pile(stack)) }
  }

  Kitchen { ..self, layout, stacks }
}

pub spec fn Kitchen.fits(self, layout: Layout) -> Bool {
  every i, pile in @stacks {
    pile.is_empty() or (i < layout.stack_count and pile.size <= layout.height)
  }
}

// Whether every pan is in the same place in both, whatever the size of their stacks.
pub spec fn has_same_pans(one: Kitchen, other: Kitchen) -> Bool {
  (one.pan_count, one.next_pan, one.sink) == (other.pan_count, other.next_pan, other.sink)
    and one.rack == other.rack
    and every stack: Stack { one.pile(stack) == other.pile(stack) }
}

// A full rack has each pan once, since there can't be any left elsewhere.
pub proof fn all_racked(kitchen: Kitchen) {
  require kitchen.is_done()
  claim every pan: Pan {
    kitchen.rack.count_of(pan) == Int(0 <= pan < kitchen.pan_count)
  }
}

// Each pan has to leave the hatch and reach the rack. This counts those that are still to happen.
pub fn Kitchen.work_left(self) -> Int { (@pan_count - @next_pan) + (@pan_count - @rack.size) }

// Whether the pan is at that place, with nothing on top of it or ahead of it.
pub spec fn Kitchen.can_lift(self, pan: Pan, place: Place) -> Bool {
  match place {
    :hatch => pan == @next_pan and pan < @pan_count
    :sink => @sink == some(pan)
    :stack(stack, level) => @layout.has(stack)
      and @stacks[Int(stack)].last() == some(pan)
      and level == @stacks[Int(stack)].size - 1
    :rack(_) => false
  }
}

// Whether `after` is `before` with just that one pan moved, from within reach to the top of a
// stack, the empty sink or the rack's next hook.
pub spec fn is_carry(before: Kitchen, carry: Carry, after: Kitchen) -> Bool {
  before.can_lift(carry.pan, carry.from)
    and after.layout == before.layout
    and after.pan_count == before.pan_count
    and after.next_pan == before.next_pan + Int(carry.from == :hatch)
    and after.sink == (if carry.to == :sink { some(carry.pan) } else { none })
    and (before.sink is none or carry.from == :sink)
    and after.rack == before.rack + (if carry.to is :rack(_) { [carry.pan] } else { [] })
    and (if carry.to is :rack(hook) { hook == before.rack.size })
    and every i in 0..before.stacks.size {
      after.stacks[i] == pile_after(before.stacks[i], i, carry)
    }
}

spec fn pile_after(pile: [Pan], index: Int, carry: Carry) -> [Pan] {
  if carry.from is :stack(stack, _) and Int(stack) == index and pile.size > 0 {
    return pile[..pile.size - 1]
  }

  if carry.to is :stack(stack, _) and Int(stack) == index { return pile + [carry.pan] }
  pile
}

// Whether the outcome tells all that changed from one kitchen to the next.
pub spec fn is_step(before: Kitchen, outcome: Outcome, after: Kitchen) -> Bool {
  if outcome is :carried(carry) { is_carry(before, carry, after) } else { after == before }
}

// Whether the move, made in this kitchen, has that outcome. This is README.md's table of steps.
pub spec fn is_outcome_of(before: Kitchen, move: Move, outcome: Outcome) -> Bool {
  match outcome {
    :carried(carry) => before.allows(move) and is_called_for(before, move, carry)
    :missed(snag) => not before.allows(move) and is_snag_of(before, move, snag)
    :rested => move == :rest
  }
}

// Whether the carry goes from and to the places that the move names.
spec fn is_called_for(before: Kitchen, move: Move, carry: Carry) -> Bool {
  is_at_hand = if before.sink is none { carry.from == :hatch } else { carry.from == :sink }
  match move {
    :stack(stack) => is_at_hand and carry.to == :stack(stack, before.stacks[Int(stack)].size)
    :unstack(stack) => carry.to == :sink and carry.from is :stack(from, _) and from == stack
    :rinse => is_at_hand and carry.to is :rack(_)
    :rest => false
  }
}

// Whether the reason that's given for a miss is true, and is one that would stop this move.
spec fn is_snag_of(before: Kitchen, move: Move, snag: Snag) -> Bool {
  match snag {
    :no_pan =>
      move is :stack(_) | :rinse and before.sink is none and before.next_pan == before.pan_count
    :no_such_stack => move is :stack(stack) | :unstack(stack) and Int(stack) >= before.stacks.size
    :stack_full => move is :stack(stack)
      and before.stacks.get(Int(stack)) is some(pile)
      and pile.size == before.layout.height
    :stack_empty =>
      move is :unstack(stack) and before.stacks.get(Int(stack)) is some(pile) and pile.is_empty()
    :sink_full => move is :unstack(_) and before.sink is not none
  }
}

// Makes the move if it can be made, and otherwise leaves everything where it is.
pub fn Kitchen.make(edit self, move: Move) -> Outcome {
  claim is_step(old self, result, self)
  claim (result is :carried(_)) == (old self).allows(move)
  claim is_outcome_of(old self, move, result)

  match move {
    :stack(stack) => @stack_on(stack)
    :unstack(stack) => @unstack_from(stack)
    :rinse => @rinse()
    :rest => :rested
  }
}

// Whether the move has a pan to carry, and room to put it down.
pub spec fn Kitchen.allows(self, move: Move) -> Bool {
  has_pan = @sink is not none or @next_pan < @pan_count
  match move {
    :stack(stack) => has_pan and @layout.has(stack) and @stacks[Int(stack)].size < @layout.height
    :unstack(stack) => @sink is none and @layout.has(stack) and @stacks[Int(stack)].size > 0
    :rinse => has_pan
    :rest => false
  }
}

fn Kitchen.pan_at_hand(self) -> (Pan, Place)? {
  if @sink is some(pan) { return (pan, :sink) }
  if @next_pan < @pan_count { (@next_pan, :hatch) } else { none }
}

fn Kitchen.stack_on(edit self, stack: Stack) -> Outcome {
  if not @layout.has(stack) { return :missed(:no_such_stack) }
  (pan, from) = @pan_at_hand() else return :missed(:no_pan)
  level = @stacks[Int(stack)].size
  if level == @layout.height { return :missed(:stack_full) }

  if from == :hatch { @next_pan += 1 }
  @sink = none
  @stacks[Int(stack)].push(pan)
  :carried(Carry { pan, from, to: :stack(stack, level) })
}

fn Kitchen.unstack_from(edit self, stack: Stack) -> Outcome {
  if not @layout.has(stack) { return :missed(:no_such_stack) }
  if @sink is not none { return :missed(:sink_full) }
  pan = @stacks[Int(stack)].pop() else return :missed(:stack_empty)

  @sink = pan
  :carried(Carry { pan, from: :stack(stack, @stacks[Int(stack)].size), to: :sink })
}

fn Kitchen.rinse(edit self) -> Outcome {
  (pan, from) = @pan_at_hand() else return :missed(:no_pan)

  if from == :hatch { @next_pan += 1 }
  @sink = none
  @rack.push(pan)
  :carried(Carry { pan, from, to: :rack(@rack.size - 1) })
}
