// The page's answer to a request for a tune.
import ../rules/kitchen { Layout, Move, max_height, max_stacks }
import ../rules/offer { Offer }
import ../rules/rhythm { Rhythm }
import ../rules/setup { Routine, Setup }
import ./goal { Goal }
import ./loops { find_loop, longest_loop }
import ./route { find_route }
import ./timed { find_timed_route }

// A tune is impossible if its order can't be made, and out of time if only its rhythm can't. Either
// comes with a routine for larger stacks, if any will do.
pub type Answer =
  | offered(Offer)
  | impossible(notes_rung: Int, with_more_room: Offer?)
  | out_of_time(with_more_room: Offer?)

pub fn answer(goal: Goal) -> Answer {
  claim if result is :offered(offer) { is_for(offer, goal) and offer.setup.layout == goal.layout }
  claim if result is :impossible(_, some(offer)) | :out_of_time(some(offer)) {
    is_for(offer, goal) and is_larger(offer.setup.layout, goal.layout)
  }

  claim if result is :out_of_time(_) { goal.lengths is not none }

  match find_route(goal) {
    :found(route) => if offer_to_suit(goal, route) is some(offer) {
      :offered(offer)
    } else {
      :out_of_time(with_more_room(goal))
    }
    :dead_end(notes_rung) => :impossible(notes_rung, with_more_room(goal))
  }
}

spec fn is_for(offer: Offer, goal: Goal) -> Bool {
  offer.setup.melody == goal.melody
    and offer.tune == goal.tune
    and offer.rhythm?.lengths == goal.lengths
}

spec fn is_larger(layout: Layout, than: Layout) -> Bool {
  layout != than and layout.stack_count >= than.stack_count and layout.height >= than.height
}

// The route shows that the order can be made. This is none if no routine keeps the goal's time.
fn offer_to_suit(goal: Goal, route: [Move]) -> Offer? {
  claim if result is some(offer) { is_for(offer, goal) and offer.setup.layout == goal.layout }
  claim if result is none { goal.lengths is not none }

  lengths = goal.lengths else return best_offer(goal, route)
  timed = try find_timed_route(goal, lengths)
  rhythm = Rhythm { lengths, pace: timed.pace }
  if best_offer(goal, route).in_time(rhythm) is some(usual) { return usual }

  offer = checked_offer(goal, repeated_part(timed.moves))
  some(offer.in_time(rhythm) else panic("the search found a routine that doesn't keep time"))
}

// Prefers a short loop to the route, which takes just one lap.
fn best_offer(goal: Goal, route: [Move]) -> Offer {
  claim result.setup.melody == goal.melody and result.setup.layout == goal.layout
  claim result.tune == goal.tune and result.rhythm is none

  phrase = repeated_part(route)
  max_length = min(longest_loop(goal.layout.stack_count), phrase.size - 1)
  checked_offer(goal, find_loop(goal, max_length) else copy phrase)
}

fn checked_offer(goal: Goal, steps: [Move]) -> Offer {
  routine = Routine.of(steps) else panic("the search found a routine that's too long")
  Offer.checked(Setup { melody: goal.melody, layout: goal.layout, routine }, goal.tune)
    else panic("the search found a routine that doesn't ring the tune")
}

// The shortest beginning that makes the same moves as the whole route when it's looped.
fn repeated_part(route: [Move]) -> [Move] {
  for length in 1..route.size {
    if route[length..] == route[..route.size - length] { return route[..length] }
  }

  route
}

fn with_more_room(goal: Goal) -> Offer? {
  claim if result is some(offer) {
    is_for(offer, goal) and is_larger(offer.setup.layout, goal.layout)
  }

  for layout in larger_layouts(goal.layout) {
    roomier = Goal { ..copy goal, layout }
    :found(route) = find_route(roomier) else continue
    if offer_to_suit(roomier, route) is some(offer) { return offer }
  }

  none
}

// The layouts that are at least as large both ways, with the fewest places for pans first.
fn larger_layouts(layout: Layout) -> List<Layout> {
  claim every other in result { is_larger(other, layout) }

  var layouts = List<Layout>()
  for stack_count in layout.stack_count..=max_stacks {
    for height in layout.height..=max_height { layouts.push(Layout { stack_count, height }) }
  }

  layouts.filter(other => other != layout).sorted_by(other => other.stack_count * other.height)
}
