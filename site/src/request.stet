// The tune that's being requested, and the search for a routine that rings it.
import random
import worker
import ./address
import ./bench
import ./draft { Draft }
import ./player
import ./playhead { fastest }
import ./rules/kitchen { Pan }
import ./rules/notes { Note }
import ./rules/offer { Offer }
import ./rules/rhythm { Length }
import ./search/answer { Answer }
import ./search/goal { Goal }

pub type Search = incomplete | running | unavailable | answered(Answer)

// A request is an order for the pans, whatever they're tuned to. The bench starts it over when
// their number changes.
pub var draft = address.work().draft

tested claim @draft.fits(@melody.size)

// An answer is kept with its goal, so that it can't be shown for any other.
var latest: (Goal, Search)? = none

live melody = bench.current.melody
live pans = List.filled_by(@melody.size, pan => Int(pan))

pub live picks = @draft.picks
pub live tune = @picks.map(pan => @melody[pan])

live lengths_wanted: List<Length>? = if @draft.keeps_time { @draft.lengths } else { none }

live wanted: Goal? = if @picks.size == @melody.size {
  Goal { melody: @melody, layout: bench.current.layout, tune: @tune, lengths: @lengths_wanted }
} else {
  none
}

pub live search: Search = if @wanted is none {
  :incomplete
} else if @latest is some((goal, search)) and @wanted == goal {
  search
} else {
  :running
}

// An offer is proved to ring its own tune and rhythm. Those have to be what's asked for just now.
tested claim if @search
    is :answered(:offered(offer) | :impossible(_, some(offer)) | :out_of_time(some(offer))) {
  offer.tune == @tune and offer.setup.melody == @melody and offer.rhythm?.lengths == @lengths_wanted
}

task look_for_routine {
  restart on @wanted

  goal = @wanted else return
  found = await worker.run(() => answer.answer(goal))
  @latest = (goal, if found is some(reply) { :answered(reply) } else { :unavailable })
}

// Adds the pan to the end of the request, or takes it out if it's already there.
pub fn toggle(pan: Pan) {
  if @picks.has(pan) { return set_picks(@picks.filter(other => other != pan)) }
  set_picks(@picks + [pan])
  player.ring(@melody[pan])
}

pub fn set_length(place: Int, length: Length) { @draft.lengths[place] = length }

pub fn set_keeps_time(is_on: Bool) { @draft.keeps_time = is_on }

pub fn start_over() {
  @draft = Draft { ..Draft.blank(@melody.size), keeps_time: @draft.keeps_time }
}

const counts_a_minute = 100

// The offer is loaded whole, so it's played with the very melody and stacks that it was checked on.
pub fn play(offer: Offer) {
  if offer.rhythm is some(rhythm) {
    player.set_tempo(min(counts_a_minute * rhythm.pace, fastest))
  }

  bench.start_again_and_play(offer.setup)
}

pub table Order | label: Str {
  backwards     | "Backwards"
  rising        | "Rising"
  falling       | "Falling"
  shuffled      | "Shuffle"
}

pub fn pick_all(order: Order) {
  set_picks(match order {
    :backwards => @pans.reversed()
    :rising => @pans.sorted_by(pan => @melody[pan].semitones)
    :falling => @pans.sorted_by(pan => -@melody[pan].semitones)
    :shuffled => shuffled(@pans)
  })
}

fn shuffled(take pans: List<Pan>) -> List<Pan> {
  var rng = random.new(Random.below(1_000_000_000))
  rng.shuffle(edit pans)
  pans
}

fn set_picks(picks: List<Pan>) { @draft.picks = picks }
