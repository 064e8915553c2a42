// What it is for a cycle to keep time.
import ../timing { loop_length }
import ./cycle { Beat }

// The longest cycle that counts as keeping time. The breath after it isn't part of it.
pub const max_beats = 120
pub const max_length = 4
pub const least_pace = 2

// How many counts a note lasts.
pub type Length = Int where 1 <= it <= max_length

// How many beats make a count.
pub type Pace = Int where it >= least_pace

pub data Rhythm { lengths: List<Length>, pace: Pace }

pub fn Rhythm.is_kept_by(self, beats: [Beat]) -> Bool {
  rings = ringing_beats(beats)
  if beats.size > max_beats or rings.is_empty() or rings.size != @lengths.size { return false }

  last = rings.size - 1
  for i in 0..last {
    if rings[i + 1] - rings[i] != @lengths[i] * @pace { return false }
  }

  @can_repeat_after(loop_length(beats.size) + rings[0] - rings[last])
}

// Whether the repeat is in time, with this many beats from the last note to the next cycle's first.
pub fn Rhythm.can_repeat_after(self, gap: Int) -> Bool {
  gap % @pace == 0 and gap >= @lengths[@lengths.size - 1] * @pace
}

// The beats on which a note rings, counted from 0.
pub fn ringing_beats(beats: [Beat]) -> List<Int> {
  claim every at: Int {
    result.has(at) == (0 <= at < beats.size and beats[at].outcome.ringing() is not none)
  }

  claim every i in 1..result.size { result[i - 1] < result[i] }

  var rings = List<Int>()
  for at, beat in beats {
    if beat.outcome.ringing() is not none { rings.push(at) }
  }

  rings
}
