// What there is to hear on each beat.
import ../rules/cycle { Beat }
import ../rules/kitchen { Stack }
import ../rules/notes { Note }

// Only a ring is tuned. The rest is the percussion.
pub type Sound = ring(Note) | clank(Stack) | plop | splash | knock | thump

pub fn sounds_of(beat: Beat, melody: [Note]) -> List<Sound> {
  // A note sounds when, and only when, a pan reaches the rack. It's that pan's note, played once.
  claim result.filter_map(sound => sound.note())
    == if beat.outcome.ringing() is some(pan) { [melody[pan]] } else { [] }

  var sounds: List<Sound> = match beat.outcome {
    :rested => []
    :missed(_) => [:knock]
    :carried(carry) => match carry.to {
      :stack(stack, _) => [:clank(stack)]
      :rack(_) => [:ring(melody[carry.pan]), :splash]
      :sink | :hatch => [:plop]
    }
  }

  // A thump on the first step of each lap lets the ear follow the loop.
  if beat.cue == :step(0) { sounds.push(:thump) }
  sounds
}

pub fn Sound.note(self) -> Note? {
  if self is :ring(note) { note } else { none }
}
