// A setup is all that the player chooses: the melody, the stacks and the routine.
import ./cycle { Cycle, rung, wash }
import ./kitchen { Layout, Move }
import ./notes { Melody, Note }

// This leaves room for the longest routines that the search comes up with.
pub const max_steps = 120

pub type Routine = List<Move> where it.size <= max_steps

pub data Setup { melody: Melody, layout: Layout, routine: Routine }

pub fn Setup.cycle(self) -> Cycle {
  claim result.routine == @routine and result.resumed_at == 0
  claim result.end().layout == @layout and result.end().pan_count == @melody.size

  wash(@layout, @melody.size, @routine)
}

// The notes in the order that they ring.
pub fn Setup.tune(self) -> List<Note> {
  claim result == rung(@cycle().beats).map(pan => @melody[pan])

  @cycle().end().rack.map(pan => @melody[pan])
}

// Whether the routine rings just this tune, by itself, with nothing left for closing time.
pub fn Setup.plays(self, tune: [Note]) -> Bool {
  claim result
    == (rung(@cycle().beats).map(pan => @melody[pan]) == tune
      and every beat in @cycle().beats { beat.cue != :closing })

  not @cycle().needs_closing() and @tune() == tune
}
