// Lays a cycle out as a chart. Time runs across, and each pan is a thread that runs down from the
// hatch to the rack, and lies along a stack's level for as long as it waits there.
import ./rules/cycle { Cycle }
import ./rules/kitchen { Layout, Pan, Place }

pub const width = 840.0
pub const left = 64.0
const right = width - 12.0
pub const hatch_y = 16.0
const level_gap = 9.0
const lane_gap = 12.0

pub data Chart { layout: Layout, beat_count: Int }

pub fn Chart.beat_width(self) -> F64 { (right - left) / F64(@beat_count) }

pub fn Chart.x(self, position: F64) -> F64 {
  left + @beat_width() * min(position, F64(@beat_count))
}

// How many beats have been played at the nearest line between two of them.
pub fn Chart.beat_near(self, x: F64) -> Int {
  ((x - left) / @beat_width()).round().to_int_clamped(0, @beat_count)
}

pub fn Chart.lane_height(self) -> F64 { level_gap * F64(@layout.height) }

pub fn Chart.lane_top(self, lane: Int) -> F64 { 38.0 + (@lane_height() + lane_gap) * F64(lane) }

pub fn Chart.y(self, place: Place) -> F64 {
  below_stacks = @lane_top(@layout.stack_count)
  match place {
    :hatch => hatch_y
    :stack(stack, level) => @lane_top(Int(stack)) + @lane_height() - level_gap * (F64(level) + 0.5)
    :sink => below_stacks + 4.0
    :rack(_) => below_stacks + 34.0
  }
}

pub fn Chart.steps_y(self) -> F64 { @y(:rack(0)) + 20.0 }

pub fn Chart.height(self) -> F64 { @steps_y() + 14.0 }

// A thread runs from `start_x` at the hatch to `end_x` at the rack. `path` is in SVG's notation.
pub data Thread { key pan: Pan, start_x: F64, end_x: F64, path: Text }

// The threads, in the order that their pans leave the hatch.
pub fn Chart.threads(self, cycle: Cycle) -> List<Thread> {
  var threads = List<Thread>()
  for beat in 0..cycle.beats.size {
    carry = cycle.carry_at(beat) else continue
    (x1, y1) = (@x(F64(beat)), @y(carry.from))
    (x2, y2) = (@x(F64(beat + 1)), @y(carry.to))
    if carry.from == :hatch {
      threads.push(Thread { pan: carry.pan, start_x: x1, end_x: x1, path: "M {x1} {y1}" })
    }

    middle = (x1 + x2) / 2.0
    edit thread = threads[carry.pan]
    thread.path.add(" H {x1} C {middle} {y1} {middle} {y2} {x2} {y2}")
    thread.end_x = x2
  }

  threads
}
