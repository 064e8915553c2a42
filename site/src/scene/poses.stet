// Where things are in the picture, and how a pan gets from one place to another.
import math { pi }
import ../rules/kitchen { Carry, Layout, Place, Stack }

pub const width = 1000.0
pub const height = 500.0
pub const counter_y = 432.0
pub const rail_y = 58.0
pub const level_height = 33.0

pub data Point { x: F64, y: F64 }

pub fn mix(from: F64, to: F64, share: F64) -> F64 { from + (to - from) * share }

pub fn Point.toward(self, other: Point, share: F64) -> Point {
  Point { x: mix(@x, other.x, share), y: mix(@y, other.y, share) }
}

// Starts and ends gently as `share` goes from 0 to 1, and holds still outside that.
pub fn eased(share: F64) -> F64 { (1.0 - (share.clamp(0.0, 1.0) * pi).cos()) / 2.0 }

// A pan with a tilt of 0 faces us against the back wall. At 1 it lies flat, close up.
pub data Pose { at: Point, tilt: F64 }

pub const under_tap = Point { x: 858.0, y: 340.0 }

pub fn hatch_x(pan: Int) -> F64 { 56.0 + 42.5 * F64(pan) }

pub fn hook_x(hook: Int) -> F64 { 562.0 + 42.5 * F64(hook) }

// However many stacks there are, they stand in the middle of the counter.
pub fn stack_x(layout: Layout, stack: Stack) -> F64 {
  252.0 + 156.0 * (F64(Int(stack)) - F64(layout.stack_count - 1) / 2.0)
}

pub fn level_y(level: Int) -> F64 { counter_y - 7.0 - level_height * F64(level + 1) }

pub fn pose_at(layout: Layout, pan: Int, place: Place) -> Pose {
  match place {
    :hatch => Pose { at: Point { x: hatch_x(pan), y: 128.0 }, tilt: 0.0 }
    :stack(stack, level) => Pose {
      at: Point { x: stack_x(layout, stack), y: level_y(level) },
      tilt: 1.0,
    }
    :sink => Pose { at: under_tap, tilt: 1.0 }
    :rack(hook) => Pose { at: Point { x: hook_x(hook), y: rail_y + 60.0 }, tilt: 0.0 }
  }
}

// The pose of a pan that has gone this share of its way.
pub fn pose_along(layout: Layout, carry: Carry, share: F64) -> Pose {
  from = pose_at(layout, carry.pan, carry.from)
  to = pose_at(layout, carry.pan, carry.to)
  gone = eased(share)

  // A pan that's rinsed straight from the hatch swoops under the tap, and any other is lobbed.
  bend = if carry.from == :hatch and carry.to is :rack(_) {
    Point { x: 1180.0, y: 600.0 }
  } else {
    Point { x: mix(from.at.x, to.at.x, 0.5), y: max(min(from.at.y, to.at.y) - 220.0, 150.0) }
  }

  Pose {
    at: from.at.toward(bend, gone).toward(bend.toward(to.at, gone), gone),
    tilt: mix(from.tilt, to.tilt, gone),
  }
}
