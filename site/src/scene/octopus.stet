// The dishwasher, who is an octopus, since nobody else could keep up.
import math { pi }
import ../rules/cycle { Cycle }
import ../timing { beat_at, landing }
import ./poses { Point, eased, mix, pose_along }

const head = Point { x: 665.0, y: 318.0 }

data Arm { root: Point, resting: Point }

// These three take the beats in turn. While one carries, one is reaching out and one coming back.
const working_arms = [
  Arm { root: Point { x: 615.0, y: 398.0 }, resting: Point { x: 538.0, y: 290.0 } },
  Arm { root: Point { x: 715.0, y: 398.0 }, resting: Point { x: 782.0, y: 282.0 } },
  Arm { root: Point { x: 590.0, y: 408.0 }, resting: Point { x: 495.0, y: 352.0 } },
]

const spare_arm = Arm { root: Point { x: 745.0, y: 410.0 }, resting: Point { x: 796.0, y: 345.0 } }

pub view Octopus(cycle: Cycle, position: F64) {
  live tips = List.filled_by(working_arms.size, arm => tip_of(arm, cycle, position))
  live bounce = (position * pi).sin().abs()
  live is_puzzled = position > F64(beat_at(position))
    and cycle.beats.get(beat_at(position))?.outcome is some(:missed(_))

  <Tentacle
    root={spare_arm.root}
    tip={Point { ..spare_arm.resting, y: spare_arm.resting.y - 14.0 * @bounce }}
  />
  for arm, tip in @tips key arm { <Tentacle root={working_arms[arm].root} tip={tip}/> }
  <g transform="translate({head.x} {head.y - 6.0 * @bounce})">
    <Head watching={@tips[beat_at(position) % working_arms.size]} is_puzzled={@is_puzzled}/>
  </g>
}

fn tip_of(arm: Int, cycle: Cycle, position: F64) -> Point {
  resting = working_arms[arm].resting
  next_beat = beat_at(position) + 1
  own_beat = next_beat - (next_beat - arm).floor_mod(working_arms.size)
  carry = cycle.carry_at(own_beat) else return resting

  since_lift = position - F64(own_beat)
  pose = pose_along(cycle.end().layout, carry, since_lift / landing)
  grip = Point {
    x: pose.at.x + mix(6.0, 40.0, pose.tilt),
    y: pose.at.y + mix(14.0, 10.0, pose.tilt),
  }

  grip.toward(resting, eased(max(-since_lift, (since_lift - landing) / 0.5)))
}

view Head(watching: Point, is_puzzled: Bool) {
  live gaze = (watching.y - head.y).atan2(watching.x - head.x)

  <path
    class="skin"
    d="M -62 100 C -52 60 -78 40 -76 -10 C -74 -95 74 -95 76 -10 C 78 40 52 60 62 100 Z"
  />
  <path class="freckles" d="M -52 -32 h 0.1 M -40 -46 h 0.1 M -58 -14 h 0.1 M 54 -26 h 0.1"/>
  <g transform="rotate(9)">
    <path class="cap" d="M -50 -56 L -42 -96 Q 0 -112 42 -96 L 50 -56 Q 0 -72 -50 -56 Z"/>
    <path class="cap-band" d="M -46 -68 Q 0 -84 46 -68"/>
  </g>
  for side in [-1, 1] {
    <ellipse class="cheek" cx={50 * side} cy="32" rx="11" ry="7"/>
    <g class="eye">
      <ellipse class="white" cx={27 * side} cy="4" rx="17" ry="20"/>
      <circle
        class="pupil"
        cx={27.0 * F64(side) + 7.0 * @gaze.cos()}
        cy={4.0 + 9.0 * @gaze.sin()}
        r="8.5"
      />
    </g>
  }
  if is_puzzled {
    <path class="mouth" d="M -13 44 q 6.5 -8 13 0 t 13 0"/>
    <text class="question" x="76" y="-62">"?"</text>
  } else {
    <path class="mouth" d="M -15 38 q 15 16 30 0"/>
  }
}

const joint_count = 24

view Tentacle(root: Point, tip: Point) {
  live joints = List.filled_by(joint_count + 1, i => joint_at(root, tip, F64(i) / F64(joint_count)))
  live outline =
    @joints.map(joint => joint.edge(1.0)) + @joints.reversed().map(joint => joint.edge(-1.0))

  <path class="skin" d="M {points(@outline, " L ")} Z"/>
  <path
    class="suckers"
    d="M {points(@joints[2..joint_count - 2].chunks(2).map(pair => pair[0].at), " h 0.1 M ")} h 0.1"
  />
}

fn points(all: [Point], between: Str) -> Text {
  all.map(point => "{point.x.to_fixed(1)} {point.y.to_fixed(1)}").join(between)
}

// A point on a tentacle's spine, with the way that it's heading and half of its thickness there.
data Joint { at: Point, heading: F64, girth: F64 }

fn Joint.edge(self, side: F64) -> Point {
  Point { x: @at.x - side * @girth * @heading.sin(), y: @at.y + side * @girth * @heading.cos() }
}

// The spine is a cubic curve, which leaves the water sideways and curls over at its tip.
fn joint_at(root: Point, tip: Point, share: F64) -> Joint {
  outward = ((tip.x - root.x) * 1.1).clamp(-130.0, 130.0)
  slack = max((tip.x - root.x).abs() - 100.0, 0.0)
  elbow = Point { x: root.x + outward, y: root.y - 20.0 - slack * 0.65 }
  wrist = Point { x: tip.x - outward * 0.7, y: tip.y + 15.0 + slack * 0.3 }

  middle = elbow.toward(wrist, share)
  behind = root.toward(elbow, share).toward(middle, share)
  ahead = middle.toward(wrist.toward(tip, share), share)
  Joint {
    at: behind.toward(ahead, share),
    heading: (ahead.y - behind.y).atan2(ahead.x - behind.x),
    girth: mix(17.0, 3.0, share),
  }
}
