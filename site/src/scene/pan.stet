// The drawing of one pan.
import ../rules/notes { Note }
import ./poses { Pose, mix }

// Like bells, larger pans ring lower.
fn radius_of(note: Note) -> F64 { 21.0 - 0.3 * F64(note.semitones) }

pub view PanFigure(note: Note, pose: Pose) {
  live rx = radius_of(note)
  live ry = @rx * mix(1.0, 0.2, pose.tilt)
  live depth = 13.5 * pose.tilt
  live foot = @rx * 0.9
  live wall =
    "M {-@rx} 0 L {-@foot} {@depth} A {@foot} {@ry * 0.9} 0 0 0 {@foot} {@depth} L {@rx} 0 Z"

  <g
    class="pan note-{note.name}"
    transform="translate({pose.at.x} {pose.at.y}) scale({mix(1.0, 2.4, pose.tilt)})"
  >
    <g transform="rotate({mix(-90.0, -12.0, pose.tilt)})">
      <rect
        class="handle"
        x={@rx - 3.0}
        y="-2.5"
        width={mix(48.0 - @rx, 18.0, pose.tilt)}
        height="5"
        rx="2.5"
      />
    </g>
    <path class="wall" d={@wall}/>
    <ellipse class="rim" rx={@rx} ry={@ry}/>
    <ellipse class="inside" rx={@rx * 0.84} ry={@ry * 0.8}/>
    <text y={mix(0.5, 11.0, pose.tilt)} font-size={mix(19.0, 9.5, pose.tilt)}>{note.label}</text>
  </g>
}
