// The picture of the kitchen at one moment of a cycle.
import ../rules/cycle { Cycle }
import ../rules/kitchen { Kitchen, Layout, Pan }
import ../rules/notes { Melody, Note, spell }
import ../timing { beat_at, landed_by, landing, loop_length }
import ./octopus
import ./pan { PanFigure }
import ./poses { pose_along, pose_at }
import ./room

// The position is in beats from the start of the cycle.
pub view Scene(melody: Melody, cycle: Cycle, position: F64) {
  live landed = landed_by(position)
  live kitchen = cycle.kitchen_after(@landed)

  // A change of stacks shows at once, though the beat that's under way began on the old ones.
  live layout = cycle.end().layout
  live beat = beat_at(position)
  live carry = if position > F64(@beat) and @landed == @beat { cycle.carry_at(@beat) } else { none }
  live lifted = @carry?.pan
  live is_clearing = position > F64(loop_length(cycle.beats.size) - 1)

  <svg
    class="scene"
    viewBox="0 0 {poses.width} {poses.height}"
    role="img"
    aria-label={describe(melody, @layout, @kitchen)}
  >
    <room.Wall/>
    <room.Hatch/>
    <room.Rail hook_count={melody.size}/>
    <room.Tap is_running={@carry?.to is some(:rack(_))}/>
    <room.Counter/>
    <Queue melody={melody} kitchen={@kitchen} lifted={@lifted}/>
    <Rack melody={melody} kitchen={@kitchen} is_clearing={@is_clearing}/>
    <octopus.Octopus cycle={cycle} position={position}/>
    <Stacks melody={melody} layout={@layout} kitchen={@kitchen} lifted={@lifted}/>
    <g class="sink">
      if @kitchen.sink is some(pan) and @lifted != pan {
        <PanFigure note={melody[pan]} pose={pose_at(@layout, pan, :sink)}/>
      }
    </g>
    <g class="in-the-air">
      if @carry is some(carry) {
        <PanFigure
          note={melody[carry.pan]}
          pose={pose_along(@layout, carry, (position - F64(@beat)) / landing)}
        />
      }
    </g>
    <room.Sink/>
  </svg>
}

view Queue(melody: Melody, kitchen: Kitchen, lifted: Pan?) {
  <g class="hatch" class.arriving={kitchen.rack.is_empty()}>
    for pan in kitchen.next_pan..kitchen.pan_count {
      if lifted != pan {
        <PanFigure note={melody[pan]} pose={pose_at(kitchen.layout, pan, :hatch)}/>
      }
    }
  </g>
}

view Stacks(melody: Melody, layout: Layout, kitchen: Kitchen, lifted: Pan?) {
  for stack in layout.stacks() {
    <room.StackFrame layout={layout} stack={stack}/>
    <g class="pile-{stack.name}">
      for level, pan in kitchen.pile(stack) key pan {
        if lifted != pan {
          <PanFigure note={melody[pan]} pose={pose_at(layout, pan, :stack(stack, level))}/>
        }
      }
    </g>
  }
}

view Rack(melody: Melody, kitchen: Kitchen, is_clearing: Bool) {
  <g class="rack" class.clearing={is_clearing}>
    for hook, pan in kitchen.rack key pan {
      pose = pose_at(kitchen.layout, pan, :rack(hook))
      <g class="note-{melody[pan].name}">
        <circle class="ripple" cx={pose.at.x} cy={pose.at.y} r="22"/>
        <g class="swing"><PanFigure note={melody[pan]} pose={pose}/></g>
      </g>
    }
  </g>
}

// The same picture in words, for a screen reader.
fn describe(melody: Melody, layout: Layout, kitchen: Kitchen) -> Text {
  var parts: List<Text> = [holding("Hatch", melody[kitchen.next_pan..])]
  for stack in layout.stacks() {
    parts.push(holding("Stack {stack.label}", kitchen.pile(stack).map(pan => melody[pan])))
  }

  parts.push(holding("Sink", if kitchen.sink is some(pan) { [melody[pan]] } else { [] }))
  parts.push(holding("Rack", kitchen.rack.map(pan => melody[pan])))
  parts.join(" ")
}

fn holding(place: Str, tune: [Note]) -> Text {
  "{place}: {if tune.is_empty() { "empty" } else { spell(tune) }}."
}
