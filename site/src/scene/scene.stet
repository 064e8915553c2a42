// The picture of the kitchen at one moment of a cycle.
import ../rules/kitchen { Kitchen }
import ../rules/notes { Melody, Note, spell }
import ./pan { PanFigure }
import ./poses { pose_at }
import ./room

pub view Scene(melody: Melody, kitchen: Kitchen) {
  <svg
    class="scene"
    viewBox="0 0 {poses.width} {poses.height}"
    role="img"
    aria-label={describe(melody, kitchen)}
  >
    <room.Wall/>
    <room.Hatch/>
    <room.Rail hook_count={melody.size}/>
    <room.Tap/>
    <room.Counter/>
    for stack in kitchen.layout.stacks() {
      <g class="pile-{stack.name}">
        <room.StackFrame layout={kitchen.layout} stack={stack}/>
        for level, pan in kitchen.stacks[Int(stack)] key pan {
          <PanFigure note={melody[pan]} pose={pose_at(kitchen.layout, pan, :stack(stack, level))}/>
        }
      </g>
    }
    <g class="hatch">
      for pan in kitchen.next_pan..kitchen.pan_count {
        <PanFigure note={melody[pan]} pose={pose_at(kitchen.layout, pan, :hatch)}/>
      }
    </g>
    <g class="rack">
      for hook, pan in kitchen.rack key pan {
        <PanFigure note={melody[pan]} pose={pose_at(kitchen.layout, pan, :rack(hook))}/>
      }
    </g>
    <g class="sink">
      if kitchen.sink is some(pan) {
        <PanFigure note={melody[pan]} pose={pose_at(kitchen.layout, pan, :sink)}/>
      }
    </g>
    <room.Sink/>
  </svg>
}

// The same picture in words, for a screen reader.
fn describe(melody: Melody, kitchen: Kitchen) -> Text {
  var parts: List<Text> = [holding("Hatch", melody[kitchen.next_pan..])]
  for stack in kitchen.layout.stacks() {
    parts.push(holding("Stack {stack.label}", kitchen.stacks[Int(stack)].map(pan => melody[pan])))
  }

  parts.push(holding("Sink", if kitchen.sink is some(pan) { [melody[pan]] } else { [] }))
  parts.push(holding("Rack", kitchen.rack.map(pan => melody[pan])))
  parts.join(" ")
}

fn holding(place: Str, tune: [Note]) -> Text {
  "{place}: {if tune.is_empty() { "empty" } else { spell(tune) }}."
}
