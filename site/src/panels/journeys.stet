// The chart of every pan's journey, which also moves the player through the cycle.
import ../bench
import ../chart { Chart }
import ../player
import ../rules/notes { Note }
import ./finger { Scrubber }
import ./parts { kind_of }

live plan = Chart { layout: bench.current.layout, beat_count: bench.washed.beats.size }
live threads = @plan.threads(bench.washed)

fn beat_under(event: PointerEvent) -> Int { @plan.beat_near(event.x * chart.width / event.width) }

pub view JourneysPanel() {
  <section class="panel" aria-label="Journeys">
    <header>
      <h2>"Journeys"</h2>
      <p>"Each thread is a pan. Drag across to wind through the cycle."</p>
    </header>
    <Scrubber class="winder" number_under={beat_under} on.choose={player.go_to(value)}>
      <Drawing/>
    </Scrubber>
  </section>
}

view Drawing() {
  <svg
    class="journeys"
    viewBox="0 0 {chart.width} {@plan.height()}"
    role="img"
    aria-label="Each pan’s way from the hatch to the rack"
  >
    <Lanes/>
    <Beats/>
    <path
      class="playhead"
      class.off-course={player.is_off_course}
      d="M {@plan.x(player.position)} 2 V {@plan.height()}"
    />
    for thread in @threads {
      note = bench.current.melody[thread.pan]
      <g class="note-{note.name}">
        <path class="casing" d={thread.path}/>
        <path class="thread" d={thread.path}/>
      </g>
    }
    for thread in @threads {
      note = bench.current.melody[thread.pan]
      <g class="start"><Knot note={note} x={thread.start_x} y={chart.hatch_y}/></g>
      <g class="finish"><Knot note={note} x={thread.end_x} y={@plan.y(:rack(0))}/></g>
    }
  </svg>
}

view Lanes() {
  <text class="lane-name" y={chart.hatch_y}>"Hatch"</text>
  for stack in @plan.layout.stacks() {
    top = @plan.lane_top(Int(stack))
    <rect
      class="lane"
      x={chart.left}
      y={top}
      width={@plan.x(F64(@plan.beat_count)) - chart.left}
      height={@plan.lane_height()}
      rx="4"
    />
    <text class="lane-name" y={top + @plan.lane_height() / 2.0}>"Stack {stack.label}"</text>
  }
  <text class="lane-name" y={@plan.y(:sink)}>"Sink"</text>
  <text class="lane-name" y={@plan.y(:rack(0))}>"Rack"</text>
  <text class="lane-name" y={@plan.steps_y() + 5.0}>"Steps"</text>
}

// A block for each beat, in its move's color, and a line where each lap begins.
view Beats() {
  for i, beat in bench.washed.beats key i {
    x = @plan.x(F64(i))
    if beat.cue == :step(0) {
      <path class="lap" d="M {x} {chart.hatch_y} V {@plan.height()}"/>
    }
    <rect
      class="beat move-{kind_of(beat.move)}"
      class.missed={beat.outcome is not :carried(_)}
      class.closing={beat.cue == :closing}
      x={x + @plan.beat_width() * 0.08}
      y={@plan.steps_y()}
      width={@plan.beat_width() * 0.84}
      height="10"
      rx="2"
    />
  }
}

// Where the beats are too narrow for a letter, there's just a dot.
view Knot(note: Note, x: F64, y: F64) {
  live radius = (@plan.beat_width() * 0.55).clamp(4.0, 11.0)

  <circle class="note-{note.name}" cx={x} cy={y} r={@radius}/>
  if @radius > 7.0 {
    <text class="letter" x={x} y={y} font-size={@radius}>{note.label}</text>
  }
}
