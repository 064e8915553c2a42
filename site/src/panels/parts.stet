// Small pieces that several panels use.
import icons { Drawing, Icon }
import ../words { move_name }
import ../rules/kitchen { Move }
import ../rules/notes { Note }

pub view IconButton(label: Str, icon: Drawing, ...button) {
  <button type="button" class="ghost icon" aria-label={label} data-tip={label} ...>
    <Icon name={icon}/>
  </button>
}

pub view Tune(notes: [Note], ...span) {
  <span class="tune" ...>
    for i, note in notes key i { <b class="dot note-{note.name}">{note.label}</b> }
  </span>
}

// A routine drawn small.
pub view Strip(routine: [Move]) {
  <span class="strip" role="img" aria-label={routine.map(move_name).join(", ")}>
    for i, move in routine key i {
      <span class="move-{kind_of(move)}">
        <Icon name={icon_for(move)}/>
        {move.stack_used()?.label else ""}
      </span>
    }
  </span>
}

pub table icon_for(move: Move) -> Drawing {
  :stack(_)   => icons.arrow_down_to_line
  :unstack(_) => icons.arrow_up_from_line
  :rinse      => icons.droplets
  :rest       => icons.coffee
}

// The name of a move's color in the style sheet.
pub table kind_of(move: Move) -> Literal {
  :stack(_)   => "stack"
  :unstack(_) => "unstack"
  :rinse      => "rinse"
  :rest       => "rest"
}
