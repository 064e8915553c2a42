// Small pieces that several panels use.
import icons { Drawing, Icon }
import ../rules/kitchen { Move }
import ../rules/notes { Note }

pub view IconButton(label: Str, icon: Drawing, ...button) {
  <button type="button" class="ghost icon" aria-label={label} data-tip={label} ...>
    <Icon name={icon}/>
  </button>
}

pub view Tune(notes: [Note], ...span) {
  <span class="tune" ...>
    for i, note in notes key i { <b class="dot note-{note.name}">{note.label}</b> }
  </span>
}

pub table icon_for(move: Move) -> Drawing {
  :stack(_)   => icons.arrow_down_to_line
  :unstack(_) => icons.arrow_up_from_line
  :rinse      => icons.droplets
  :rest       => icons.coffee
}

// The name of a move's color in the style sheet.
pub table kind_of(move: Move) -> Literal {
  :stack(_)   => "stack"
  :unstack(_) => "unstack"
  :rinse      => "rinse"
  :rest       => "rest"
}
