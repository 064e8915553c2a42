// The chef's tickets are puzzles. Each sends a scrambled tune through the hatch, to be put right.
import ./rules/kitchen { Layout }
import ./rules/notes { Melody, Note }
import ./rules/setup { Setup }

// Par is the fewest steps that any routine for the ticket has.
pub data Ticket {
  title: Text,
  hint: Text,
  melody: Melody,
  layout: Layout,
  tune: List<Note>,
  par: Int,
}

pub const tickets = [
  Ticket {
    title: "Hot Cross Buns",
    hint: "Stack the D to get it out of the way, and rinse the E. Then unstack the D, and rinse it.",
    melody: [:d, :e, :c],
    layout: Layout { stack_count: 1, height: 1 },
    tune: [:e, :d, :c],
    par: 4,
  },
  Ticket {
    title: "Up the scale",
    hint: "A routine repeats by itself, so you only have to deal with the first pair.",
    melody: [:d, :c, :f, :e, :a, :g, :high_c, :b],
    layout: Layout { stack_count: 1, height: 1 },
    tune: [:c, :d, :e, :f, :g, :a, :b, :high_c],
    par: 4,
  },
  Ticket {
    title: "Ode to Joy",
    hint: "A pan can wait on its stack for as long as you like.",
    melody: [:g, :e, :e, :f, :d, :g, :f, :e],
    layout: Layout { stack_count: 1, height: 1 },
    tune: [:e, :e, :f, :g, :g, :f, :e, :d],
    par: 6,
  },
  Ticket {
    title: "Twinkle, Twinkle",
    hint: "The last pan onto a stack is the first one off it.",
    melody: [:g, :c, :c, :a, :a, :g, :g],
    layout: Layout { stack_count: 1, height: 2 },
    tune: [:c, :c, :g, :g, :a, :a, :g],
    par: 7,
  },
  Ticket {
    title: "Westminster chimes",
    hint: "One stack would turn the F and the G round. Two can keep them in order.",
    melody: [:f, :g, :a, :c, :g, :c, :a, :f],
    layout: Layout { stack_count: 2, height: 1 },
    tune: [:a, :f, :g, :c, :c, :g, :a, :f],
    par: 7,
  },
  Ticket {
    title: "Joy to the World",
    hint: "Let the stack grow. Once the hatch is empty, a Stack step just misses.",
    melody: [:c, :high_c, :d, :b, :e, :a, :g, :f],
    layout: Layout { stack_count: 1, height: 4 },
    tune: [:high_c, :b, :a, :g, :f, :e, :d, :c],
    par: 4,
  },
  Ticket {
    title: "Amazing Grace",
    hint: "The first pan in is the last one out. Put one away on each lap.",
    melody: [:d, :d, :g, :e, :b, :g, :a, :b, :g],
    layout: Layout { stack_count: 1, height: 3 },
    tune: [:d, :g, :b, :g, :b, :a, :g, :e, :d],
    par: 5,
  },
  Ticket {
    title: "Last orders",
    hint: "An Unstack step misses if the sink is full, so a second one can be a fallback.",
    melody: [:g, :d, :e, :c, :high_c, :f, :g, :high_d, :high_e, :b],
    layout: Layout { stack_count: 2, height: 2 },
    tune: [:c, :e, :g, :high_c, :high_e, :high_d, :b, :g, :f, :d],
    par: 7,
  },
]

pub fn Ticket.blank_setup(self) -> Setup { Setup { melody: @melody, layout: @layout, routine: [] } }

// A ticket is being worked on for as long as its own melody and stacks are in the kitchen.
pub fn ticket_for(setup: Setup) -> Ticket? {
  tickets.first_where(ticket => ticket.melody == setup.melody and ticket.layout == setup.layout)
}
