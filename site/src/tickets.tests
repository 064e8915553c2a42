import ./rules/beat_model { every_move, fewest_steps }
import ./search/goal { Goal }
import ./search/loops { find_loop }

test "every ticket can be served in its par, and in no fewer steps" {
  for ticket in tickets {
    goal = Goal { melody: copy ticket.melody, layout: ticket.layout, tune: copy ticket.tune }
    routine = find_loop(goal, ticket.par) else panic("{ticket.title} can't be served in par")
    expect routine.size == ticket.par
    expect Setup { ..ticket.blank_setup(), routine }.plays(ticket.tune)
    expect ticket_for(ticket.blank_setup()) == ticket
  }
}

test "each par is the fewest steps that serve the ticket, of all the routines that can be written" {
  set_time_limit(120s)
  ticket = tickets[each(0..tickets.size)]
  expect fewest_steps(ticket.melody, ticket.layout, every_move, ticket.par).get(ticket.tune)
    == ticket.par
}
