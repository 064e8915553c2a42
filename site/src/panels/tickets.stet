// The rail of tickets, and the one that's being worked on.
import icons { Icon }
import ../bench
import ../scores
import ../tickets { Ticket, tickets }
import ./parts { Tune }

pub view TicketsPanel() {
  <div class="rail" role="group" aria-label="Tickets">
    for i, ticket in tickets key ticket.title { <Stub number={i + 1} ticket={ticket}/> }
  </div>
  if scores.ticket is some(ticket) {
    <Order ticket={ticket}/>
  } else {
    <p class="hint">
      "The chef has sent back eight tunes, all scrambled. Take a ticket, and write a routine that puts its tune right. The shortest possible routine earns a star."
    </p>
    <button on.click={take_ticket(first_unserved())}>"Take a ticket"</button>
  }
}

// Taking the ticket that's already in hand mustn't wipe the work on it.
fn take_ticket(ticket: Ticket) {
  if scores.ticket != ticket { bench.start_again_with(ticket.blank_setup()) }
}

fn first_unserved() -> Ticket {
  tickets.first_where(ticket => scores.best_for(ticket) is none) else tickets[0]
}

view Stub(number: Int, ticket: Ticket) {
  live best = scores.best_for(ticket)
  live has_star = @best is some(steps) and steps <= ticket.par
  live standing = if @has_star { ", starred" } else if @best is not none { ", served" } else { "" }

  <button
    class="plain stub"
    class.starred={@has_star}
    aria-label="Ticket {number}{@standing}"
    aria-pressed={scores.ticket == ticket}
    data-tip={ticket.title}
    on.click={take_ticket(ticket)}
  >
    {number}
    if @has_star {
      <Icon name={icons.star}/>
    } else if @best is not none {
      <Icon name={icons.check}/>
    }
  </button>
}

view Order(ticket: Ticket) {
  live next = tickets.get((tickets.find(ticket) else tickets.size) + 1)

  <article class="order">
    <h3>{ticket.title}</h3>
    <p class="par">
      "Par {ticket.par}"
      if scores.best_for(ticket) is some(best) { ", your best {best}" }
    </p>
    <p class="hint">{ticket.hint}</p>
    <span>"Wanted"</span>
    <Tune notes={ticket.tune} class="ordered"/>
    <span>"Yours"</span>
    <span class="tune yours">
      for i, note in bench.tune key i {
        <b class="dot note-{note.name}" class.wrong={ticket.tune.get(i) != note}>{note.label}</b>
      }
    </span>
    <p role="status" class.success={scores.is_served}>{progress(ticket)}</p>
  </article>
  if scores.is_served {
    <div class="row">
      <button on.click={bench.start_again_and_play(bench.current)}>
        <Icon name={icons.play}/>"Hear it"
      </button>
      if @next is some(next) {
        <button class="primary" on.click={take_ticket(next)}>"Next ticket"</button>
      }
    </div>
  }
}

fn progress(ticket: Ticket) -> Text {
  steps = bench.current.routine.size
  if scores.is_served and steps <= ticket.par { return "Served in {steps} steps. That’s a star!" }
  if scores.is_served {
    return "Served in {steps} steps. Can you do it in {ticket.par}?"
  }

  if bench.tune == ticket.tune {
    return "That’s the tune, but the routine has to rack every pan before closing time."
  }

  var right = 0
  for i, note in bench.tune {
    if ticket.tune[i] == note { right += 1 }
  }

  "{right} of {ticket.tune.size} notes in place."
}
