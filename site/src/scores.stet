// The player's best for each ticket, which the browser keeps.
import json { Json }
import storage
import ./bench
import ./tickets { Ticket, ticket_for }

// The fewest steps that each ticket has been served in, by its title.
data Scores { best: Map<Text, Int> = Map() }
Scores is Json

live saved = storage.slot("scores", Scores {})

pub live ticket = ticket_for(bench.current)
pub live is_served = @ticket is some(ticket) and bench.current.plays(ticket.tune)

pub fn best_for(ticket: Ticket) -> Int? { @saved.value.best.get(ticket.title) }

task keep_best {
  run while @is_served
  restart on bench.current

  title = @ticket?.title else return
  steps = bench.current.routine.size
  @saved.change(it => it.best[title] = min(steps, it.best.get(title) else steps))
}
