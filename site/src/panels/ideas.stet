// The ways to come by a routine, a tab for each.
import widgets/tabs
import ../scores
import ./request { RequestPanel }
import ./tickets { TicketsPanel }
import ./variations { VariationsPanel }

table Idea   | title: Str {
  request    | "Request a tune"
  variations | "Variations"
  tickets    | "Chef’s tickets"
}

pub view IdeasPanel() {
  var shown = if scores.ticket is none { Idea.request } else { Idea.tickets }

  <section class="panel" aria-label="Ideas">
    <tabs.Tabs
      id="ideas"
      aria-label="Ideas"
      items={Idea.all}
      selected={@shown}
      on.select={@shown = value}
    >
      view label(idea) { {idea.title} }
    </tabs.Tabs>
    <tabs.Panel id="ideas" class="idea">
      match @shown {
        :request => <RequestPanel/>
        :variations => <VariationsPanel/>
        :tickets => <TicketsPanel/>
      }
    </tabs.Panel>
  </section>
}
