// The ways to come by a routine, a tab for each.
import widgets/tabs
import ./request { RequestPanel }
import ./variations { VariationsPanel }

table Idea   | title: Str {
  request    | "Request a tune"
  variations | "Variations"
}

pub view IdeasPanel() {
  var shown = Idea.request

  <section class="panel" aria-label="Ideas">
    <tabs.Tabs
      id="ideas"
      aria-label="Ideas"
      items={Idea.all}
      selected={@shown}
      on.select={@shown = value}
    >
      view label(idea) { {idea.title} }
    </tabs.Tabs>
    <tabs.Panel id="ideas" class="idea">
      match @shown {
        :request => <RequestPanel/>
        :variations => <VariationsPanel/>
      }
    </tabs.Panel>
  </section>
}
