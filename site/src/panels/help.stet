// The house rules, and the keys.
import icons { Icon }
import widgets/dialog { Dialog }
import widgets/shortcuts
import ../commands
import ../rules/kitchen { Move }
import ../rules/rhythm { max_beats, max_length }
import ./parts { icon_for, kind_of }

pub view Help(on.close) {
  <Dialog aria-label="How it works" class="help" on.close={on.close()}>
    <h2 tabindex="-1" autofocus>"How it works"</h2>
    <p>
      "Pans wait at the hatch in your melody’s order, and each one rings when it reaches the rack. The dishwasher repeats your routine, one step to a beat, until they’re all racked. Only the top pan of a stack can be reached, so whatever is stacked comes back in reverse."
    </p>
    <dl class="moves">
      <Rule move={:stack(:one)} name="Stack">
        "Stacks the pan that’s in the sink, or else the next one from the hatch."
      </Rule>
      <Rule move={:unstack(:one)} name="Unstack">
        "Drops a stack’s top pan into the sink, which holds just one."
      </Rule>
      <Rule move={:rinse} name="Rinse">
        "Racks the pan that’s in the sink, or else the next one from the hatch. It rings."
      </Rule>
      <Rule move={:rest} name="Rest">"Waits for a beat."</Rule>
    </dl>
    <p>
      "A step that can’t be done, such as stacking on a full stack, is a " <b>"miss"</b>
      ", and you hear a knock. If a whole lap gets no pan out of the hatch or onto the rack, it’s "
      <b>"closing time"</b> ", and the dishwasher clears the sink, the stacks and then the hatch."
    </p>
    <h3>"Tinkering"</h3>
    <p>
      "Retune a pan, or change the stacks or the steps, and he carries on. If you change something that he has already done, he finishes this cycle from where the pans are, and the line on Journeys is dashed until the next. If smaller stacks can’t hold what’s on them, he starts again."
    </p>
    <h3>"Keeping time"</h3>
    <p>
      "Turn on " <b>"Keep time"</b>
      " to request a rhythm too, and give each note a length of 1 to {max_length} counts. The "
      <b>"pace"</b>
      " is how many beats make a count. The page finds the smallest pace that fits the clatter between the notes, and playing the offer sets the tempo to suit it."
    </p>
    <p>
      "A " <b>"lead-in"</b>
      " before the first note gets pans ready and keeps the repeat in time, so the last note may be held for extra counts. If no cycle of up to {max_beats} beats will do, you’re offered larger stacks."
    </p>
    <h3>"Keys"</h3>
    <shortcuts.Sheet class="keys" commands={commands.all}/>
    <footer><button class="primary" on.click={on.close()}>"Back to the sink"</button></footer>
  </Dialog>
}

view Rule(move: Move, name: Str, children: view()) {
  <dt class="move-{kind_of(move)}"><Icon name={icon_for(move)}/>{name}</dt>
  <dd>children()</dd>
}
