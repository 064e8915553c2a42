// The page, which is the kitchen with its controls around it.
import icons { Icon }
import widgets/shortcuts
import widgets/toasts
import widgets/tooltips
import ./audio/speaker { Speaker, WebAudio }
import ./bench
import ./commands
import ./panels/help { Help }
import ./panels/ideas { IdeasPanel }
import ./panels/journeys { JourneysPanel }
import ./panels/melody { MelodyPanel }
import ./panels/routine { RoutinePanel }
import ./panels/transport { Transport }
import ./player
import ./scene/scene { Scene }
import ./sharing

with Speaker = WebAudio {}

view Page() {
  var keys = shortcuts.Listener()

  <main on.keydown={if @keys.press(event, commands.all) is some(chosen) { commands.run(chosen) }}>
    <Masthead/>
    <div class="column">
      <Stage/>
      <RoutinePanel/>
      <JourneysPanel/>
    </div>
    <div class="column">
      <MelodyPanel/>
      <IdeasPanel/>
    </div>
    <toasts.ToastList/>
    <tooltips.Tooltips/>
  </main>
}

view Masthead() {
  var shows_help = false

  <header class="masthead">
    <hgroup>
      <h1>"The Dishwasher’s Pan Stacks"</h1>
      <p>"Tuned pans come in as one melody. Wash them up, and they ring out as another."</p>
    </hgroup>
    <div class="row">
      <button class="ghost" on.click={@shows_help = true}>
        <Icon name={icons.circle_question_mark}/>"How it works"
      </button>
      <button class="ghost" on.click={sharing.copy_link()}>
        <Icon name={icons.link}/>"Copy link"
      </button>
      <button class="ghost" aria-busy={sharing.save_sound.running} on.click={sharing.save_sound()}>
        <Icon name={icons.download}/>"Save sound"
      </button>
    </div>
  </header>
  if @shows_help { <Help on.close={@shows_help = false}/> }
}

view Stage() {
  <div class="stage">
    <Scene melody={bench.current.melody} cycle={player.cycle} position={player.position}/>
    <Transport/>
  </div>
}
