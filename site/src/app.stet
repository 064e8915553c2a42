// The page, which is the kitchen with its controls around it.
import icons { Icon }
import widgets/toasts
import widgets/tooltips
import ./sharing
import ./audio/speaker { Speaker, WebAudio }
import ./bench
import ./panels/transport { Transport }
import ./panels/journeys { JourneysPanel }
import ./panels/melody { MelodyPanel }
import ./panels/ideas { IdeasPanel }
import ./panels/routine { RoutinePanel }
import ./player
import ./scene/scene { Scene }

with Speaker = WebAudio {}

view Page() {
  <main>
    <header class="masthead">
      <hgroup>
        <h1>"The Dishwasher’s Pan Stacks"</h1>
        <p>"Tuned pans come in as one melody. Wash them up, and they ring out as another."</p>
      </hgroup>
      <div class="row">
        <button class="ghost" on.click={sharing.copy_link()}>
          <Icon name={icons.link}/>"Copy link"
        </button>
        <button
          class="ghost"
          aria-busy={sharing.save_sound.running}
          on.click={sharing.save_sound()}
        >
          <Icon name={icons.download}/>"Save sound"
        </button>
      </div>
    </header>
    <div class="column">
      <div class="stage">
        <Scene melody={bench.current.melody} cycle={bench.washed} position={player.position}/>
        <Transport/>
      </div>
      <RoutinePanel/>
      <JourneysPanel/>
    </div>
    <div class="column">
      <MelodyPanel/>
      <IdeasPanel/>
    </div>
    <toasts.ToastList/>
    <tooltips.Tooltips/>
  </main>
}
