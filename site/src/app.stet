// The page, which is the kitchen with its controls around it.
import ./bench
import ./scene/scene { Scene }

view Page() {
  var beat = 0

  <main>
    <header class="masthead">
      <hgroup>
        <h1>"The Dishwasher’s Pan Stacks"</h1>
        <p>"Tuned pans come in as one melody. Wash them up, and they ring out as another."</p>
      </hgroup>
    </header>
    <div class="stage">
      <Scene melody={bench.current.melody} kitchen={bench.washed.kitchen_after(@beat)}/>
      <button on.click={@beat += 1}>"One step"</button>
    </div>
  </main>
}
