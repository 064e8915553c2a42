// A gallery of the tunes that short routines make of the melody.
import worker
import ../bench
import ../rules/notes { Note, spell }
import ../rules/offer { Offer }
import ../search/variations { variations_of }
import ./parts { Strip }

type Gallery = loading | unavailable | ready(List<Offer>)

pub view VariationsPanel() {
  var gallery = Gallery.loading

  task look_for_variations {
    restart on bench.current.melody, bench.current.layout

    @gallery = :loading
    (melody, layout) = (bench.current.melody, bench.current.layout)
    found = await worker.run(() => variations_of(melody, layout))
    @gallery = if found is some(offers) { :ready(offers) } else { :unavailable }
  }

  match @gallery {
    :loading => <p class="hint">"Trying out routines…"</p>
    :unavailable => <p class="warning">
      "The search couldn’t start. Reload the page to try again."
    </p>
    :ready(offers) if offers.is_empty() => <p class="hint">
      "These pans only ring one way. Give the melody some different notes."
    </p>
    :ready(offers) => {
      <p class="hint">"What the shortest routines make of your melody. Pick one to hear it."</p>
      <div class="gallery">
        for offer in offers key offer.tune { <Card offer={offer}/> }
      </div>
    }
  }
}

view Card(offer: Offer) {
  <button
    class="plain variation"
    aria-label="Play {spell(offer.tune)}"
    aria-pressed={offer.setup == bench.current}
    on.click={bench.start_again_and_play(offer.setup)}
  >
    <Contour tune={offer.tune}/>
    <Strip routine={offer.setup.routine}/>
  </button>
}

// The shape of a tune, with time running across and pitch upward.
view Contour(tune: [Note]) {
  live spots =
    List.filled_by(tune.size, i => (6 + 138 * i / max(tune.size - 1, 1), 42 - 4 * Int(tune[i])))

  <svg viewBox="0 0 150 48" aria-hidden="true">
    <polyline points={@spots.map(((x, y)) => "{x},{y}").join(" ")}/>
    for i, spot in @spots key i {
      <circle class="note-{tune[i].name}" cx={spot.0} cy={spot.1} r="4.5"/>
    }
  </svg>
}
