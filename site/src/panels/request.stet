// Where a tune is requested, and a routine is offered for it.
import icons { Icon }
import ../bench
import ../request
import ../rules/offer { Offer }
import ../rules/rhythm { max_beats }
import ../words { layout_name, verdict }
import ./parts { IconButton, Strip }

pub view RequestPanel() {
  live melody = bench.current.melody

  <p class="hint">
    "Tap the pans in the order that you’d like to hear them, and the page will look for a routine."
  </p>
  <div class="pans" role="group" aria-label="Pans to choose from">
    for pan, note in @melody key pan {
      <button
        class="plain dot note-{note.name}"
        aria-label="Request pan {pan + 1}, {note.label}"
        aria-pressed={request.picks.has(pan)}
        on.click={request.toggle(pan)}
      >
        {note.label}
      </button>
    }
  </div>
  <div class="pans wanted" role="group" aria-label="Your request">
    for i in 0..@melody.size {
      if request.tune.get(i) is some(note) {
        <b class="dot note-{note.name}">{note.label}</b>
      } else {
        <span class="blank"></span>
      }
    }
  </div>
  <div class="orders">
    for order in request.Order.all {
      <button class="small" on.click={request.pick_all(order)}>{order.label}</button>
    }
    <IconButton
      label="Start the request over"
      icon={icons.eraser}
      disabled={request.picks.is_empty()}
      on.click={request.start_over()}
    />
  </div>
  <div class="reply" role="status"><Reply/></div>
}

view Reply() {
  match request.search {
    :incomplete => <p class="hint">
      "{(bench.current.melody.size - request.picks.size).with_noun("pan", "pans")} still to choose."
    </p>
    :running => <p class="hint">"Looking for a routine…"</p>
    :unavailable => <p class="warning">
      "The search couldn’t start. Reload the page to try again."
    </p>
    :answered(:offered(offer)) => {
      <p>
        <strong>"Found a routine of {step_count(offer)}."</strong> " {verdict(offer.setup.cycle())}"
      </p>
      <Offered offer={offer} label="Play this routine"/>
    }
    :answered(:impossible(notes_rung, with_more_room)) => {
      <p>
        <strong class="warning">
          "That can’t be done with {layout_name(bench.current.layout)}."
        </strong>
        " Every routine is stuck by note {notes_rung + 1}, the {request.tune[notes_rung].label}."
      </p>
      if with_more_room is some(offer) { <MoreRoom offer={offer}/> }
    }
    :answered(:out_of_time(with_more_room)) => {
      <p>
        <strong class="warning">"The rhythm is the trouble."</strong>
        " That order can be made with {layout_name(bench.current.layout)}, but no routine keeps time in a cycle of up to {max_beats} beats."
      </p>
      if with_more_room is some(offer) { <MoreRoom offer={offer}/> }
    }
  }
}

view MoreRoom(offer: Offer) {
  <p>"With {layout_name(offer.setup.layout)}, it takes {step_count(offer)}."</p>
  <Offered offer={offer} label="Make room and play it"/>
}

fn step_count(offer: Offer) -> Text { offer.setup.routine.size.with_noun("step", "steps") }

// The offer is loaded whole, so it's played with the very melody and stacks that it was checked on.
view Offered(offer: Offer, label: Str) {
  <Strip routine={offer.setup.routine}/>
  <button class="primary" on.click={bench.perform(offer.setup)}>
    <Icon name={icons.play}/>{label}
  </button>
}
