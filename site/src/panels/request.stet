// Where a tune is requested, and a routine is offered for it.
import icons { Icon }
import ../bench
import ../request
import ../rules/offer { Offer }
import ../rules/rhythm { max_beats, max_length }
import ../words { layout_name, verdict }
import ./parts { IconButton, Strip }

pub view RequestPanel() {
  live melody = bench.current.melody

  <p class="hint">
    "Tap the pans in the order that you’d like to hear them, and the page will look for a routine."
  </p>
  <KeepTime/>
  <div class="pans" role="group" aria-label="Pans to choose from">
    for pan, note in @melody key pan {
      <button
        class="plain dot note-{note.name}"
        aria-label="Request pan {pan + 1}, {note.label}"
        aria-pressed={request.picks.has(pan)}
        on.click={request.toggle(pan)}
      >
        {note.label}
      </button>
    }
  </div>
  <div class="pans wanted" role="group" aria-label="Your request">
    for i in 0..@melody.size {
      if request.tune.get(i) is some(note) {
        <b class="dot note-{note.name}">{note.label}</b>
      } else {
        <span class="blank"></span>
      }
    }
  </div>
  if request.draft.keeps_time { <Lengths/> }
  <div class="orders">
    for order in request.Order.all {
      <button class="small" on.click={request.pick_all(order)}>{order.label}</button>
    }
    <IconButton
      label="Start the request over"
      icon={icons.eraser}
      disabled={request.draft.is_blank()}
      on.click={request.start_over()}
    />
  </div>
  <div class="reply" role="status"><Reply/></div>
}

// This goes above the lengths, so that it stays under the pointer as they come and go.
view KeepTime() {
  <div class="keep-time">
    <label>
      <input
        type="checkbox"
        role="switch"
        checked={request.draft.keeps_time}
        on.change={request.set_keeps_time(checked)}
      />
      "Keep time"
    </label>
    <small class="hint">
      if request.draft.keeps_time {
        "Set each note’s length, in counts."
      } else {
        "Ask for a rhythm too."
      }
    </small>
  </div>
}

view Lengths() {
  <div class="pans lengths" role="group" aria-label="Lengths, in counts">
    for place, length in request.draft.lengths key place {
      <select
        aria-label="Length of note {place + 1}"
        value={length}
        on.change={request.set_length(place, value)}
      >
        for choice in 1..=max_length { <option value="{choice}">{choice}</option> }
      </select>
    }
  </div>
}

view Reply() {
  match request.search {
    :incomplete => <p class="hint">
      "{(bench.current.melody.size - request.picks.size).with_noun("pan", "pans")} still to choose."
    </p>
    :running => <p class="hint">"Looking for a routine…"</p>
    :unavailable => <p class="warning">
      "The search couldn’t start. Reload the page to try again."
    </p>
    :answered(:offered(offer)) => {
      <p>
        <strong>"Found a routine of {step_count(offer)}."</strong> " {verdict(offer.setup.cycle())}"
      </p>
      <Offered offer={offer} label="Play this routine"/>
    }
    :answered(:impossible(notes_rung, with_more_room)) => {
      <p>
        <strong class="warning">
          "That can’t be done with {layout_name(bench.current.layout)}."
        </strong>
        " Every routine is stuck by note {notes_rung + 1}, the {request.tune[notes_rung].label}."
      </p>
      if with_more_room is some(offer) { <MoreRoom offer={offer}/> }
    }
    :answered(:out_of_time(with_more_room)) => {
      <p>
        <strong class="warning">"The rhythm is the trouble."</strong>
        " That order can be made with {layout_name(bench.current.layout)}, but no routine keeps time in a cycle of up to {max_beats} beats."
      </p>
      if with_more_room is some(offer) { <MoreRoom offer={offer}/> }
    }
  }
}

view MoreRoom(offer: Offer) {
  <p>"With {layout_name(offer.setup.layout)}, it takes {step_count(offer)}."</p>
  <Offered offer={offer} label="Make room and play it"/>
}

fn step_count(offer: Offer) -> Text { offer.setup.routine.size.with_noun("step", "steps") }

view Offered(offer: Offer, label: Str) {
  if offer.rhythm is some(rhythm) {
    <p>"It keeps time at pace {rhythm.pace}, which is {rhythm.pace} beats to a count."</p>
  }
  <Strip routine={offer.setup.routine}/>
  <button class="primary" on.click={request.play(offer)}>
    <Icon name={icons.play}/>{label}
  </button>
}
