// Two controls that set a number by a pointer. A finger or a pen that comes down on one may only be
// about to scroll the page, so nothing is chosen until it taps, or sets off across.
//
// Each hands its own element's events to `finger`. A wrapper can't do that for both, since it would
// capture the pointer, and take it away from the browser's slider.

// Chooses the number that's under the pointer.
pub view Scrubber(number_under: fn(PointerEvent) -> Int, on.choose: Int, children: view(), ...div) {
  live pointer = finger(:click, event => number_under(event), on.choose: on.choose(value))

  <div
    role="presentation"
    on.pointerdown={@pointer.down(event)}
    on.pointermove={@pointer.move(event)}
    on.pointerup={@pointer.up(event)}
    on.pointercancel={@pointer.cancel()}
    on.click={@pointer.tap_if(:click, event)}
    ...
  >
    children()
  </div>
}

// The browser moves a slider as soon as a finger is on it, even one that goes on to scroll. So the
// number that it shows, which `readout` is given too, may not have been chosen yet.
pub view Slider(number: Int, on.choose: Int, readout: view(Int), ...input) {
  live pointer = finger(:lift, _ => none, on.choose: on.choose(value))
  live shown: Int = @pointer.proposed else number

  <input
    type="range"
    ...
    value={@shown}
    on.input={@pointer.propose(value)}
    on.pointerdown={@pointer.down(event)}
    on.pointermove={@pointer.move(event)}
    on.pointerup={@pointer.up(event)}
    on.pointercancel={@pointer.cancel()}
  />
  readout(@shown)
}

// In pixels. A browser has chosen whether to scroll by the time that a finger has gone this far.
const slop = 16.0

// What ends a tap. A finger that only stops the page from coasting lifts, but makes no click. So it
// sets a Slider, and leaves a Scrubber alone.
type TapEnd = lift | click

type Touch = none_waiting | down(id: Int, x: F64, y: F64) | lifted

// A control either says which number is under the pointer, or else proposes each as it comes.
helper finger(tap_end: TapEnd, number_under: fn(PointerEvent) -> Int?, on.choose: Int) {
  var touch = Touch.none_waiting

  // The number that a drag is on. It isn't chosen again at every twitch of the pointer.
  var held: Int? = none

  // The number that was proposed under a finger which may yet scroll.
  pub var proposed: Int? = none

  live may_scroll = @touch is :down(_, _, _)

  pub fn propose(number: Int) {
    @proposed = number
    if not @may_scroll { choose(none) }
  }

  pub fn down(event: PointerEvent) {
    @touch = if event.touch or event.pen {
      :down(event.id, event.client_x, event.client_y)
    } else {
      :none_waiting
    }

    if event.button == 0 and not @may_scroll { drag(event) }
  }

  pub fn move(event: PointerEvent) {
    sets_off = @touch is :down(id, x, y)
      and id == event.id
      and (event.client_x - x).abs() > max(slop, (event.client_y - y).abs())
    if sets_off { @touch = :none_waiting }
    if sets_off or @held is not none { drag(event) }
  }

  pub fn up(event: PointerEvent) {
    @held = none
    if @may_scroll { @touch = :lifted }
    tap_if(:lift, event)
  }

  // A finger has tapped if it neither scrolled nor set off across.
  pub fn tap_if(end: TapEnd, event: PointerEvent) {
    if end == tap_end and @touch == :lifted { choose(number_under(event)) }
  }

  // The browser has taken over to scroll.
  pub fn cancel() {
    @touch = :none_waiting
    @held = none
    @proposed = none
  }

  fn drag(event: PointerEvent) {
    under = number_under(event)
    if under is none or under != @held { choose(under) }
    @held = under
  }

  fn choose(under: Int?) {
    if (under else @proposed.take()) is some(number) { on.choose(number) }
  }
}
