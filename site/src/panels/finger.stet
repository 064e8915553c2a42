// A finger or a pen that comes down on a control may only be about to scroll the page, so the
// control has to wait and see.

// In pixels. A browser has chosen whether to scroll by the time that a finger has gone this far.
const slop = 16.0

type Touch = none_waiting | down(id: Int, x: F64, y: F64) | lifted

// Takes the control's pointer events. A browser that takes over to scroll sends a pointercancel.
pub helper finger() {
  var touch = Touch.none_waiting

  pub live may_scroll = @touch is :down(_, _, _)

  // Whether the last press was a finger that neither scrolled nor set off across.
  pub live has_tapped = @touch is :lifted

  pub fn down(event: PointerEvent) {
    @touch = if event.touch or event.pen {
      :down(event.id, event.client_x, event.client_y)
    } else {
      :none_waiting
    }
  }

  // Returns true for the move that shows it to be dragging across.
  pub fn move(event: PointerEvent) -> Bool {
    :down(id, x, y) = @touch else return false
    is_across =
      id == event.id and (event.client_x - x).abs() > max(slop, (event.client_y - y).abs())
    if is_across { @touch = :none_waiting }
    is_across
  }

  pub fn up() {
    if @may_scroll { @touch = :lifted }
  }

  pub fn cancel() { @touch = :none_waiting }
}
