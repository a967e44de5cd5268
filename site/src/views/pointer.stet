// The mouse, pen or finger that works the tool.
import ../rules/grid { Square }
import ../state/document
import ../state/editor
import ./cursor { plan_cursor }
import ./shapes { margin }

pub helper tool_pointer(cursor: plan_cursor) {
  // Only the pointer that began a drag may go on with it. This is its latest event.
  var pressed: PointerEvent? = none

  fn is_shut_out(event: PointerEvent) -> Bool { @pressed is some(owner) and owner.id != event.id }

  pub fn press(event: PointerEvent) {
    if event.button != 0 or editor.tool == :pan { return }

    // Otherwise the frame would pan.
    event.stop_propagation()
    if is_shut_out(event) { return }
    @pressed = event
    editor.press(square_under(event), event.shift)
  }

  pub fn follow(event: PointerEvent) {
    // A finger can't hover, so one that isn't drawing shows no preview.
    if is_shut_out(event) or (event.touch and @pressed is none) { return }
    if @pressed is not none { @pressed = event }
    cursor.follow(square_under(event))
  }

  pub fn lift(event: PointerEvent) {
    if @pressed?.id != event.id { return }
    @pressed = none
    editor.release()
  }

  pub fn leave(event: PointerEvent) {
    if is_shut_out(event) { return }
    let_go()
    editor.cancel()
  }

  // Takes back the drag, if there is one, and returns its pointer's latest event.
  pub fn abandon() -> PointerEvent? {
    latest = try copy @pressed
    let_go()
    editor.abandon()
    latest
  }

  fn let_go() {
    @pressed = none
    cursor.forget()
  }
}

// The drawing is as large as fits in its element, with the middle of the hall in the middle.
fn square_under(event: PointerEvent) -> Square {
  (width, depth) = (F64(document.plan.hall.width), F64(document.plan.hall.depth))
  margins = 2.0 * margin(document.plan.hall)
  meters_a_pixel = max((width + margins) / event.width, (depth + margins) / event.height)
  Square {
    x: round_down(width / 2.0 + (event.x - event.width / 2.0) * meters_a_pixel),
    y: round_down(depth / 2.0 + (event.y - event.height / 2.0) * meters_a_pixel),
  }
}

fn round_down(meters: F64) -> Int { meters.floor().to_int_clamped(-1000, 1000) }
