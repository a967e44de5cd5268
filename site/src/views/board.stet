// The drawing, as something to work on.
import browser
import extra/zoomable { Zoomable }
import ../rules/drags { nearest_inside }
import ../rules/grid { Square }
import ../rules/wording { booth_totals }
import ../state/document
import ../state/editor
import ../state/filler
import ../state/selection
import ../state/shown
import ./drawing { Drawing }
import ./overlays { Overlays }
import ./shapes { margin }
import ./walkers { Walkers }

pub view Board() {
  <div class="caption">
    if filler.progress is some(progress) {
      <span class="fitting">
        "Fitting: {progress.added.with_noun("booth", "booths")} added, "
        "{progress.places_left.with_noun("place", "places")} left to try"
      </span>
    } else {
      <span class="muted">
        if shown.preview is :refused(refusal) { {refusal.reason()} } else { {editor.tool.hint} }
      </span>
    }
    <b role="status">{booth_totals(document.plan)}</b>
  </div>
  <div class="board">
    <Zoomable label="Zoom and pan" fills={true}><Surface/></Zoomable>
  </div>
}

view Surface() {
  // Only the pointer that began a drag may go on with it. This is its latest event.
  var pressed: PointerEvent? = none
  var last_square: Square? = none

  fn is_shut_out(event: PointerEvent) -> Bool { @pressed is some(owner) and owner.id != event.id }

  fn press(event: PointerEvent) {
    if event.button != 0 or editor.tool == :pan { return }
    if event.touch and browser.event_of(event.handle) is some(raw) and is_extra_finger(raw) {
      return
    }

    // Otherwise the frame would pan.
    event.stop_propagation()
    if is_shut_out(event) { return }
    @pressed = event
    editor.press(square_under(event), event.shift)
  }

  fn follow(event: PointerEvent) {
    // A finger that isn't drawing is pinching or panning, which shows no preview.
    if is_shut_out(event) or (event.touch and @pressed is none) { return }
    if @pressed is not none { @pressed = event }
    square = square_under(event)
    if @last_square != square { move_to(square) }
  }

  fn move_to(square: Square) {
    @last_square = square
    editor.point_at(square)
  }

  fn lift(event: PointerEvent) {
    if @pressed?.id != event.id { return }
    @pressed = none
    editor.release()
  }

  fn leave(event: PointerEvent) {
    if is_shut_out(event) { return }
    (@pressed, @last_square) = (none, none)
    editor.cancel()
  }

  // A second finger counts wherever on the page it lands.
  fn watch_fingers() {
    window.on_pointerdown(event => if is_extra_finger(event) { begin_pinch() }, capture: true)
  }

  // The frame does the zooming. It hears the second finger, but the first was kept from it.
  fn begin_pinch() {
    first = copy @pressed else return
    (@pressed, @last_square) = (none, none)
    editor.abandon()
    if first.touch { land_again(first) }
  }

  // The arrows move the selection. With Shift, or with nothing selected, they move a cursor for
  // which Enter is the mouse's button.
  fn hear_key(event: KeyEvent) {
    if event.ctrl or event.alt or event.meta { return }
    hall = document.plan.hall
    cursor = @last_square else Square { x: hall.width / 2, y: hall.depth / 2 }
    if arrow(event.key) is some((dx, dy)) {
      if selection.is_empty or editor.is_holding or event.shift {
        move_to(nearest_inside(hall, cursor.plus(dx, dy)))
      } else {
        selection.nudge(dx, dy)
      }
    } else if event.key == "Enter" {
      if editor.is_holding { editor.release() } else { editor.press(cursor, event.shift) }
    } else {
      return
    }

    event.prevent_default()
    event.stop_propagation()
  }

  <Drawing
    survey={shown.review.survey}
    check={shown.check}
    id="plan"
    role="application"
    aria-label="Floor plan"
    tabindex="0"
    data-tool={editor.tool}
    on.mount={watch_fingers()}
    on.keydown={hear_key(event)}
    on.blur={editor.cancel()}
    on.pointerdown={press(event)}
    on.pointermove={follow(event)}
    on.pointerup={lift(event)}
    on.pointercancel={leave(event)}
    on.pointerleave={leave(event)}
  >
    <Walkers/>
    <Overlays/>
  </Drawing>
}

// The browser calls a finger primary only if no other was down when it landed. So once there have
// been two, nothing is drawn until they've all lifted.
fn is_extra_finger(event: Event) -> Bool {
  pointer = event.as<browser.PointerEvent>() else return false
  pointer.pointer_type == "touch" and not pointer.is_primary
}

// Has a finger land again where it is now, as an extra one, which the frame gets to hear.
action land_again(finger: PointerEvent) {
  overlap if running

  surface = window.document.get_element_by_id("plan") else return
  _ = await surface.dispatch_event(
    browser.PointerEvent(
      "pointerdown",
      pointer_id: finger.id,
      pointer_type: "touch",
      is_primary: false,
      client_x: finger.client_x,
      client_y: finger.client_y,
      bubbles: true,
    )
  )
}

// The drawing is as large as fits in its element, with the middle of the hall in the middle.
fn square_under(event: PointerEvent) -> Square {
  (width, depth) = (F64(document.plan.hall.width), F64(document.plan.hall.depth))
  margins = 2.0 * margin(document.plan.hall)
  meters_a_pixel = max((width + margins) / event.width, (depth + margins) / event.height)
  Square {
    x: round_down(width / 2.0 + (event.x - event.width / 2.0) * meters_a_pixel),
    y: round_down(depth / 2.0 + (event.y - event.height / 2.0) * meters_a_pixel),
  }
}

fn round_down(meters: F64) -> Int { meters.floor().to_int_clamped(-1000, 1000) }

table arrow(key: Str) -> (Int, Int)? {
  "ArrowLeft"  => (-1, 0)
  "ArrowRight" => (1, 0)
  "ArrowUp"    => (0, -1)
  "ArrowDown"  => (0, 1)
  else         => none
}
