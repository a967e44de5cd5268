// The drawing, as something to work on.
import extra/zoomable { Zoomable }
import ../rules/drags { nearest_inside }
import ../rules/grid { Square }
import ../rules/wording { booth_totals }
import ../state/document
import ../state/editor
import ../state/selection
import ../state/shown
import ./drawing { Drawing }
import ./overlays { Overlays }
import ./shapes { margin }
import ./walkers { Walkers }

pub view Board() {
  <div class="caption">
    <span class="muted">
      if shown.preview is :refused(refusal) { {refusal.reason()} } else { {editor.tool.hint} }
    </span>
    <b role="status">{booth_totals(document.plan)}</b>
  </div>
  <div class="board">
    <Zoomable label="Zoom and pan" fills={true}><Surface/></Zoomable>
  </div>
}

view Surface() {
  // Only the pointer that began a drag may go on with it.
  var pressed_id: Int? = none
  var last_square: Square? = none

  fn press(event: PointerEvent) {
    if event.button != 0 or editor.tool == :pan { return }

    // Otherwise the frame would pan.
    event.stop_propagation()
    if @pressed_id is some(id) and id != event.id { return }
    @pressed_id = event.id
    editor.press(square_under(event), event.shift)
  }

  fn follow(event: PointerEvent) {
    square = square_under(event)
    if (@pressed_id else event.id) == event.id and @last_square != square { move_to(square) }
  }

  fn move_to(square: Square) {
    @last_square = square
    editor.point_at(square)
  }

  fn lift(event: PointerEvent) {
    if @pressed_id != event.id { return }
    @pressed_id = none
    editor.release()
  }

  fn leave(event: PointerEvent) {
    if (@pressed_id else event.id) != event.id { return }
    (@pressed_id, @last_square) = (none, none)
    editor.cancel()
  }

  // The arrows move the selection. With Shift, or with nothing selected, they move a cursor for
  // which Enter is the mouse's button.
  fn hear_key(event: KeyEvent) {
    if event.ctrl or event.alt or event.meta { return }
    hall = document.plan.hall
    cursor = @last_square else Square { x: hall.width / 2, y: hall.depth / 2 }
    if arrow(event.key) is some((dx, dy)) {
      if selection.is_empty or editor.is_holding or event.shift {
        move_to(nearest_inside(hall, cursor.plus(dx, dy)))
      } else {
        selection.nudge(dx, dy)
      }
    } else if event.key == "Enter" {
      if editor.is_holding { editor.release() } else { editor.press(cursor, event.shift) }
    } else {
      return
    }

    event.prevent_default()
    event.stop_propagation()
  }

  <Drawing
    survey={shown.review.survey}
    check={shown.check}
    id="plan"
    role="application"
    aria-label="Floor plan"
    tabindex="0"
    data-tool={editor.tool}
    on.keydown={hear_key(event)}
    on.blur={editor.cancel()}
    on.pointerdown={press(event)}
    on.pointermove={follow(event)}
    on.pointerup={lift(event)}
    on.pointercancel={leave(event)}
    on.pointerleave={leave(event)}
  >
    <Walkers/>
    <Overlays/>
  </Drawing>
}

// The drawing is as large as fits in its element, with the middle of the hall in the middle.
fn square_under(event: PointerEvent) -> Square {
  (width, depth) = (F64(document.plan.hall.width), F64(document.plan.hall.depth))
  margins = 2.0 * margin(document.plan.hall)
  meters_a_pixel = max((width + margins) / event.width, (depth + margins) / event.height)
  Square {
    x: round_down(width / 2.0 + (event.x - event.width / 2.0) * meters_a_pixel),
    y: round_down(depth / 2.0 + (event.y - event.height / 2.0) * meters_a_pixel),
  }
}

fn round_down(meters: F64) -> Int { meters.floor().to_int_clamped(-1000, 1000) }

table arrow(key: Str) -> (Int, Int)? {
  "ArrowLeft"  => (-1, 0)
  "ArrowRight" => (1, 0)
  "ArrowUp"    => (0, -1)
  "ArrowDown"  => (0, 1)
  else         => none
}
