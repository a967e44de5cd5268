// The drawing, as something to work on.
import extra/zoomable { Zoomable }
import ../rules/grid { Square }
import ../state/document
import ../state/editor
import ../state/shown
import ./drawing { Drawing }
import ./shapes { margin }

pub view Board() {
  <p class="hint">
    if shown.preview is :refused(refusal) { {refusal.reason} } else { {editor.tool.hint} }
  </p>
  <div class="board">
    <Zoomable label="Zoom and pan" fills={true}><Surface/></Zoomable>
  </div>
}

view Surface() {
  // Only the pointer that began a drag may go on with it.
  var pressed_id: Int? = none
  var last_square: Square? = none

  fn press(event: PointerEvent) {
    if event.button != 0 { return }

    // Otherwise the frame would pan.
    event.stop_propagation()
    if @pressed_id is some(id) and id != event.id { return }
    @pressed_id = event.id
    editor.press(square_under(event))
  }

  fn follow(event: PointerEvent) {
    square = square_under(event)
    if (@pressed_id else event.id) != event.id or @last_square == square { return }
    @last_square = square
    editor.point_at(square)
  }

  fn lift(event: PointerEvent) {
    if @pressed_id != event.id { return }
    @pressed_id = none
    editor.release()
  }

  fn leave(event: PointerEvent) {
    if (@pressed_id else event.id) != event.id { return }
    (@pressed_id, @last_square) = (none, none)
    editor.cancel()
  }

  <Drawing
    survey={shown.review.survey}
    check={shown.check}
    id="plan"
    role="application"
    aria-label="Floor plan"
    data-tool={editor.tool}
    on.pointerdown={press(event)}
    on.pointermove={follow(event)}
    on.pointerup={lift(event)}
    on.pointercancel={leave(event)}
    on.pointerleave={leave(event)}
  >
    <Outlines/>
  </Drawing>
}

// The drawing is as large as fits in its element, with the middle of the hall in the middle.
fn square_under(event: PointerEvent) -> Square {
  (width, depth) = (F64(document.plan.hall.width), F64(document.plan.hall.depth))
  margins = F64(2 * margin)
  meters_a_pixel = max((width + margins) / event.width, (depth + margins) / event.height)
  Square {
    x: round_down(width / 2.0 + (event.x - event.width / 2.0) * meters_a_pixel),
    y: round_down(depth / 2.0 + (event.y - event.height / 2.0) * meters_a_pixel),
  }
}

fn round_down(meters: F64) -> Int { meters.floor().to_int_clamped(-1000, 1000) }

view Outlines() {
  drag = editor.drag else return

  <g class="outlines" class.refused={shown.preview is :refused(_)}>
    for i, area in drag.outlines(document.plan) key i {
      <rect x={area.x} y={area.y} width={area.width} height={area.depth}/>
    }
  </g>
}
