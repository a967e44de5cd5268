// The drawing, as something to work on.
import extra/zoomable { Zoomable }
import ../rules/wording { booth_totals }
import ../state/document
import ../state/editor
import ../state/filler
import ../state/shown
import ./cursor { plan_cursor }
import ./drawing { Drawing }
import ./overlays { Overlays }
import ./pinch { is_extra_finger, pinch_watcher }
import ./pointer { tool_pointer }
import ./walkers { Walkers }

pub view Board() {
  <div class="caption">
    if filler.progress is some(progress) {
      <span class="fitting">
        "Fitting: {progress.added.with_noun("booth", "booths")} added, "
        "{progress.places_left.with_noun("place", "places")} left to try"
      </span>
    } else {
      <span class="muted">
        if shown.preview is :refused(refusal) { {refusal.reason()} } else { {editor.tool.hint} }
      </span>
    }
    <b role="status">{booth_totals(document.plan)}</b>
  </div>
  <div class="board">
    <Zoomable label="Zoom and pan" fills={true}><Surface/></Zoomable>
  </div>
}

view Surface() {
  live cursor = plan_cursor()
  live pointer = tool_pointer(@cursor)
  live pinch = pinch_watcher(@pointer)

  <Drawing
    survey={shown.review.survey}
    check={shown.check}
    id="plan"
    role="application"
    aria-label="Floor plan"
    tabindex="0"
    data-tool={editor.tool}
    on.mount={@pinch.watch()}
    on.keydown={@cursor.hear_key(event)}
    on.blur={editor.cancel()}
    on.pointerdown={if not is_extra_finger(event) { @pointer.press(event) }}
    on.pointermove={@pointer.follow(event)}
    on.pointerup={@pointer.lift(event)}
    on.pointercancel={@pointer.leave(event)}
    on.pointerleave={@pointer.leave(event)}
  >
    <Walkers/>
    <Overlays/>
  </Drawing>
}
