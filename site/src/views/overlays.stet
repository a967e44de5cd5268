// What the editor draws on top of the plan.
import ../rules/rect { Rect }
import ../state/document
import ../state/editor
import ../state/selection
import ../state/shown

pub view Overlays() {
  <g class="selected">
    for piece in selection.pieces key piece.tag.title() { <Outline area={piece.area}/> }
    if selection.exit is some(exit) { <Outline area={document.plan.hall.doorway(exit)}/> }
  </g>
  if editor.drag is some(drag) {
    <g class="proposed" class.refused={shown.preview is :refused(_)}>
      for i, area in drag.outlines(document.plan) key i { <Outline area={area}/> }
    </g>
  }
  if editor.pointer is some(square) {
    <g class="cursor"><Outline area={Rect.between(square, square)}/></g>
  }
}

view Outline(area: Rect) {
  <rect x={area.x} y={area.y} width={area.width} height={area.depth}/>
}
