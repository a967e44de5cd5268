// What the editor draws on top of the plan.
import ../rules/rect { Rect }
import ../rules/walks { Walk }
import ../rules/wording { meters }
import ../state/document
import ../state/editor
import ../state/selection
import ../state/shown
import ./shapes { label_scale }

pub view Overlays() {
  <g class="selected">
    for piece in selection.pieces key piece.tag.title() { <Outline area={piece.area}/> }
    if selection.zone is some(zone) { <Outline area={zone.area}/> }
    if selection.exit is some(exit) { <Outline area={document.plan.hall.doorway(exit)}/> }
  </g>
  if editor.drag is some(drag) {
    <g class="proposed" class.refused={shown.preview is :refused(_)}>
      for i, area in drag.outlines(document.plan) key i { <Outline area={area}/> }
    </g>
  }
  if shown.walk is some(walk) { <RouteLine walk={walk}/> }
  if editor.pointer is some(square) {
    <g class="cursor"><Outline area={Rect.between(square, square)}/></g>
  }
}

view Outline(area: Rect) {
  <rect x={area.x} y={area.y} width={area.width} height={area.depth}/>
}

view RouteLine(walk: Walk) {
  survey = shown.review.survey
  wall = survey.plan.exits[walk.exit].wall
  stops = survey.route(walk).map(square => "{square.x} {square.y}").join("L")

  // The shift puts the line through the middles of the squares.
  <g class="route" transform="translate(0.5 0.5)">
    <path d="M{stops}l{wall.out_x} {wall.out_y}"/>
    <g transform="translate({walk.from.x} {walk.from.y}) scale({label_scale(survey.plan.hall)})">
      <circle r="0.38"/>
      <rect x="-2.1" y="-2.5" width="4.2" height="1.5" rx="0.75"/>
      <text y="-1.4">{meters(walk.length)}</text>
    </g>
  </g>
}
