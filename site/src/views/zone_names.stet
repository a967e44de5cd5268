// Where each zone's name is written on the drawing.
import ../rules/grid { Grid }
import ../rules/plan { Zone }
import ../rules/rect { Rect }
import ../rules/survey { Survey }
import ./shapes { label_scale }

// A letter is about this wide, for its height.
const letter_width = 0.56

// The name is centered on `place`, and runs along its zone. `size` is its height in meters.
pub data ZoneName { text: Text, place: Rect, size: F64, is_turned: Bool }

// Aisles often cross in their middles, so a name moves off obstacles and earlier names if its zone
// has room.
pub fn zone_names(survey: Survey) -> List<ZoneName> {
  var free = survey.floor.squares, names = List<ZoneName>()
  for zone in survey.plan.zones.filter(it => not it.name.is_blank()) {
    centered = centered_name(zone, label_scale(survey.plan.hall))
    place = nearest_free(free, zone.area, centered.place) else centered.place
    for square in place.squares() { free.set(square, false) }
    names.push(ZoneName { ..centered, place })
  }

  names
}

// A long name shrinks to fit, but runs over its zone's ends before it gets too small to read.
fn centered_name(zone: Zone, scale: F64) -> ZoneName {
  area = zone.area
  is_turned = area.depth > area.width
  letters = F64(zone.name.char_count()) * letter_width
  size = (F64(max(area.width, area.depth)) / letters).clamp(0.65 * scale, scale)

  // This leaves half a letter's height clear all round.
  (along, across) = (size * (letters + 1.0), size * 2.0)
  (width, depth) = if is_turned { (across, along) } else { (along, across) }
  (dx, dy) = (room_beside(width, area.width), room_beside(depth, area.depth))
  place = Rect { ..area.moved(dx, dy), width: area.width - 2 * dx, depth: area.depth - 2 * dy }
  ZoneName { text: zone.name, place, size, is_turned }
}

// The whole squares that are left on each side of something that's centered.
fn room_beside(length: F64, room: Int) -> Int {
  ((F64(room) - length) / 2.0).floor().to_int_clamped(0, room)
}

fn nearest_free(free: Grid<Bool>, within: Rect, wanted: Rect) -> Rect? {
  corners = Rect {
    ..within,
    width: within.width - wanted.width + 1,
    depth: within.depth - wanted.depth + 1,
  }

  corners.squares()
    .sorted_by(it => (it.x - wanted.x).abs() + (it.y - wanted.y).abs())
    .map(it => Rect { ..wanted, x: it.x, y: it.y })
    .first_where(place => place.squares().all(square => free.at(square)))
}
