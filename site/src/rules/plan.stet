// A floor plan: the hall, its exits, what stands in it, and the floor where no booth may.
import json { Json }
import ./grid { Square }
import ./hall { Exit, Hall, Letter }
import ./limits { Limits }
import ./rect { Rect }

pub type Visitors = Int where 0 <= it <= 100_000, "Enter 0 to 100,000 people."

const default_title = "Untitled show"
const default_visitors = 1000

pub const highest_number = 9999

pub table Kind | label: Str {
  booth        | "Booth"
  obstacle     | "Obstacle"
}

// A piece keeps its tag when it's moved, since exhibitors are told their booth's number. Only a
// renumbering changes it.
pub data Tag { kind: Kind, number: Int }

pub fn Tag.title(self) -> Text { "{@kind.label} {@number}" }

// `name` is a booth's exhibitor, or what an obstacle is.
pub data Piece { tag: Tag, area: Rect, name: Text = "" }

pub table ZoneKind | label: Str {
  aisle            | "Aisle"
  keep_clear       | "Keep clear"
}

// Floor where no booth may stand. The checks take no notice of it.
pub data Zone { key id: Int, kind: ZoneKind, area: Rect, name: Text = "" }

pub type Refusal =
  | outside
  | occupied
  | blocks_doors
  | exits_overlap
  | too_many_exits
  | duplicate
  | kept_clear
  | booth_there
  | number_too_high
  | number_taken(Int)

pub fn Refusal.reason(self) -> Text {
  match self {
    :outside => "That doesn't fit in the hall."
    :occupied => "Something already stands there."
    :blocks_doors => "Nothing may stand in an exit's doorway."
    :exits_overlap => "There's already an exit there."
    :too_many_exits => "A hall can have 12 exits at most."
    :duplicate => "That's already on the plan."
    :kept_clear => "That floor is kept clear."
    :booth_there => "A booth stands there."
    :number_too_high => "Booth numbers go up to {highest_number}."
    :number_taken(number) => "There's already a booth {number}, and it isn't selected."
  }
}

pub type Plan {
  pub title: Text = default_title,
  pub visitors: Visitors = default_visitors,
  pub limits: Limits = Limits {},
  pub readonly hall: Hall,
  pub readonly exits: List<Exit> = [],
  pub readonly pieces: List<Piece> = [],
  // The newest is last.
  pub readonly zones: List<Zone> = [],
}
  // Everything is inside the hall.
  claim every piece in @pieces { piece.area.fits_in(@hall.width, @hall.depth) }
  claim every exit in @exits { @hall.doorway(exit).fits_in(@hall.width, @hall.depth) }
  claim every zone in @zones { zone.area.fits_in(@hall.width, @hall.depth) }
  // No booth stands on a zone.
  claim every zone in @zones {
    every piece in @pieces {
      piece.tag.kind != :booth or not piece.area.overlaps(zone.area)
    }
  }
  // No two zones share an id.
  claim every i, a in @zones {
    every j, b in @zones { i == j or a.id != b.id }
  }
  // No floor is sold twice, and no number is given twice.
  claim every i, a in @pieces {
    every j, b in @pieces { i == j or (a.tag != b.tag and not a.area.overlaps(b.area)) }
  }
  // No door is counted twice, and none is built over.
  claim every i, a in @exits {
    every j, b in @exits { i == j or not @hall.doorway(a).overlaps(@hall.doorway(b)) }
  }
  claim every exit in @exits {
    every piece in @pieces { not piece.area.overlaps(@hall.doorway(exit)) }
  }
  // Exits are in the order of their letters, which settles who gets a tie. No two share a letter.
  claim every i, a in @exits {
    every j, b in @exits { i >= j or Int(a.letter) < Int(b.letter) }
  }

// A plan as it's kept in a file or in the browser, where its exits may be in any order.
pub data SavedPlan is Json {
  title: Text = default_title,
  visitors: Visitors = default_visitors,
  limits: Limits = Limits {},
  hall: Hall,
  exits: List<Exit> = [],
  pieces: List<Piece> = [],
  zones: List<Zone> = [],
}

pub Plan is StandIn {
  fn stand_in(self) -> SavedPlan {
    Plan { title, visitors, limits, hall, exits, pieces, zones } = self
    SavedPlan { title, visitors, limits, hall, exits, pieces, zones }
  }

  fn from_stand_in(take saved: SavedPlan) -> Plan? {
    saved.laid_out() catch _ { return none }
  }
}

fn SavedPlan.laid_out(self) -> Plan {
  var plan = Plan { title: @title, visitors: @visitors, limits: @limits, hall: @hall }
  for piece in @pieces { plan.place(piece) }
  for exit in @exits { plan.place_exit(exit) }
  for zone in @zones { plan.place_zone(zone) }
  plan
}

pub fn Plan.new(hall: Hall) -> Plan { Plan { hall } }

pub fn Plan.booths(self) -> List<Piece> { @pieces.filter(piece => piece.tag.kind == :booth) }

pub fn Plan.place(edit self, take piece: Piece) {
  claim if fails { identical(self, old self) } else { @pieces == old @pieces + [old piece] }

  if not piece.area.fits_in(@hall.width, @hall.depth) { fail Refusal.outside }
  if piece.tag.kind == :booth and @is_zoned(piece.area) { fail Refusal.kept_clear }
  if @pieces.any(other => other.area.overlaps(piece.area)) { fail Refusal.occupied }
  if @exits.any(exit => piece.area.overlaps(@hall.doorway(exit))) { fail Refusal.blocks_doors }
  if @pieces.any(other => other.tag == piece.tag) { fail Refusal.duplicate }
  @pieces.push(piece)
}

// Places a new piece, which gets the lowest number that's free.
pub fn Plan.add(edit self, kind: Kind, area: Rect, name: Str = "") {
  number = lowest_free(@pieces.filter(it => it.tag.kind == kind).map(it => it.tag.number))
  @place(Piece { tag: Tag { kind, number }, area, name })
}

fn lowest_free(numbers: [Int]) -> Int {
  taken = Set.of(numbers)
  var number = 1
  while taken.has(number) { number += 1 }
  number
}

pub fn Plan.remove(edit self, tags: [Tag]) { @pieces.retain(piece => not tags.has(piece.tag)) }

pub fn Plan.rename(edit self, tag: Tag, name: Str) {
  position = @pieces.find_where(piece => piece.tag == tag) else return
  @pieces[position].name = name
}

// Gives each piece the number that's at its position. The caller has to prove that none is doubled.
pub fn Plan.assign_numbers(edit self, numbers: [Int]) {
  proved require numbers.size == @pieces.size
  proved require every i, a in @pieces {
    every j, b in @pieces {
      i == j or a.tag.kind != b.tag.kind or numbers[i] != numbers[j]
    }
  }

  for i, number in numbers { @pieces[i].tag.number = number }
}

pub spec fn Plan.differs_only_in_pieces(self, other: Plan) -> Bool {
  identical(self, Plan { ..other, pieces: @pieces })
}

// The same pieces stand in the same places, but some have other numbers. A renumbering keeps the
// pieces in their order, which tells it from booths that have taken each other's places.
pub fn Plan.is_renumbering_of(self, other: Plan) -> Bool {
  @pieces.map(it => (it.tag.kind, it.area)) == other.pieces.map(it => (it.tag.kind, it.area))
    and @pieces.map(it => it.tag) != other.pieces.map(it => it.tag)
}

// Across a renumbering a piece is known by its place, and across any other change by its tag.
pub fn Piece.is_same_as(self, other: Piece, is_renumbered: Bool) -> Bool {
  if is_renumbered { @area == other.area } else { @tag == other.tag }
}

pub fn Plan.free_letter(self) -> Letter {
  Letter.all.first_where(letter => @exits.all(exit => exit.letter != letter))
    else fail Refusal.too_many_exits
}

pub fn Plan.place_exit(edit self, exit: Exit) {
  claim if fails { identical(self, old self) } else { @exits.has(exit) }

  doorway = @hall.doorway(exit)
  if not doorway.fits_in(@hall.width, @hall.depth) { fail Refusal.outside }
  if @exits.any(other => @hall.doorway(other).overlaps(doorway)) { fail Refusal.exits_overlap }
  if @pieces.any(piece => piece.area.overlaps(doorway)) { fail Refusal.blocks_doors }
  if @exits.any(other => other.letter == exit.letter) { fail Refusal.duplicate }
  @exits.insert(@exits.count(other => Int(other.letter) < Int(exit.letter)), exit)
}

pub fn Plan.remove_exit(edit self, letter: Letter) { @exits.retain(exit => exit.letter != letter) }

pub fn Plan.has_aisle(self) -> Bool { @zones.any(zone => zone.kind == :aisle) }

// Whether any of an area is in a zone.
pub fn Plan.is_zoned(self, area: Rect) -> Bool { @zones.any(zone => area.overlaps(zone.area)) }

fn Plan.check_room_for_zone(self, area: Rect) {
  if not area.fits_in(@hall.width, @hall.depth) { fail Refusal.outside }
  if @pieces.any(piece => piece.tag.kind == :booth and piece.area.overlaps(area)) {
    fail Refusal.booth_there
  }
}

fn Plan.place_zone(edit self, take zone: Zone) {
  @check_room_for_zone(zone.area)
  if @zones.any(other => other.id == zone.id) { fail Refusal.duplicate }
  @zones.push(zone)
}

pub fn Plan.add_zone(edit self, kind: ZoneKind, area: Rect, name: Str = "") {
  claim @differs_only_in_zones(old self)

  id = lowest_free(@zones.map(zone => zone.id))
  @place_zone(Zone { id, kind, area, name })
}

// It keeps its place in the list, since moving a zone makes it no newer.
pub fn Plan.move_zone(edit self, id: Int, dx: Int, dy: Int) {
  claim @differs_only_in_zones(old self)

  position = @zones.find_where(zone => zone.id == id) else return
  area = @zones[position].area.moved(dx, dy)
  @check_room_for_zone(area)
  @zones[position].area = area
}

pub fn Plan.rename_zone(edit self, id: Int, name: Str) {
  position = @zones.find_where(zone => zone.id == id) else return
  @zones[position].name = name
}

pub fn Plan.remove_zone(edit self, id: Int) {
  claim @differs_only_in_zones(old self)

  @zones.retain(zone => zone.id != id)
}

spec fn Plan.differs_only_in_zones(self, other: Plan) -> Bool {
  (@hall, @exits, @pieces, @limits, @visitors)
    == (other.hall, other.exits, other.pieces, other.limits, other.visitors)
}

// The same plan in a hall of another size. It fails if anything no longer fits.
pub fn Plan.resized(self, hall: Hall) -> Plan { SavedPlan { ..@stand_in(), hall }.laid_out() }

// A square is free if it's in the hall and nothing stands on it.
pub spec fn Plan.is_free(self, square: Square) -> Bool {
  0 <= square.x < @hall.width
    and 0 <= square.y < @hall.depth
    and every piece in @pieces { not piece.area.has(square) }
}
