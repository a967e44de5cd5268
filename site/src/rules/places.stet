// Where "Fit more booths" looks for room, and in what order.
import ./blocks { BoothSize }
import ./filling { lines_an_aisle }
import ./floor { Floor }
import ./plan { Plan }
import ./rect { Rect }
import ./survey { Survey }

// A plan that has an aisle zone gets its aisles lined, and any other gets its blocks grown.
pub table Method | noun: Str {
  lining_aisles  | "aisle"
  growing_blocks | "block"
}

// `waiting` has the places that are left to try, with the next at its front.
pub type Places {
  pub readonly method: Method,
  pub readonly size: BoothSize,
  waiting: Deque<Rect>,
  tried: Set<Rect> = Set(),
}

// Aisles are lined row by row. Blocks grow from the plan's last booth first.
pub fn Places.new(survey: Survey, size: BoothSize) -> Places {
  plan = survey.plan
  (method, first) = if plan.has_aisle() {
    (Method.lining_aisles, places_along_aisles(survey, size))
  } else {
    (Method.growing_blocks, plan.booths().reversed().flat_map(it => places_beside(it.area, size)))
  }

  var places = Places { method, size, waiting: Deque.of(first) }
  places.weed(plan)
  places
}

pub fn Places.left(self) -> Size { @waiting.size }

pub fn Places.take_next(edit self) -> Rect? {
  place = try @waiting.pop_front()
  @tried.add(place)
  place
}

// `plan` has the booth that was just fitted.
pub fn Places.go_on_after(edit self, plan: Plan, booth: Rect) {
  match @method {
    // The booth may have made room where there was none. So the round goes on to the last row, and
    // then comes round again to the places that were tried before it.
    :lining_aisles => {
      for place in @tried { @waiting.push_back(place) }
      @tried.clear()
    }
    // The block grows on from its newest booth, and no place is tried twice.
    :growing_blocks => {
      for place in reverse places_beside(booth, @size) { @waiting.push_front(place) }
    }
  }

  @weed(plan)
}

// Keeps the places that are on open floor and haven't been tried, each where it's first listed.
fn Places.weed(edit self, plan: Plan) {
  floor = Floor(plan)
  var kept = Set<Rect>()
  for place in @waiting {
    if not @tried.has(place) and place.squares().all(square => floor.is_open(square)) {
      kept.add(place)
    }
  }

  @waiting = Deque.of(kept.keys())
}

// The places for a booth that line an aisle and are on no zone, row by row from the north, and west
// to east in each row.
pub fn places_along_aisles(survey: Survey, size: BoothSize) -> List<Rect> {
  hall = survey.plan.hall
  var places = List<Rect>()
  for y in 0..=hall.depth - size.depth {
    for x in 0..=hall.width - size.width {
      place = Rect { x, y, width: size.width, depth: size.depth }
      if not survey.plan.is_zoned(place) and lines_an_aisle(survey, place) { places.push(place) }
    }
  }

  places
}

// The places for a booth that are flush with one side of an area, and in line with another. Those
// to its south and north come first, and then those to its east and west.
pub fn places_beside(area: Rect, size: BoothSize) -> List<Rect> {
  booth = Rect { ..area, width: size.width, depth: size.depth }
  var places = List<Rect>()
  for dx in [area.width - size.width, 0] {
    places.extend([booth.moved(dx, area.depth), booth.moved(dx, -size.depth)])
  }

  for dy in [area.depth - size.depth, 0] {
    places.extend([booth.moved(area.width, dy), booth.moved(-size.width, dy)])
  }

  places
}
