// Compares the survey with a slow model that has its own idea of a step and of a door.
import json
import ./hall { Exit, Hall, Letter, Wall }
import ./plan { Visitors }
import ./review { Review }
import ./sketches { at, rect, saved_backward }

const width = 8
const depth = 6
const no_way = 1_000_000

type Spot = Int where 0 <= it < 7
type Span = Int where 1 <= it <= 3

fn is_floor(plan: Plan, x: Int, y: Int) -> Bool {
  0 <= x < width and 0 <= y < depth and not plan.pieces.any(piece => piece.area.has(at(x, y)))
}

fn is_door(exit: Exit, x: Int, y: Int) -> Bool {
  (is_on_wall, along) = match exit.wall {
    :north => (y == 0, x)
    :south => (y == depth - 1, x)
    :west => (x == 0, y)
    :east => (x == width - 1, y)
  }

  is_on_wall and exit.start <= along < exit.start + exit.doors
}

// Goes over the whole floor until no square can be improved.
fn model_lengths(plan: Plan, open_exits: [Exit]) -> Map<Square, Int> {
  var lengths = Map<Square, Int>()
  loop {
    before = copy lengths
    for Square { x, y } in rect(0, 0, width, depth).squares() {
      if not is_floor(plan, x, y) { continue }
      var best = if open_exits.any(exit => is_door(exit, x, y)) { 100 } else { no_way }
      for next in rect(x - 1, y - 1, 3, 3).squares() {
        if not is_floor(plan, x, next.y) or not is_floor(plan, next.x, y) { continue }
        step = if next.x != x and next.y != y { 142 } else { 100 }
        best = min(best, step + (lengths.get(next) else no_way))
      }

      if best < no_way { lengths[at(x, y)] = best }
    }

    if lengths == before { return lengths }
  }
}

// For each exit, the lengths of the walks to it.
type Model = Map<Letter, Map<Square, Int>>

fn model_of(plan: Plan) -> Model {
  Map.of(plan.exits, exit => (exit.letter, model_lengths(plan, [exit])))
}

// The length and the exit of the shortest walk from any of `starts`.
fn model_walk(model: Model, closed: Letter?, starts: [Square]) -> (Int, Letter)? {
  var choices = List<(Int, Letter)>()
  for letter, lengths in model {
    if letter == closed { continue }
    for start in starts { choices.push((lengths.get(start) else continue, letter)) }
  }

  choices.min_by(((length, letter)) => (length, letter.capital()))
}

fn length_and_exit(plan: Plan, walk: Walk?) -> (Int, Letter)? {
  walk.map(it => (it.length, plan.exits[it.exit].letter))
}

// Whatever doesn't fit is left out, as it is on the page.
fn plan_with(exits: [(Wall, Spot, Span)], booths: [(Spot, Spot, Span, Span)]) -> Plan {
  var plan = Plan(Hall { width, depth })
  for (wall, start, doors) in exits {
    plan.place_exit(Exit { letter: plan.free_letter(), wall, start, doors }) catch _ {}
  }

  for (x, y, across, down) in booths {
    plan.add(:booth, rect(x, y, across, down)) catch _ {}
  }

  plan
}

test "every square's and booth's walk and exit match the model, whichever exit is closed" (
  exits: [(Wall, Spot, Span); 3],
  booths: List<(Spot, Spot, Span, Span)>,
  is_saved_backward: Bool,
) {
  set_time_limit(120s)
  var plan = plan_with(exits, booths)
  if is_saved_backward { plan = json.decode<Plan>(saved_backward(plan)) }
  (review, model) = (Review(plan), model_of(plan))
  for check in review.checks {
    lengths = model_lengths(plan, plan.exits.filter(exit => exit.letter != check.closed))
    expect check.outcome.longest_walk?.length == lengths.values().max()
    for square in rect(0, 0, width, depth).squares() {
      walk = check.outcome.walks.at(square)
      expect walk?.length == lengths.get(square)
      expect length_and_exit(plan, walk) == model_walk(model, check.closed, [square])
    }

    for booth in plan.booths() {
      walk = review.survey.booth_walk(booth, check.outcome.closed)
      expect length_and_exit(plan, walk) == model_walk(model, check.closed, booth.area.border())
    }
  }
}

// How many open squares go to each exit, and last how many are cut off.
fn model_areas(plan: Plan, model: Model, closed: Letter?) -> List<Int> {
  nearest = rect(0, 0, width, depth)
    .squares()
    .filter(square => is_floor(plan, square.x, square.y))
    .map(square => model_walk(model, closed, [square]).map(walk => walk.1))
  var areas = model.keys().map(letter => nearest.count(it => it == letter))
  areas.push(nearest.count(it => it is none))
  areas
}

fn model_loads(visitors: Int, areas: [Int]) -> List<Int> {
  var loads = areas.map(area => visitors * area / areas.sum())
  ranking = List.filled_by(areas.size, i => i).sorted_by(i => -(visitors * areas[i] % areas.sum()))
  left_over = visitors - loads.sum()
  for i in ranking[..left_over] { loads[i] += 1 }
  loads
}

test "every exit, and every spot with no way out, has its share of the crowd in every check" (
  exits: [(Wall, Spot, Span); 5],
  booths: List<(Spot, Spot, Span, Span)>,
  visitors: Visitors,
) {
  set_time_limit(120s)
  var plan = plan_with(exits, booths)
  plan.visitors = visitors
  model = model_of(plan)
  whole = model_areas(plan, model, none).sum()
  if whole == 0 { return }
  usual = model_loads(visitors, model_areas(plan, model, none))
  for check in Review(plan).checks {
    loads = check.outcome.loads.by_exit + [check.outcome.loads.cut_off]
    expect loads.sum() == visitors
    if check.closed is none { expect loads == usual }
    for i, area in model_areas(plan, model, check.closed) {
      expect (loads[i] * whole - visitors * area).abs() < 2 * whole
      expect if check.outcome.closed == i { loads[i] == 0 } else { loads[i] >= usual[i] }
    }

    var in_spots = 0
    for spot in check.trouble {
      :cut_off(people) = spot.problem else continue
      expect (people * whole - visitors * spot.squares.size).abs() < whole
      in_spots += people
    }

    expect in_spots == check.outcome.loads.cut_off
  }
}
