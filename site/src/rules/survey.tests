// Compares the survey with the slow model.
import json
import ./hall { Exit, Hall, Letter, Wall }
import ./handmade { rect, saved_backward }
import ./model {
  Model, closures, in_reading_order, lengths_over, model_of, model_walk, open_doors, open_floor,
  sides_of, whole_hall,
}
import ./plan { Visitors }
import ./review { Review }

const width = 8
const depth = 6

type Spot = Int where 0 <= it < 7
type Span = Int where 1 <= it <= 3

fn length_and_exit(plan: Plan, walk: Walk?) -> (Int, Letter)? {
  walk.map(it => (it.length, plan.exits[it.exit].letter))
}

// Whatever doesn't fit is left out, as it is on the page.
fn plan_with(exits: [(Wall, Spot, Span)], booths: [(Spot, Spot, Span, Span)]) -> Plan {
  var plan = Plan(Hall { width, depth })
  for (wall, start, doors) in exits {
    plan.place_exit(Exit { letter: plan.free_letter(), wall, start, doors }) catch _ {}
  }

  for (x, y, across, down) in booths {
    plan.add(:booth, rect(x, y, across, down)) catch _ {}
  }

  plan
}

test "every square's and booth's walk and exit match the model, whichever exit is closed" (
  exits: [(Wall, Spot, Span); 3],
  booths: List<(Spot, Spot, Span, Span)>,
  is_saved_backward: Bool,
) {
  set_time_limit(120s)
  var plan = plan_with(exits, booths)
  if is_saved_backward { plan = json.decode<Plan>(saved_backward(plan)) }
  (review, model) = (Review(plan), model_of(plan))
  expect review.checks.map(check => check.closed) == closures(plan)
  expect in_reading_order(review.survey.crowd.map(group => group.square)) == open_floor(plan)
  for check in review.checks {
    lengths = lengths_over(open_floor(plan), open_doors(plan, check.closed))
    expect check.outcome.longest_walk?.length == lengths.values().max()
    for square in whole_hall(plan) {
      walk = check.outcome.walks.at(square)
      expect walk?.length == lengths.get(square)
      expect length_and_exit(plan, walk) == model_walk(model, check.closed, [square])
    }

    for booth in plan.booths() {
      walk = review.survey.booth_walk(booth, check.outcome.closed)
      expect length_and_exit(plan, walk)
        == model_walk(model, check.closed, sides_of(plan, booth.area))
    }
  }
}

// How many open squares go to each exit, and last how many are cut off.
fn model_areas(plan: Plan, model: Model, closed: Letter?) -> List<Int> {
  nearest = open_floor(plan).map(square => model_walk(model, closed, [square]).map(walk => walk.1))
  var areas = model.keys().map(letter => nearest.count(it => it == letter))
  areas.push(nearest.count(it => it is none))
  areas
}

fn model_loads(visitors: Int, areas: [Int]) -> List<Int> {
  var loads = areas.map(area => visitors * area / areas.sum())
  ranking = List.filled_by(areas.size, i => i).sorted_by(i => -(visitors * areas[i] % areas.sum()))
  left_over = visitors - loads.sum()
  for i in ranking[..left_over] { loads[i] += 1 }
  loads
}

test "every exit, and every spot with no way out, has its share of the crowd in every check" (
  exits: [(Wall, Spot, Span); 5],
  booths: List<(Spot, Spot, Span, Span)>,
  visitors: Visitors,
) {
  set_time_limit(120s)
  var plan = plan_with(exits, booths)
  plan.visitors = visitors
  model = model_of(plan)
  whole = model_areas(plan, model, none).sum()
  if whole == 0 { return }
  usual = model_loads(visitors, model_areas(plan, model, none))
  checks = Review(plan).checks
  expect checks.map(check => check.closed) == closures(plan)
  for check in checks {
    loads = check.outcome.loads.by_exit + [check.outcome.loads.cut_off]
    expect loads.sum() == visitors
    if check.closed is none { expect loads == usual }
    for i, area in model_areas(plan, model, check.closed) {
      expect (loads[i] * whole - visitors * area).abs() < 2 * whole
      expect if check.outcome.closed == i { loads[i] == 0 } else { loads[i] >= usual[i] }
    }

    var in_spots = 0
    for spot in check.trouble {
      :cut_off(people) = spot.problem else continue
      expect (people * whole - visitors * spot.squares.size).abs() < whole
      in_spots += people
    }

    expect in_spots == check.outcome.loads.cut_off
  }
}
