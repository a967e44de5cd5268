// Where the crowd is as it walks out. Everyone keeps the same pace, and nobody queues.
import ./floor { step_length }
import ./grid { Square }
import ./survey { Outcome, Survey }

// A route for each square that has anyone on it and a way out.
pub fn crowd_routes(survey: Survey, outcome: Outcome) -> List<List<Square>> {
  survey.crowd
    .filter(group => group.people > 0)
    .filter_map(group => outcome.walks.at(group.square))
    .map(walk => survey.route(walk))
}

// The point that's some centimeters along a route, or none past its end.
pub fn position(route: [Square], walked: F64) -> (F64, F64)? {
  var left = walked
  for i in 1..route.size {
    (from, to) = (route[i - 1], route[i])
    length = F64(step_length(from, to))
    if left < length {
      return (between(from.x, to.x, left / length), between(from.y, to.y, left / length))
    }

    left -= length
  }

  none
}

fn between(from: Int, to: Int, part: F64) -> F64 { F64(from) + F64(to - from) * part }
