// The shortest route from every square to a set of goals, such as the doors of one exit.
import ./floor { Floor, meter, route_length, step_length }
import ./grid { Grid, Square }

// How far a square is from the goals, and where to step next. A goal points at itself.
data Signpost { distance: Int, next: Square }

type Signposts = Grid<Signpost?>

pub type Routes {
  pub readonly floor: ProofOnly<Floor>,
  pub readonly goals: List<Square>,
  posts: Signposts,
}
  claim every square: Square { leads_on(@floor, @goals, @posts, square) }
  claim every square: Square { is_settled(@floor, @posts, square) }
  claim every goal in @goals {
    if @floor.is_open(goal) { is_within(@posts, goal, meter) }
  }

fn post_at(posts: Signposts, square: Square) -> Signpost? {
  if posts.has(square) { posts.at(square) } else { none }
}

spec fn is_within(posts: Signposts, square: Square, limit: Int) -> Bool {
  post_at(posts, square) is some(post) and post.distance <= limit
}

// A signpost stands at a goal, or points along a real step to a square that's that much nearer.
spec fn leads_on(floor: Floor, goals: [Square], posts: Signposts, square: Square) -> Bool {
  post = post_at(posts, square) else return true
  if post.next == square {
    return floor.is_open(square) and goals.has(square) and post.distance == meter
  }

  floor.can_step(square, post.next)
    and post.distance > meter
    and is_within(posts, post.next, post.distance - step_length(square, post.next))
}

// No neighbor would do better by going through this square.
spec fn is_settled(floor: Floor, posts: Signposts, square: Square) -> Bool {
  post = post_at(posts, square) else return true
  every from: Square {
    if floor.can_step(from, square) {
      is_within(posts, from, post.distance + step_length(from, square))
    }
  }
}

spec fn fits(floor: Floor, posts: Signposts) -> Bool {
  posts.width == floor.squares.width and posts.depth == floor.squares.depth
}

// No distance has grown, and only the listed squares have changed.
spec fn only_improved(before: Signposts, after: Signposts, changed: [Square]) -> Bool {
  every square: Square {
    (post_at(after, square) == post_at(before, square) or changed.has(square))
      and if post_at(before, square) is some(post) { is_within(after, square, post.distance) }
  }
}

// Spreads outward from the goals. A square is queued again whenever a shorter way to it turns up,
// which is seldom, since the two lengths of step are so close.
pub fn Routes.new(floor: Floor, goals: [Square]) -> Routes {
  claim identical(result.floor, floor) and result.goals == goals

  var posts: Signposts = Grid.new(floor.squares.width, floor.squares.depth, none)
  var queue = List<Square>()
  for goal in goals {
    invariant every square: Square { leads_on(floor, goals, posts, square) }
    invariant every square: Square {
      if post_at(posts, square) is some(post) { post.next == square and queue.has(square) }
    }

    if floor.is_open(goal) {
      posts.set(goal, Signpost { distance: meter, next: goal })
      queue.push(goal)
    }
  }

  var done = 0
  while done < queue.size {
    // Every signpost is true all along, and any that could still help a neighbor is in the queue.
    invariant every square: Square { leads_on(floor, goals, posts, square) }
    invariant every square: Square {
      is_settled(floor, posts, square) or queue[done..].has(square)
    }

    improved = settle(floor, goals, queue[done], edit posts)
    queue.append(improved)
    done += 1
  }

  Routes { floor: proof_only(floor), goals, posts }
}

// Points at `square` each neighbor for which that's a shorter way, and returns those neighbors.
fn settle(floor: Floor, goals: [Square], square: Square, edit posts: Signposts) -> List<Square> {
  proved require fits(floor, posts)
  proved require every other: Square { leads_on(floor, goals, posts, other) }
  claim fits(floor, posts) and only_improved(old posts, posts, result)
  claim every other: Square { leads_on(floor, goals, posts, other) }
  claim is_settled(floor, posts, square)
  claim every other: Square {
    if is_settled(floor, old posts, other) { is_settled(floor, posts, other) or result.has(other) }
  }

  post = post_at(posts, square) else return []
  neighbors = square.neighbors()
  var improved = List<Square>()
  for i, from in neighbors {
    invariant fits(floor, posts) and only_improved(old posts, posts, improved)
    invariant every other: Square { leads_on(floor, goals, posts, other) }
    invariant every other in neighbors[..i] {
      if floor.can_step(other, square) {
        is_within(posts, other, post.distance + step_length(other, square))
      }
    }

    distance = post.distance + step_length(from, square)
    if post_at(posts, from) is some(known) and known.distance <= distance { continue }
    if floor.can_step(from, square) {
      posts.set(from, Signpost { distance, next: square })
      improved.push(from)
    }
  }

  improved
}

// The length of the shortest route, or none if there's no route.
pub fn Routes.distance(self, from: Square) -> Int? { post_at(@posts, from)?.distance }

// The route that `distance` measures. It's empty if there's none.
pub fn Routes.route(self, from: Square) -> List<Square> {
  claim result.is_empty() == (@distance(from) is none)
  claim if @distance(from) is some(distance) {
    result[0] == from and @floor.is_route(result, @goals) and route_length(result) == distance
  }

  var post = post_at(@posts, from) else return []
  var route: List<Square> = [from]
  while post.next != route[route.size - 1] {
    invariant route.size > 0 and route[0] == from and post_at(@posts, route[route.size - 1]) == post
    invariant every i in 1..route.size { @floor.can_step(route[i - 1], route[i]) }
    invariant @distance(from) is some(distance)
      and distance == route_length(route) + post.distance - meter

    route.push(post.next)
    post = post_at(@posts, post.next) else panic("a signpost points at another")
  }

  route
}

// The search misses no route, and none is shorter than the one that it found.
pub proof fn no_route_is_shorter(routes: Routes, route: [Square]) {
  require routes.floor.is_route(route, routes.goals)
  claim routes.distance(route[0]) is some(distance) and distance <= route_length(route)

  bounded_by_each_stop(routes, route, route.size - 1)
}

proof fn bounded_by_each_stop(routes: Routes, route: [Square], stop: Int) {
  require routes.floor.is_route(route, routes.goals) and 0 <= stop < route.size
  claim if routes.distance(route[stop]) is some(rest) {
    is_within(routes.posts, route[0], route_length(route[..stop + 1]) + rest - meter)
  }

  if stop > 0 { bounded_by_each_stop(routes, route, stop - 1) }
}
