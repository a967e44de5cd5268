// Plays the crowd's walk to the exits, for the check that's on the screen.
import icons { Icon }
import ../rules/drill { crowd_routes, position }
import ../rules/grid { Square }
import ../state/shown

// This is about four times a real pace.
const centimeters_a_millisecond = 0.55

// How far everyone has walked, while the drill is playing.
var walked = 0.0

action play() {
  skip if running

  @walked = 0.0
  start = await Window.next_frame()
  while @walked < F64(shown.check.outcome.longest_walk?.length else 0) {
    @walked = (await Window.next_frame() - start) * centimeters_a_millisecond
  }
}

pub view DrillButton() {
  <button
    data-tip="Watch everyone walk to their exit"
    disabled={shown.check.outcome.longest_walk is none}
    on.click={if play.running { play.stop() } else { play() }}
  >
    <Icon name={icons.footprints}/>
    if play.running { "Stop the drill" } else { "Run a drill" }
  </button>
}

pub view Walkers() {
  if play.running { <Dots/> }
}

view Dots() {
  live routes = crowd_routes(shown.review.survey, shown.check.outcome)

  <path
    class="walkers"
    d={dots(@routes, @walked)}
    stroke="currentColor"
    stroke-width="0.34"
    stroke-linecap="round"
  />
}

// Each dot keeps to its own part of a square, so that the crowd doesn't march in ranks.
fn dots(routes: [List<Square>], centimeters: F64) -> Text {
  var path = ""
  for i, route in routes {
    (x, y) = position(route, centimeters) else continue
    path.add("M{(x + scatter(i, 37)).to_fixed(2)} {(y + scatter(i * i, 53)).to_fixed(2)}h0")
  }

  path
}

fn scatter(seed: Int, stride: Int) -> F64 { 0.18 + F64(seed * stride % 67) / 100.0 }
