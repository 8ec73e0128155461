// Disturbs a plan at random, so that the search may settle on a better one. In a small chain, one
// style or parcel is much of the plan, and prices can't tell which few would fit together.
import random
import ../search/draft { Draft }
import ../search/sketch { Sketch }

const chance_to_use_route = 0.6
const chance_to_ban_lane = 0.3
const moves_per_style = 2

// Sends the style to some keeper along some of its routes, whether or not the garments fit.
fn send_anywhere(edit sketch: Sketch, style: Int, edit rng: random.Rng) {
  network = sketch.network
  keeper = rng.below(network.inbound.size)
  var routes = List<Int>()
  for at, route in network.inbound[keeper] {
    if network.can_use(route) and rng.chance(chance_to_use_route) { routes.push(at) }
  }

  if not network.has_room_for(keeper, routes) { return }
  sources = routes.map(at => network.inbound[keeper][at].source())
  move = sketch.drafts[style].best_move(sketch.forecasts[style], keeper, sources) else return
  sketch.apply(style, move)
}

// Starts some styles afresh, bans some lanes and makes some moves. The sketch then needs trimming.
pub fn shake(edit sketch: Sketch, edit rng: random.Rng) {
  share = rng.float()
  for style in sketch.styles() {
    if not rng.chance(share) { continue }
    sketch.replace(style, Draft(sketch.forecasts[style], sketch.network.inbound.size))
  }

  for lane in sketch.network.open_lanes() {
    if not rng.chance(chance_to_ban_lane) { continue }
    sketch.empty(lane)
    sketch.network.ban(lane)
  }

  sketch.open_lanes_in_use()
  for style in sketch.styles() {
    for _ in 0..moves_per_style { send_anywhere(edit sketch, style, edit rng) }
  }
}
