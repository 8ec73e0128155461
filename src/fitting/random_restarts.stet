// Disturbs a plan at random, so that the search may settle on a better one. In a small chain, one
// style or parcel is much of the plan, and prices can't tell which few would fit together.
import random
import ../chain { Lane }
import ../forecast { Forecast }
import ../search/draft { Draft }
import ../search/network { Network }
import ./trimming

// Sends the style to some keeper along some of its routes, whether or not the garments fit.
fn send_anywhere(
  edit draft: Draft,
  forecast: Forecast,
  edit network: Network,
  edit rng: random.Rng,
) {
  keeper = rng.below(network.inbound.size)
  var routes = List<Int>()
  for at, route in network.inbound[keeper] {
    if network.can_use(route) and rng.chance(0.6) { routes.push(at) }
  }

  if not network.has_room_for(keeper, routes) { return }
  sources = routes.map(at => network.inbound[keeper][at].source())
  move = draft.best_move(forecast, keeper, sources) else return
  network.ledger.add(draft.flows(move))
  draft.apply(forecast, move)
  for giver in move.givers { network.open(Lane { from: giver.store, to: keeper }) }
}

// Starts some styles afresh, bans some lanes and makes some moves. The drafts then need settling.
pub fn shake(
  edit drafts: [Draft],
  forecasts: [Forecast],
  edit network: Network,
  edit rng: random.Rng,
) {
  share = rng.float()
  for style, edit draft in drafts {
    if not rng.chance(share) { continue }
    network.ledger.remove(draft.sent())
    draft = Draft(forecasts[style], network.inbound.size)
  }

  for lane in network.open_lanes() {
    if not rng.chance(0.3) { continue }
    trimming.empty(edit drafts, forecasts, edit network.ledger, lane)
    network.ban(lane)
  }

  network.open_only(Set.of(drafts.flat_map(draft => draft.sent()).map(flow => flow.lane)))
  for style, edit draft in drafts {
    for _ in 0..2 {
      send_anywhere(edit draft, forecasts[style], edit network, edit rng)
    }
  }
}
