// A greedy search over parcels rather than styles, so that styles that couldn't pay for a parcel
// alone can pay for one together.
//
// Each round collects the offers that look profitable, and then accepts them, best first. Every one
// that's accepted adds to the plan's profit, so the rounds come to an end.
import parallel
import ../chain { Lane, Money, Style }
import ../forecast { Forecast }
import ../ledger { Ledger }
import ./draft { Draft, Move, Source }
import ./fraction { Fraction }
import ./network { Network, Route }
import ./sketch { Sketch }

// A proposal to send `keeper` whatever is worth sending along some of its routes, which are given
// by their positions. `profit` is for each parcel, and may be out of date.
data Offer { keeper: Int, routes: List<Int>, profit: Money }

fn is_better(a: Offer, b: Offer) -> Bool {
  (-a.profit, a.keeper, a.routes) < (-b.profit, b.keeper, b.routes)
}

// A route whose giver has only part of what a keeper lacks. A higher score is more promising.
data Partial { route: Int, giver: Int, score: Money }

// Picks a giver for each core size that `keeper` lacks, and returns their routes in order.
fn cover(draft: Draft, style: Style, keeper: Int, partials: [Partial]) -> List<Int>? {
  var chosen = List<Partial>()
  for size, item in style.items {
    if not item.is_core or draft.has_size(keeper, size) { continue }
    if chosen.any(partial => draft.has_size(partial.giver, size)) { continue }
    suppliers = partials.filter(partial => draft.has_size(partial.giver, size))
    chosen.push(try suppliers.max_by(partial => partial.score))
  }

  chosen.map(partial => partial.route).sorted()
}

// Trying an offer takes a pass over every style, on one core, and each deal makes the other offers
// out of date. So a round tries only a keeper's best few, and the next round ranks them afresh.
const offers_per_round = 8

// Returns the best offers to `keeper`, from among its single routes and the sets of routes that
// complete a run only together.
fn offers_to(sketch: Sketch, keeper: Int) -> List<Offer> {
  Sketch { forecasts, drafts, network } = sketch
  routes = network.inbound[keeper]
  is_usable = routes.map(route => network.can_use(route))
  var profits = routes.map(route => -route.toll()), joint_profits = Map<List<Int>, Money>()
  for style, draft in drafts {
    if not draft.can_receive(keeper) { continue }
    forecast = forecasts[style]
    var partials = List<Partial>()
    for at, route in routes {
      if not is_usable[at] or not draft.can_give(route.from) { continue }
      move = draft.trial(forecast, keeper, [route.source()])
      if not move.completes_range {
        if not network.fits(draft, move) { continue }
        partials.push(Partial { route: at, giver: route.from, score: move.profit - route.toll() })
      } else if move.profit > 0 and network.fits(draft, move) {
        profits[at] += move.profit
      }
    }

    if partials.is_empty() { continue }
    together = cover(draft, forecast.style, keeper, partials) else continue
    move = draft.best_move(forecast, keeper, together.map(at => routes[at].source())) else continue
    if network.fits(draft, move) { joint_profits.get_or_insert(together, 0) += move.profit }
  }

  singles = List.filled_by(routes.size, at => Offer { keeper, routes: [at], profit: profits[at] })
  joint = joint_profits.map((together, profit) => {
    // Each route may count the same run, so only the average is sure to fit in a Money.
    total = profit.units + together.sum(at => i128(profits[at].units))
    average = total.div_round(together.size, :up) else panic("a move has a giver")
    Offer { keeper, routes: together, profit: Money.units(Int(average)) }
  })

  var offers = (singles + joint).filter(
    offer => offer.profit > 0 and network.has_room_for(keeper, offer.routes)
  )
  offers.sort_with(is_better)
  offers.truncate(offers_per_round)
  offers
}

// What an offer comes to now: a move for each style that gains, and the routes that those use.
data Deal { moves: List<(Int, Move)>, routes: List<Route>, profit: Money }

// Keeps the moves that fit together, taking first those that earn most for each garment.
fn those_that_fit(drafts: [Draft], take ledger: Ledger, moves: [(Int, Move)]) -> List<(Int, Move)> {
  flows = moves.map(((style, move)) => drafts[style].flows(move))
  densities = List.filled_by(moves.size, at => {
    F64(moves[at].1.profit.units) / F64(flows[at].sum(flow => max(flow.garments, 0)))
  })

  var kept = List<(Int, Move)>()
  for at in List.filled_by(moves.size, each => each).sorted_by(each => -densities[each]) {
    if ledger.added_excess(flows[at]) > 0 { continue }
    ledger.add(flows[at])
    kept.push(moves[at])
  }

  kept
}

// `find_move` is asked for each style's move from the offer's sources.
fn profitable_deal(sketch: Sketch, offer: Offer, find_move: fn(Int, [Source]) -> Move?) -> Deal? {
  Sketch { drafts, network, .. } = sketch
  if not network.has_room_for(offer.keeper, offer.routes) { return none }
  offered = offer.routes.map(at => network.inbound[offer.keeper][at])
  sources = offered.map(route => route.source())
  var moves = List<(Int, Move)>()
  for style in 0..drafts.size {
    if find_move(style, sources) is some(move) { moves.push((style, move)) }
  }

  if network.ledger.can_overflow { moves = those_that_fit(drafts, network.ledger, moves) }
  routes = offered.filter(route => moves.any(((_, move)) => move.givers.has(route.source())))
  profit = moves.sum(((_, move)) => move.profit) - routes.sum(route => route.toll())
  if profit <= 0 { return none }
  Deal { moves, routes, profit }
}

fn best_deal(sketch: Sketch, offer: Offer) -> Deal? {
  profitable_deal(sketch, offer, (style, sources) => {
    sketch.drafts[style].best_move(sketch.forecasts[style], offer.keeper, sources)
  })
}

// The offer has a single route.
fn lone_deal(sketch: Sketch, offer: Offer) -> Deal? {
  profitable_deal(sketch, offer, (style, sources) => {
    sketch.drafts[style].lone_move(sketch.forecasts[style], offer.keeper, sources[0])
  })
}

fn accept(edit sketch: Sketch, deal: Deal) {
  for (style, move) in deal.moves { sketch.apply(style, move) }
}

// Runs one round, and returns the profit that it added.
pub fn run_round(edit sketch: Sketch) -> Money {
  offers = parallel.filled_by(sketch.network.inbound.size, keeper => offers_to(sketch, keeper))
  var queue = Heap.of(offers.flat_map(each => each), is_better), added: Money = 0
  while queue.pop(is_better) is some(offer) {
    deal = best_deal(sketch, offer) else continue

    // Earlier deals may have taken some of what this one counted on.
    profit = deal.profit.div(deal.routes.size, :up)
    if queue.peek() is some(rival) and profit < rival.profit {
      queue.push(Offer { ..offer, profit }, is_better)
      continue
    }

    accept(edit sketch, deal)
    added += deal.profit
  }

  added
}

// The last rounds take as long as the first and add very little, so the search stops once one adds
// no more than this much of what all have.
const negligible_round = Fraction { one_in: 50 }

// Adds moves to the sketch, and returns whether there were any.
pub fn improve(edit sketch: Sketch) -> Bool {
  var total: Money = 0
  loop {
    added = run_round(edit sketch)
    total += added
    if added <= negligible_round.part_of(total) { return total > 0 }
  }
}

// Plans one style from the start, using only the parcels that are already going.
pub fn redraft(forecasts: [Forecast], style: Int, network: Network) -> Draft {
  var alone = Sketch.blank(forecasts[style..style + 1], network.open_part())
  _ = improve(edit alone)
  alone.drafts[0]
}

// Bans the lanes, and plans the styles that used them again. Those may have shared out a glut.
pub fn do_without(edit sketch: Sketch, lanes: Set<Lane>) {
  for lane in lanes { sketch.network.ban(lane) }
  (forecasts, open) = (sketch.forecasts, sketch.network.open_part())
  outlets = open.outlets()
  sketch.replace_each(sketch.styles(), (style, draft) => {
    if not draft.sent().any(flow => lanes.has(flow.lane)) { return none }
    var fresh = redraft(forecasts, style, open)
    fresh.share_gluts(forecasts[style], outlets)
    fresh
  })
}

// The search commits each style to the first parcel that suits it, before it knows which others
// will go. Now that it does, a fresh start along the `open` lanes often finds it better keepers.
pub fn reconsider(edit sketch: Sketch, styles: [Int], open: Network) {
  forecasts = sketch.forecasts
  sketch.replace_each(styles, (style, draft) => {
    fresh = redraft(forecasts, style, open)
    if fresh.net_worth() > draft.net_worth() { fresh } else { none }
  })
}

// Adds every parcel that pays by itself out of what the drafts leave alone, best first. A deal only
// takes moves away from the others, so one look at each route is enough.
pub fn add_leftovers(edit sketch: Sketch) {
  by_keeper = parallel.filled_by(sketch.network.inbound.size, keeper => {
    var found = List<Offer>()
    for at in 0..sketch.network.inbound[keeper].size {
      offer = Offer { keeper, routes: [at], profit: 0 }
      deal = lone_deal(sketch, offer) else continue
      found.push(Offer { ..offer, profit: deal.profit })
    }

    found
  })

  var offers = by_keeper.flat_map(each => each)
  offers.sort_with(is_better)
  for offer in offers {
    deal = lone_deal(sketch, offer) else continue
    accept(edit sketch, deal)
  }
}
