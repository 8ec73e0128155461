// The first search, which makes the best plan that it can with no limits on the stores.
import ../chain { Chain, Money, Price }
import ../demand { Season }
import ../forecast { Forecast, is_for }
import ../plan { Plan, book }
import ./draft { Draft }
import ./gathering
import ./greedy
import ./network { Network }

// A parcel that paid when the search accepted it may not any more, or may pay only as one of a
// pair. This bans such parcels' lanes, and plans their styles again, until every parcel pays and
// makes the least profit. Each turn bans a lane and opens none, so it ends.
fn settle(
  chain: Chain,
  forecasts: [Forecast],
  min_profit: Price,
  edit drafts: [Draft],
  edit network: Network,
) -> Plan {
  proved require is_for(forecasts, chain)
  claim identical(result.chain, chain) and identical(result.forecasts, forecasts)
  claim result.min_profit == min_profit

  loop {
    losers = match book(chain, forecasts, min_profit, drafts, edit network) {
      :paying(plan) => return plan
      :losing(worst) => worst
    }

    var affected = Set<Int>()
    for parcel in losers {
      network.ban(parcel.lane)
      affected.extend(parcel.lines.map(line => line.style))
    }

    drafts.parallel_each((style, edit draft) => {
      if affected.has(style) { draft = greedy.replacement(forecasts, style, network) }
    })
  }
}

// Returns what a new parcel has to make more than. Exactly the least profit is enough.
pub fn margin_for(min_profit: Price) -> Money { max(min_profit - Money(0.01), 0) }

// A ban may make other parcels worthwhile, so the search runs again. Few gains are left after this.
const max_passes = 4

// Searches on from drafts in which every parcel is worth sending, and returns the best plan found.
fn complete(
  chain: Chain,
  forecasts: [Forecast],
  max_parcels: Int?,
  min_profit: Price,
  take drafts: List<Draft>,
) -> Plan {
  proved require is_for(forecasts, chain)
  claim identical(result.chain, chain) and identical(result.forecasts, forecasts)
  claim result.min_profit == min_profit

  margin = margin_for(min_profit)
  var network = Network(chain, max_parcels, margin)
  var best = settle(chain, forecasts, min_profit, edit drafts, edit network)  // This bans nothing.
  var best_drafts = copy drafts
  for _ in 0..max_passes {
    if not greedy.improve(edit drafts, forecasts, edit network) { break }
    greedy.reconsider(forecasts, edit drafts, network)
    plan = settle(chain, forecasts, min_profit, edit drafts, edit network)
    if plan.whole_profit() > best.whole_profit() { (best, best_drafts) = (plan, copy drafts) }
  }

  // A banned lane may pay with other contents, and the search stops early. So this lifts the bans,
  // and adds what can't make any parcel stop paying.
  network = Network(chain, max_parcels, margin)
  network.open_only(Set.of(best.parcels.map(parcel => parcel.lane)))
  greedy.add_leftovers(edit best_drafts, forecasts, edit network)
  settle(chain, forecasts, min_profit, edit best_drafts, edit network)
}

// The search adds a few parcels at a time, so it can't get going where runs take several, and those
// are dear for what they bring.
pub fn may_have_stalled(chain: Chain, found: Plan) -> Bool {
  tolls = found.parcels.sum(parcel => parcel.rate.per_parcel + found.min_profit)
  found.parcels.is_empty()
    or (tolls >= found.whole_profit().div(3, :down) and gathering.is_scattered(chain))
}

pub fn propose(
  chain: Chain,
  season: Season,
  max_parcels: Int? = none,
  min_profit: Price = 0,
) -> Plan {
  claim identical(result.chain, chain)
  claim identical(result.forecasts, forecast.for_chain(chain, season))
  claim if max_parcels is some(limit) { result.parcels.size <= limit }
  claim result.min_profit == min_profit

  margin = margin_for(min_profit)
  forecasts = forecast.for_chain(chain, season)
  var drafts = forecasts.map(each => Draft(each, chain.stores.size))

  // To the search a margin is one more cost, and it would settle for fewer parcels than could clear
  // it. So it starts from a pass without one, which `settle` thins out.
  if margin > 0 {
    var unhindered = Network(chain, max_parcels)
    _ = greedy.improve(edit drafts, forecasts, edit unhindered)
    greedy.reconsider(forecasts, edit drafts, unhindered)
    _ = settle(chain, forecasts, min_profit, edit drafts, edit unhindered)
  }

  var best = complete(chain, forecasts, max_parcels, min_profit, drafts)
  network = Network(chain, max_parcels, margin)
  if may_have_stalled(chain, best) {
    gathered = gathering.gather(forecasts, network, best.whole_profit())

    // Completing it takes as long as the first search, and seldom adds more than a quarter.
    if gathered.profit > best.whole_profit() - best.whole_profit().div(5, :down) {
      rival = complete(chain, forecasts, max_parcels, min_profit, gathered.drafts)
      if rival.whole_profit() > best.whole_profit() { best = rival }
    }
  }

  if best.parcels.size != max_parcels {
    drafts = best.drafts(chain, forecasts)
    if gathering.spread(drafts, forecasts, network, best.whole_profit()) is some(better) {
      best = complete(chain, forecasts, max_parcels, min_profit, better)
    }
  }

  if max_parcels is some(limit) and best.parcels.size > limit {
    panic("the search opens no more lanes than the network allows")
  }

  best
}
