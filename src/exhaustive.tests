// Tries every plan of unsplit transfers, to see what the best one within some limits earns.
import ./allocation { Allocation, Pack }
import ./chain { Chain, Count, Lane, Money }
import ./forecast { Forecast }
import ./gains
import ./helpers { Load, is_allowed, month }
import ./limits { Limits }
import ./model { has_core_sizes }

// `credit` is a pack's share of the gain, less handling.
data Transfer { load: Load, credit: Money }

// One way to plan some styles, with their whole gain less handling.
data Choice { transfers: List<Transfer>, profit: Money }

// `targets` says where each store's run goes. Returns none if that breaks a rule.
fn choice_for(chain: Chain, forecast: Forecast, targets: [Int]) -> Choice? {
  style = forecast.style
  var packs = List<Pack>()
  for from, to in targets {
    if from == to { continue }
    (lane, run) = (Lane { from, to }, style.free_at(from))
    if not chain.rates.has(lane) or run.sum() == 0 or has_core_sizes(style, run) { return none }
    if style.free_at(to).sum() + style.sold_at(to) == 0 { return none }
    packs.push(Pack { lane, counts: run.map(count => Count(count)) })
  }

  allocation = Allocation(style, targets.size, packs) catch _ { return none }
  var choice = Choice { transfers: [], profit: 0 }
  for store in 0..targets.size {
    choice.profit += forecast.worth(store, allocation.free_at(store))
      - forecast.worth(store, style.free_at(store))
    arriving = packs.filter(pack => pack.lane.to == store)
    if arriving.is_empty() { continue }
    for at, gain in gains.gains_at(forecast, allocation, store, arriving) {
      load = Load { lane: arriving[at].lane, garments: arriving[at].garments() }
      handling = chain.rates[load.lane].per_garment * load.garments
      choice.transfers.push(Transfer { load, credit: gain - handling })
      choice.profit -= handling
    }
  }

  choice
}

fn every_choice(chain: Chain, forecast: Forecast) -> List<Choice> {
  stores = chain.stores.size
  List.filled_by(stores.pow(stores), code => code).filter_map(code => {
    choice_for(chain, forecast, List.filled_by(stores, store => code / stores.pow(store) % stores))
  })
}

// Returns none if the plan passes a limit, or a parcel doesn't pay.
fn whole_profit(chain: Chain, limits: [Limits], plan: Choice) -> Money? {
  if not is_allowed(plan.transfers.map(transfer => transfer.load), limits) { return none }
  var profit = plan.profit
  for lane, contents in plan.transfers.group_by(transfer => transfer.load.lane) {
    if contents.sum(transfer => transfer.credit) <= chain.rates[lane].per_parcel { return none }
    profit -= chain.rates[lane].per_parcel
  }

  profit
}

// Raises `best` to what `so_far` can earn with a choice for each remaining style.
fn explore(
  chain: Chain,
  limits: [Limits],
  remaining: [List<Choice>],
  so_far: Choice,
  edit best: Money,
) {
  ceiling = so_far.profit + remaining.sum(choices => choices[0].profit)
  if ceiling <= best { return }
  if remaining.is_empty() {
    best = max(best, whole_profit(chain, limits, so_far) else 0)
    return
  }

  for choice in remaining[0] {
    both = Choice {
      transfers: so_far.transfers + choice.transfers,
      profit: so_far.profit + choice.profit,
    }

    explore(chain, limits, remaining[1..], both, edit best)
  }
}

pub fn best_profit(chain: Chain, limits: [Limits]) -> Money {
  by_style = forecast.for_chain(chain, month)
    .map(each => every_choice(chain, each).sorted_by(choice => -choice.profit))
  var best: Money = 0
  explore(chain, limits, by_style, Choice { transfers: [], profit: 0 }, edit best)
  best
}
