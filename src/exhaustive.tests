// Tries every plan of unsplit transfers, to see what the best one earns. It checks the rules about
// stock by itself, and asks the program only what garments are worth and how a gain is shared.
import ./allocation { Allocation, Pack }
import ./chain { Chain, Count, Lane, Money, Style }
import ./forecast { Forecast }
import ./gains
import ./helpers { Load, is_allowed, month }
import ./limits { Limits }
import ./model { has_core_sizes }
import ./stocktake { run_after }

// `credit` is a pack's share of the gain, less handling.
data Transfer { load: Load, credit: Money }

// One way to plan some styles, with their whole gain less handling.
data Choice { transfers: List<Transfer>, profit: Money }

// `opening` and `closing` have each store's run, before and after those of the lanes' senders go.
fn keeps_the_rules(
  chain: Chain,
  style: Style,
  lanes: [Lane],
  opening: [List<Int>],
  closing: [List<Int>],
) -> Bool {
  lanes.all(lane => {
    (given, held) = (opening[lane.from], opening[lane.to])
    chain.rates.has(lane)
      and given.sum() > 0
      and not has_core_sizes(style, given)
      and not lanes.any(onward => onward.from == lane.to)
      and held.sum() + style.items.sum(item => Int(item.sold[lane.to])) > 0
      and has_core_sizes(style, closing[lane.to])
  })
}

// Each lane takes all of its sender's run. Returns none if that breaks a rule.
fn choice_for(chain: Chain, forecast: Forecast, opening: [List<Int>], lanes: [Lane]) -> Choice? {
  var closing = copy opening
  for lane in lanes {
    for size, count in opening[lane.from] {
      closing[lane.from][size] -= count
      closing[lane.to][size] += count
    }
  }

  if not keeps_the_rules(chain, forecast.style, lanes, opening, closing) { return none }
  packs = lanes.map(lane => Pack { lane, counts: opening[lane.from].map(count => Count(count)) })
  allocation = Allocation(forecast.style, opening.size, packs)
  var choice = Choice { transfers: [], profit: 0 }
  for store in 0..opening.size {
    choice.profit += forecast.worth(store, closing[store]) - forecast.worth(store, opening[store])
    arriving = packs.filter(pack => pack.lane.to == store)
    if arriving.is_empty() { continue }
    for at, gain in gains.gains_at(forecast, allocation, store, arriving) {
      load = Load { lane: arriving[at].lane, garments: opening[arriving[at].lane.from].sum() }
      handling = chain.rates[load.lane].per_garment * load.garments
      choice.transfers.push(Transfer { load, credit: gain - handling })
      choice.profit -= handling
    }
  }

  choice
}

// Tries every way for each store to keep the style or to send all of it to one other store.
fn every_choice(chain: Chain, forecast: Forecast, style: Int) -> List<Choice> {
  stores = chain.stores.size
  opening = List.filled_by(stores, store => run_after(chain, [], style, store))
  List.filled_by(stores.pow(stores), code => code).filter_map(code => {
    lanes = List.filled_by(stores, from => Lane { from, to: code / stores.pow(from) % stores })
    choice_for(chain, forecast, opening, lanes.filter(lane => lane.from != lane.to))
  })
}

// What's asked of a plan. `limits` is by store, and may be empty.
data Demands { limits: List<Limits>, must_each_pay: Bool }

// Returns none if the plan doesn't meet the demands.
fn whole_profit(chain: Chain, demands: Demands, plan: Choice) -> Money? {
  if not is_allowed(plan.transfers.map(transfer => transfer.load), demands.limits) { return none }
  var profit = plan.profit
  for lane, contents in plan.transfers.group_by(transfer => transfer.load.lane) {
    pays = contents.sum(transfer => transfer.credit) > chain.rates[lane].per_parcel
    if demands.must_each_pay and not pays { return none }
    profit -= chain.rates[lane].per_parcel
  }

  profit
}

// Raises `best` to what `so_far` can earn with a choice for each remaining style.
fn explore(
  chain: Chain,
  demands: Demands,
  remaining: [List<Choice>],
  so_far: Choice,
  edit best: Money,
) {
  ceiling = so_far.profit + remaining.sum(choices => choices[0].profit)
  if ceiling <= best { return }
  if remaining.is_empty() {
    best = max(best, whole_profit(chain, demands, so_far) else 0)
    return
  }

  for choice in remaining[0] {
    both = Choice {
      transfers: so_far.transfers + choice.transfers,
      profit: so_far.profit + choice.profit,
    }

    explore(chain, demands, remaining[1..], both, edit best)
  }
}

fn search(chain: Chain, demands: Demands) -> Money {
  forecasts = forecast.for_chain(chain, month)
  by_style = List.filled_by(forecasts.size, style => {
    every_choice(chain, forecasts[style], style).sorted_by(choice => -choice.profit)
  })

  var best: Money = 0
  explore(chain, demands, by_style, Choice { transfers: [], profit: 0 }, edit best)
  best
}

// Returns the most that a plan can earn within these limits, if every parcel has to pay.
pub fn best_profit(chain: Chain, limits: [Limits]) -> Money {
  search(chain, Demands { limits, must_each_pay: true })
}

// This is a higher bar, since it doesn't ask each parcel to pay for itself.
pub fn best_pooled_profit(chain: Chain) -> Money {
  search(chain, Demands { limits: [], must_each_pay: false })
}
