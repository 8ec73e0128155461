import random
import ../allocation { Allocation, Pack }
import ../chain { Count, Lane, Money, Style }
import ../exhaustive
import ../gains { whole_gain }
import ../helpers { chain_of, month, random_chain, scattered_chain }
import ../limits { Limits }
import ../model { Market, has_core_sizes }
import ../parcels { Line, Parcel }

test "a parcel that would ride on its partner's gain isn't proposed" {
  // The run gains 13.95 in all, which would cover both parcels, but Hull's share is 6.98.
  lines: List<Str> = ["Leeds Tee 1,0,0 1,0,0", "York Tee 0,1,0 0,1,0", "Hull Tee 0,0,1 0,0,1"]
  expect propose(chain_of(lines, "York,Leeds,1,0\nHull,Leeds,6.98,0"), month).parcels == []
  expect propose(chain_of(lines, "York,Leeds,1,0\nHull,Leeds,6.97,0"), month).parcels.size == 2
}

test "an empty chain has an empty plan" { expect propose(chain_of([]), month).parcels == [] }

test "a new plan's parcels are numbered from 1" (seed: Int) {
  plan = propose(random_chain(seed), month)
  for at, parcel in plan.parcels { expect plan.number_of(parcel) == at + 1 }
}

// The unreserved garments, by style, store and size, once the pickers have sent these parcels.
fn free_after(chain: Chain, sent: [Parcel]) -> List<List<List<Int>>> {
  var free = chain.styles.map(style => List.filled_by(chain.stores.size, store => {
    style.items.map(item => Int(item.stock[store].on_hand - item.stock[store].reserved))
  }))

  for parcel in sent {
    for line in parcel.lines {
      for size, count in line.pack.counts {
        free[line.style][parcel.lane.from][size] -= count
        free[line.style][parcel.lane.to][size] += count
      }
    }
  }

  free
}

// This is small enough that a random chain's plan usually keeps some of its parcels.
type LeastProfit = Price where it <= 60

test "the parcels keep the rules about stock" (seed: Int, least: LeastProfit) {
  chain = random_chain(seed)
  plan = propose(chain, month, min_profit: each(0, least))
  before = free_after(chain, [])
  after = free_after(chain, plan.parcels)
  for at, style in chain.styles {
    carrying = plan.parcels.filter(parcel => parcel.lines.any(line => line.style == at))
    for store, counts in after[at] {
      sends = carrying.any(parcel => parcel.lane.from == store)
      receives = carrying.any(parcel => parcel.lane.to == store)
      expect not (sends and receives)
      expect counts.all(count => count >= 0)
      expect counts == plan.allocations[at].free_at(store)
      if sends { expect counts.sum() == 0 }
      if receives or has_core_sizes(style, before[at][store]) {
        expect has_core_sizes(style, counts)
      }
    }
  }
}

fn chain_worth(market: Market, sent: [Parcel]) -> Money {
  var total: Money = 0
  for style, by_store in free_after(market.chain, sent) {
    for store, counts in by_store { total += market.worth(style, store, counts) }
  }

  total
}

test "each parcel pays its lane's cost, and no gain is overstated" (
  seed: Int,
  season: Season,
  least: LeastProfit,
) {
  chain = random_chain(seed)
  market = Market(chain, season)
  min_profit: Price = each(0, least)
  proposed = propose(chain, season, min_profit: min_profit).parcels
  with_all = chain_worth(market, proposed)
  expect proposed.sum(parcel => parcel.gain()) <= with_all - chain_worth(market, [])
  for parcel in proposed {
    rate = chain.rates.get(parcel.lane) else panic("a parcel went where none may go")
    garments = parcel.lines.sum(line => line.pack.counts.sum(count => Int(count)))
    expect parcel.gain() > rate.per_parcel + rate.per_garment * garments
    expect parcel.gain() >= rate.per_parcel + rate.per_garment * garments + min_profit
    expect parcel.lines.all(line => line.pack.garments() > 0)

    others = proposed.filter(other => other.lane != parcel.lane)
    expect parcel.gain() <= with_all - chain_worth(market, others)
  }
}

test "the whole plan's gain is what it adds to the chain's forecast" (
  seed: Int,
  season: Season,
  least: LeastProfit,
) {
  chain = random_chain(seed)
  market = Market(chain, season)
  plan = propose(chain, season, min_profit: each(0, least))
  expect plan.gain == chain_worth(market, plan.parcels) - chain_worth(market, [])
}

// Returns what the chain would lose if this parcel went without this style.
fn loss_without(market: Market, sent: [Parcel], lane: Lane, style: Int) -> Money {
  lighter = sent.map(parcel => Parcel {
    ..parcel,
    lines: parcel.lines.filter(line => parcel.lane != lane or line.style != style),
  })

  chain_worth(market, sent) - chain_worth(market, lighter)
}

// Checks the gains of the lines that bring one style to one keeper.
fn expect_fair_shares(market: Market, sent: [Parcel], lines: [Line]) {
  (style, keeper) = (lines[0].style, lines[0].pack.lane.to)
  losses = lines.map(line => loss_without(market, sent, line.pack.lane, style))
  together = market.worth(style, keeper, free_after(market.chain, sent)[style][keeper])
    - market.worth(style, keeper, free_after(market.chain, [])[style][keeper])
    - lines.sum(line => market.worth(style, line.pack.lane.from, line.pack.counts.map(n => Int(n))))
  expect lines.sum(line => line.gain) == min(losses.sum(), together)

  // Each bears its part of any cut, to within a cent.
  cut = max(losses.sum() - together, 0).units
  weights = losses.map(loss => max(loss.units, 1))
  for at, line in lines {
    expect ((losses[at] - line.gain).units * weights.sum() - cut * weights[at]).abs()
      < weights.sum()
  }
}

test "a pack gains all that would be lost without it, less its part of what's counted twice" {
  var alone = 0, shared = 0
  for seed in 0..100 {
    chain = random_chain(seed)
    season = Season { sales_weeks: 4, weeks_left: 1 + seed % 9, broken_pace: 20 + seed % 7 * 10 }
    market = Market(chain, season)
    sent = propose(chain, season).parcels
    lines = sent.flat_map(parcel => parcel.lines)
    for _, rivals in lines.group_by(line => (line.style, line.pack.lane.to)) {
      expect_fair_shares(market, sent, rivals)
      if rivals.size == 1 { alone += 1 } else { shared += 1 }
    }
  }

  expect alone > 50 and shared > 20
}

test "when a lane is banned, the run is completed at another store" {
  // Leeds is the cheapest keeper, but Hull's parcel to it costs more than its share of the gain.
  lines: List<Str> = ["Leeds Tee 1,0,0 1,0,0", "York Tee 0,1,0 0,1,0", "Hull Tee 0,0,1 0,0,1"]
  plan = propose(chain_of(lines, "York,Leeds,1,0\nHull,Leeds,8,0\n*,York,5,0"), month)
  expect plan.parcels.map(parcel => parcel.lane.to) == [1, 1]
}

test "a parcel that pays by itself is proposed, even if it didn't as part of a split" {
  lines: List<Str> = ["Leeds Tee 0,6,0 0,0,0", "York Tee 2,4,0 1,0,1", "Hull Tee 6,0,2 0,1,0"]
  plan = propose(chain_of(lines, "*,*,15,0"), month)
  expect plan.parcels.map(parcel => (parcel.lane, parcel.profit()))
    == [(Lane { from: 2, to: 1 }, Money(0.91))]
}

// Returns what a store's broken runs would earn in another's ranges, less handling. It counts only
// the styles that the plan leaves alone at both stores, so no other parcel's gain would change.
fn left_to_earn(market: Market, sent: [Parcel], lane: Lane) -> Money {
  (before, after) = (free_after(market.chain, []), free_after(market.chain, sent))
  var total: Money = 0
  for at, style in market.chain.styles {
    (given, held) = (before[at][lane.from], before[at][lane.to])
    if given != after[at][lane.from] or held != after[at][lane.to] { continue }
    if held.sum() == 0 and style.items.all(item => item.sold[lane.to] == 0) { continue }
    joined = List.filled_by(held.size, size => held[size] + given[size])
    if has_core_sizes(style, given) or not has_core_sizes(style, joined) { continue }
    gain = market.worth(at, lane.to, joined)
      - market.worth(at, lane.to, held)
      - market.worth(at, lane.from, given)
    total += max(gain - market.chain.rates[lane].per_garment * given.sum(), 0)
  }

  total
}

fn expect_nothing_left(chain: Chain, season: Season, max_parcels: Int?, min_profit: Price = 0) {
  market = Market(chain, season)
  sent = propose(chain, season, max_parcels, min_profit).parcels
  for lane, rate in chain.rates {
    if sent.any(parcel => parcel.lane == lane) {
      expect left_to_earn(market, sent, lane) == 0
    } else if sent.size != max_parcels {
      profit = left_to_earn(market, sent, lane) - rate.per_parcel
      expect profit <= 0 or profit < min_profit
    }
  }
}

test "what a plan leaves alone wouldn't pay to send" (seed: Int, season: Season) {
  limit: Int? = each(none, 3)
  expect_nothing_left(random_chain(seed), season, limit)
}

test "nor would it in these chains, since a miss is too rare to leave to chance" {
  for seed in 0..300 { expect_nothing_left(random_chain(seed), month, none) }
}

test "nor would it make the least profit" (seed: Int, season: Season, least: LeastProfit) {
  limit: Int? = each(none, 3)
  expect_nothing_left(random_chain(seed), season, limit, least)
}

test "nor would it make the least profit in these chains" {
  for seed in 0..300 {
    expect_nothing_left(random_chain(seed), month, none, Money(seed % 60))
  }
}

test "a style goes by a parcel that remains, when its own misses the least profit" {
  lines: List<Str> = [
    "York Tee 0,0,2 0,0,2",
    "Leeds Tee 1,1,0 1,1,0",
    "Hull Tee 2,2,0 2,2,0",
    "York Hat 0,0,6 0,0,0",
    "Leeds Hat 6,6,0 6,6,0",
  ]
  chain = chain_of(lines, "York,Leeds,5,0\nYork,Hull,5,0")
  expect propose(chain, month).parcels.map(parcel => parcel.lane.to) == [1, 2]

  [parcel] = propose(chain, month, min_profit: 50).parcels else panic("only Leeds makes 50")
  expect parcel.lines.map(line => line.pack.counts) == [[0, 0, 2], [0, 0, 6]]
}

fn whole_profit(plan: Plan) -> Money { plan.gain - plan.parcels.sum(parcel => parcel.cost()) }

test "over many small chains, a least profit that a plan already meets costs almost nothing" {
  var without: Money = 0, with_least: Money = 0
  for seed in 0..300 {
    chain = random_chain(seed)
    plan = propose(chain, month)
    worst = plan.parcels.last() else continue
    without += whole_profit(plan)
    with_least += whole_profit(propose(chain, month, min_profit: worst.profit()))
  }

  expect without > 1000
  expect with_least * 1000 >= without * 995
}

test "a limit on parcels keeps the best one" {
  lines: List<Str> = [
    "Leeds Tee 1,1,0 1,1,0",
    "York Tee 0,0,1 0,0,1",
    "Hull Hat 3,3,0 3,3,0",
    "Bath Hat 0,0,3 0,0,3",
  ]
  chain = chain_of(lines)
  unlimited = propose(chain, month).parcels
  expect unlimited.map(parcel => parcel.lines[0].style) == [1, 0]
  expect propose(chain, month, max_parcels: 1).parcels == unlimited[..1]
}

test "a limit on parcels is never passed" (seed: Int, least: LeastProfit) {
  limit = each(1..4)
  expect propose(random_chain(seed), month, limit, each(0, least)).parcels.size <= limit
}

// One way to plan a style: the lanes that it uses, and its gain less handling.
data Choice { lanes: List<Lane>, profit: Money }

// Tries every way for each store to keep the style or to send all of it to one other store.
fn every_choice(chain: Chain, forecast: Forecast, opening: [List<Int>]) -> List<Choice> {
  style = forecast.style
  stores = chain.stores.size
  var choices = List<Choice>()
  for code in 0..stores.pow(stores) {
    targets = List.filled_by(stores, store => code / stores.pow(store) % stores)
    lanes = List
      .filled_by(stores, from => Lane { from, to: targets[from] })
      .filter(lane => lane.from != lane.to)
    if not lanes.all(lane => chain.rates.has(lane)) { continue }

    var closing = copy opening, profit: Money = 0
    for lane in lanes {
      for size, count in opening[lane.from] {
        closing[lane.from][size] -= count
        closing[lane.to][size] += count
        profit -= chain.rates[lane].per_garment * count
      }
    }

    is_allowed = lanes.all(
      lane => targets[lane.to] == lane.to
        and not has_core_sizes(style, opening[lane.from])
        and has_core_sizes(style, closing[lane.to])
        and opening[lane.to].sum() + style.items.sum(item => Int(item.sold[lane.to])) > 0
    )
    if not is_allowed { continue }
    for store in 0..stores {
      profit += forecast.worth(store, closing[store]) - forecast.worth(store, opening[store])
    }

    choices.push(Choice { lanes, profit })
  }

  choices
}

// This can't split a style as the search can, but nor does it ask each parcel to pay for itself.
fn exhaustive_profit(chain: Chain) -> Money {
  opening = free_after(chain, [])
  var plans: List<Choice> = [Choice { lanes: [], profit: 0 }]
  for style, each_forecast in forecast.for_chain(chain, month) {
    choices = every_choice(chain, each_forecast, opening[style])
    plans = plans.flat_map(so_far => choices.map(choice => {
      Choice { lanes: so_far.lanes + choice.lanes, profit: so_far.profit + choice.profit }
    }))
  }

  profits = plans.map(
    plan => plan.profit - Set.of(plan.lanes).keys().sum(lane => chain.rates[lane].per_parcel)
  )
  profits.max() else panic("moving nothing is always allowed")
}

test "over many small chains, the search earns nearly what an exhaustive one does" {
  chains = List.filled_by(300, seed => random_chain(seed, max_stores: 4, max_styles: 3))
  found = chains.sum(chain => propose(chain, month).profit())
  possible = chains.sum(chain => exhaustive_profit(chain))
  expect possible > 1000
  expect found * 100 >= possible * 98
}

// A total would let a few rich chains hide the poor ones, so this counts chains.
test "where stock is scattered, nine chains in ten earn 90% of what's possible" {
  set_time_limit(120s)
  var possible = 0, poor = 0
  for seed in 0..300 {
    chain = scattered_chain(seed)
    best = exhaustive.best_profit(chain, chain.stores.map(_ => Limits {}))
    if best == 0 { continue }
    possible += 1
    if propose(chain, month).whole_profit() * 10 < best * 9 { poor += 1 }
  }

  expect possible >= 100
  expect poor * 10 <= possible
}

// One or two depots have a pile of the sizes that every shop has sold out of. The depots come
// first, and each pile divides evenly among the shops.
fn depot_chain(seed: Int) -> (Chain, Int) {
  var rng = random.new(seed), lines = List<Text>()
  (depots, shops) = (rng.between(1, 2), rng.between(3, 12))
  for style in 0..rng.between(1, 3) {
    pile = shops * rng.between(2, 20)
    lines.push("depot0 style{style} {pile},0,0 0,0,0")
    if depots == 2 { lines.push("depot1 style{style} 0,{pile},0 0,0,0") }
    for shop in 0..shops {
      (held, sold) = (rng.between(2, 5), rng.between(3, 6))
      lines.push("shop{shop} style{style} 0,{held * (2 - depots)},{held} {sold},{sold},{sold}")
    }
  }

  rate = "{rng.between(0, 12)},{Money.units(rng.between(50, 400))}"
  costs = if rng.chance(0.5) { "*,*,{rate}" } else { "*,*,{rate}\nshop0,*,,\ndepot0,shop0,5,0.40" }
  (chain_of(lines.map(line => line[..]), costs), depots)
}

// Returns the whole profit of sending each shop an equal part of each pile, if every parcel pays.
fn profit_of_equal_parts(chain: Chain, depots: Int) -> Money? {
  shops = List.filled_by(chain.stores.size - depots, at => depots + at)
  allocations = chain.styles.map(style => {
    packs = shops.flat_map(to => List.filled_by(depots, from => Pack {
      lane: Lane { from, to },
      counts: style.free_at(from).map(count => Count(count / shops.size)),
    }))

    Allocation(style, chain.stores.size, packs)
  })

  forecasts = forecast.for_chain(chain, month)
  sent = parcels.assemble(chain, forecasts, allocations)
  if sent.any(parcel => parcel.profit() <= 0) { return none }
  whole_gain(forecasts, allocations) - sent.sum(parcel => parcel.cost())
}

test "depots' piles earn at least 90% of what equal parts would" {
  set_time_limit(120s)
  var possible = 0, poor = List<Int>()
  for seed in 0..200 {
    (chain, depots) = depot_chain(seed)
    equal = profit_of_equal_parts(chain, depots) else continue
    possible += 1
    if propose(chain, month).whole_profit() * 10 < equal * 9 { poor.push(seed) }
  }

  expect possible >= 80
  expect poor == []
}
