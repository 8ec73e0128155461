import random
import ../allocation { Allocation, Pack }
import ../chain { Count, Lane, Money }
import ../exhaustive
import ../gains { whole_gain }
import ../helpers { LeastProfit, chain_of, month, random_chain, scattered_chain }
import ../limits { Limits }
import ../model { Market, has_core_sizes }
import ../parcels { Line }
import ../stocktake { chain_worth, expect_nothing_left, lines_of, run_after, total_profit }

test "a parcel that would ride on its partner's gain isn't proposed" {
  // The run gains 13.95 in all, which would cover both parcels, but Hull's share is 6.98.
  lines: List<Str> = ["Leeds Tee 1,0,0 1,0,0", "York Tee 0,1,0 0,1,0", "Hull Tee 0,0,1 0,0,1"]
  expect propose(chain_of(lines, "York,Leeds,1,0\nHull,Leeds,6.98,0"), month).parcels == []
  expect propose(chain_of(lines, "York,Leeds,1,0\nHull,Leeds,6.97,0"), month).parcels.size == 2
}

test "an empty chain has an empty plan" { expect propose(chain_of([]), month).parcels == [] }

test "a new plan's parcels are numbered from 1" (seed: Int) {
  plan = propose(random_chain(seed), month)
  for at, parcel in plan.parcels { expect plan.number_of(parcel) == at + 1 }
}

test "the parcels keep the rules about stock" (seed: Int, least: LeastProfit) {
  chain = random_chain(seed)
  plan = propose(chain, month, min_profit: each(0, least))
  sent = lines_of(plan)
  expect plan.parcels.all(parcel => parcel.lines.all(line => line.pack.lane == parcel.lane))
  for at, style in chain.styles {
    carrying = plan.parcels.filter(parcel => parcel.lines.any(line => line.style == at))
    for store in 0..chain.stores.size {
      counts = run_after(chain, sent, at, store)
      sends = carrying.any(parcel => parcel.lane.from == store)
      receives = carrying.any(parcel => parcel.lane.to == store)
      expect not (sends and receives)
      expect counts.all(count => count >= 0)
      expect counts == plan.allocations[at].free_at(store)
      if sends { expect counts.sum() == 0 }
      if receives or has_core_sizes(style, run_after(chain, [], at, store)) {
        expect has_core_sizes(style, counts)
      }
    }
  }
}

test "each parcel pays its lane's cost, and no gain is overstated" (
  seed: Int,
  season: Season,
  least: LeastProfit,
) {
  chain = random_chain(seed)
  market = Market(chain, season)
  min_profit: Price = each(0, least)
  plan = propose(chain, season, min_profit: min_profit)
  (proposed, sent) = (plan.parcels, lines_of(plan))
  with_all = chain_worth(market, sent)
  expect proposed.sum(parcel => parcel.gain()) <= with_all - chain_worth(market, [])
  for parcel in proposed {
    rate = chain.rates.get(parcel.lane) else panic("a parcel went where none may go")
    garments = parcel.lines.sum(line => line.pack.counts.sum(count => Int(count)))
    expect parcel.gain() > rate.per_parcel + rate.per_garment * garments
    expect parcel.gain() >= rate.per_parcel + rate.per_garment * garments + min_profit
    expect parcel.lines.all(line => line.pack.garments() > 0)

    others = sent.filter(line => line.pack.lane != parcel.lane)
    expect parcel.gain() <= with_all - chain_worth(market, others)
  }
}

test "the whole plan's gain is what it adds to the chain's forecast" (
  seed: Int,
  season: Season,
  least: LeastProfit,
) {
  chain = random_chain(seed)
  market = Market(chain, season)
  plan = propose(chain, season, min_profit: each(0, least))
  expect plan.gain == chain_worth(market, lines_of(plan)) - chain_worth(market, [])
}

// Returns what the chain would lose if this parcel went without this style.
fn loss_without(market: Market, sent: [Line], lane: Lane, style: Int) -> Money {
  lighter = sent.filter(line => line.pack.lane != lane or line.style != style)
  chain_worth(market, sent) - chain_worth(market, lighter)
}

// Checks the gains of the lines that bring one style to one keeper.
fn expect_fair_shares(market: Market, sent: [Line], lines: [Line]) {
  (style, keeper) = (lines[0].style, lines[0].pack.lane.to)
  losses = lines.map(line => loss_without(market, sent, line.pack.lane, style))
  together = market.worth(style, keeper, run_after(market.chain, sent, style, keeper))
    - market.worth(style, keeper, run_after(market.chain, [], style, keeper))
    - lines.sum(line => market.worth(style, line.pack.lane.from, line.pack.counts.map(n => Int(n))))
  expect lines.sum(line => line.gain) == min(losses.sum(), together)

  // Each bears its part of any cut, to within a cent.
  cut = max(losses.sum() - together, 0).units
  weights = losses.map(loss => max(loss.units, 1))
  for at, line in lines {
    expect ((losses[at] - line.gain).units * weights.sum() - cut * weights[at]).abs()
      < weights.sum()
  }
}

test "a pack gains all that would be lost without it, less its part of what's counted twice" {
  var alone = 0, shared = 0
  for seed in 0..100 {
    chain = random_chain(seed)
    season = Season { sales_weeks: 4, weeks_left: 1 + seed % 9, broken_pace: 20 + seed % 7 * 10 }
    market = Market(chain, season)
    sent = lines_of(propose(chain, season))
    for _, rivals in sent.group_by(line => (line.style, line.pack.lane.to)) {
      expect_fair_shares(market, sent, rivals)
      if rivals.size == 1 { alone += 1 } else { shared += 1 }
    }
  }

  expect alone > 50 and shared > 20
}

test "when a lane is banned, the run is completed at another store" {
  // Leeds is the cheapest keeper, but Hull's parcel to it costs more than its share of the gain.
  lines: List<Str> = ["Leeds Tee 1,0,0 1,0,0", "York Tee 0,1,0 0,1,0", "Hull Tee 0,0,1 0,0,1"]
  plan = propose(chain_of(lines, "York,Leeds,1,0\nHull,Leeds,8,0\n*,York,5,0"), month)
  expect plan.parcels.map(parcel => parcel.lane.to) == [1, 1]
}

test "a parcel that pays by itself is proposed, even if it didn't as part of a split" {
  lines: List<Str> = ["Leeds Tee 0,6,0 0,0,0", "York Tee 2,4,0 1,0,1", "Hull Tee 6,0,2 0,1,0"]
  plan = propose(chain_of(lines, "*,*,15,0"), month)
  expect plan.parcels.map(parcel => (parcel.lane, parcel.profit()))
    == [(Lane { from: 2, to: 1 }, Money(0.91))]
}

fn expect_nothing_pays(chain: Chain, season: Season, max_parcels: Int?, min_profit: Price = 0) {
  proposed = propose(chain, season, max_parcels, min_profit)
  expect_nothing_left(Market(chain, season), proposed, max_parcels, min_profit)
}

test "what a plan leaves alone wouldn't pay to send" (seed: Int, season: Season) {
  limit: Int? = each(none, 3)
  expect_nothing_pays(random_chain(seed), season, limit)
}

test "nor would it in these chains, since a miss is too rare to leave to chance" {
  for seed in 0..300 { expect_nothing_pays(random_chain(seed), month, none) }
}

test "nor would it make the least profit" (seed: Int, season: Season, least: LeastProfit) {
  limit: Int? = each(none, 3)
  expect_nothing_pays(random_chain(seed), season, limit, least)
}

test "nor would it make the least profit in these chains" {
  for seed in 0..300 {
    expect_nothing_pays(random_chain(seed), month, none, Money(seed % 60))
  }
}

test "a style goes by a parcel that remains, when its own misses the least profit" {
  lines: List<Str> = [
    "York Tee 0,0,2 0,0,2",
    "Leeds Tee 1,1,0 1,1,0",
    "Hull Tee 2,2,0 2,2,0",
    "York Hat 0,0,6 0,0,0",
    "Leeds Hat 6,6,0 6,6,0",
  ]
  chain = chain_of(lines, "York,Leeds,5,0\nYork,Hull,5,0")
  expect propose(chain, month).parcels.map(parcel => parcel.lane.to) == [1, 2]

  [parcel] = propose(chain, month, min_profit: 50).parcels else panic("only Leeds makes 50")
  expect parcel.lines.map(line => line.pack.counts) == [[0, 0, 2], [0, 0, 6]]
}

test "over many small chains, a least profit that a plan already meets costs almost nothing" {
  var without: Money = 0, with_least: Money = 0
  for seed in 0..300 {
    chain = random_chain(seed)
    plan = propose(chain, month)
    worst = plan.parcels.last() else continue
    without += plan.whole_profit()
    with_least += propose(chain, month, min_profit: worst.profit()).whole_profit()
  }

  expect without > 1000
  expect with_least * 1000 >= without * 995
}

test "a limit on parcels keeps the best one" {
  lines: List<Str> = [
    "Leeds Tee 1,1,0 1,1,0",
    "York Tee 0,0,1 0,0,1",
    "Hull Hat 3,3,0 3,3,0",
    "Bath Hat 0,0,3 0,0,3",
  ]
  chain = chain_of(lines)
  unlimited = propose(chain, month).parcels
  expect unlimited.map(parcel => parcel.lines[0].style) == [1, 0]
  expect propose(chain, month, max_parcels: 1).parcels == unlimited[..1]
}

test "a limit on parcels is never passed" (seed: Int, least: LeastProfit) {
  limit = each(1..4)
  expect propose(random_chain(seed), month, limit, each(0, least)).parcels.size <= limit
}

// The exhaustive search can't split a style as this one can, but nor does each parcel have to pay.
test "over many small chains, the search earns nearly what an exhaustive one does" {
  chains = List.filled_by(300, seed => random_chain(seed, max_stores: 4, max_styles: 3))
  found = chains.sum(chain => total_profit(propose(chain, month)))
  possible = chains.sum(chain => exhaustive.best_pooled_profit(chain))
  expect possible > 1000
  expect found * 100 >= possible * 98
}

// A total would let a few rich chains hide the poor ones, so this counts chains.
test "where stock is scattered, nine chains in ten earn 90% of what's possible" {
  set_time_limit(120s)
  var possible = 0, poor = 0
  for seed in 0..300 {
    chain = scattered_chain(seed)
    best = exhaustive.best_profit(chain, chain.stores.map(_ => Limits {}))
    if best == 0 { continue }
    possible += 1
    if propose(chain, month).whole_profit() * 10 < best * 9 { poor += 1 }
  }

  expect possible >= 100
  expect poor * 10 <= possible
}

// One or two depots have a pile of the sizes that every shop has sold out of. The depots come
// first, and each pile divides evenly among the shops.
fn depot_chain(seed: Int) -> (Chain, Int) {
  var rng = random.new(seed), lines = List<Text>()
  (depots, shops) = (rng.between(1, 2), rng.between(3, 12))
  for style in 0..rng.between(1, 3) {
    pile = shops * rng.between(2, 20)
    lines.push("depot0 style{style} {pile},0,0 0,0,0")
    if depots == 2 { lines.push("depot1 style{style} 0,{pile},0 0,0,0") }
    for shop in 0..shops {
      (held, sold) = (rng.between(2, 5), rng.between(3, 6))
      lines.push("shop{shop} style{style} 0,{held * (2 - depots)},{held} {sold},{sold},{sold}")
    }
  }

  rate = "{rng.between(0, 12)},{Money.units(rng.between(50, 400))}"
  costs = if rng.chance(0.5) { "*,*,{rate}" } else { "*,*,{rate}\nshop0,*,,\ndepot0,shop0,5,0.40" }
  (chain_of(lines.map(line => line[..]), costs), depots)
}

// Returns the whole profit of sending each shop an equal part of each pile, if every parcel pays.
fn profit_of_equal_parts(chain: Chain, depots: Int) -> Money? {
  shops = List.filled_by(chain.stores.size - depots, at => depots + at)
  allocations = chain.styles.map(style => {
    packs = shops.flat_map(to => List.filled_by(depots, from => Pack {
      lane: Lane { from, to },
      counts: style.free_at(from).map(count => Count(count / shops.size)),
    }))

    Allocation(style, chain.stores.size, packs)
  })

  forecasts = forecast.for_chain(chain, month)
  sent = parcels.assemble(chain, forecasts, allocations)
  if sent.any(parcel => parcel.profit() <= 0) { return none }
  whole_gain(forecasts, allocations) - sent.sum(parcel => parcel.cost())
}

test "depots' piles earn at least 90% of what equal parts would" {
  set_time_limit(120s)
  var possible = 0, poor = List<Int>()
  for seed in 0..200 {
    (chain, depots) = depot_chain(seed)
    equal = profit_of_equal_parts(chain, depots) else continue
    possible += 1
    if propose(chain, month).whole_profit() * 10 < equal * 9 { poor.push(seed) }
  }

  expect possible >= 80
  expect poor == []
}
