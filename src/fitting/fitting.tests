import ../chain { Lane, Money, Price }
import ../exhaustive
import ../helpers {
  LeastProfit, Load, chain_of, cramped_limits, deep_chain, is_allowed, month, random_chain,
  random_limits,
}
import ../model { Market }
import ../stocktake { expect_nothing_left, leftovers, lines_of, loads_of }
import ../search/proposal

fn fit(chain: Chain, limits: [Limits], max_parcels: Int? = none, min_profit: Price = 0) -> Plan {
  within_limits(
    chain,
    month,
    max_parcels,
    limits,
    proposal.propose(chain, month, max_parcels, min_profit),
  )
}

fn expect_rules_kept(fitted: Plan, limits: [Limits], max_parcels: Int?, min_profit: Price) {
  expect is_allowed(loads_of(lines_of(fitted)), limits)
  expect fitted.parcels.size <= (max_parcels else fitted.parcels.size)
  for parcel in fitted.parcels {
    expect parcel.profit() > 0 and parcel.profit() >= min_profit
    for line in parcel.lines {
      expect fitted.allocations[line.style].free_at(parcel.lane.from).sum() == 0
    }
  }
}

test "a plan keeps the limits, and a store that gives up a style sends all of it" (
  seed: Int,
  least: LeastProfit,
) {
  chain = random_chain(seed, max_styles: 8)
  limits = random_limits(seed, chain)
  (max_parcels, min_profit): (Int?, Price) = each((none, 0), (3, 0), (none, least))
  fitted = fit(chain, limits, max_parcels, min_profit)
  expect_rules_kept(fitted, limits, max_parcels, min_profit)
}

test "limits that the plan meets exactly don't change it" (seed: Int) {
  chain = random_chain(seed)
  unlimited = proposal.propose(chain, month).parcels
  exact = List.filled_by(chain.stores.size, store => {
    work = limits.workload_of(unlimited, store)
    Limits {
      max_parcels: work.parcels_out,
      max_garments: work.garments_out,
      room: max(work.change(), 0),
    }
  })

  expect fit(chain, exact).parcels == unlimited
}

test "a parcel carries two styles that fill its space, and not a denser one that wastes it" {
  lines: List<Str> = [
    "Leeds Tee 3,0,0 0,0,0",
    "York Tee 0,5,5 0,4,4",
    "Leeds Hat 2,0,0 0,0,0",
    "York Hat 0,3,2 0,3,2",
    "Leeds Cap 2,0,0 0,0,0",
    "York Cap 0,3,2 0,3,2",
  ]
  chain = chain_of(lines, "Leeds,York,5,0")
  limits: List<Limits> =
    each([Limits { max_garments: 4 }, Limits {}], [Limits {}, Limits { room: 4 }])
  [whole] = proposal.propose(chain, month).parcels else panic("there's one lane")
  expect whole.lines[0].gain * 2 > whole.lines[1].gain * 3
  expect fit(chain, limits).parcels.map(parcel => parcel.lines) == [whole.lines[1..]]
}

fn expect_nothing_fits(seed: Int, max_parcels: Int?, min_profit: Price) {
  chain = random_chain(seed, max_styles: 6)
  limits = random_limits(seed, chain)
  fitted = fit(chain, limits, max_parcels, min_profit)
  expect_nothing_left(Market(chain, month), fitted, max_parcels, min_profit, limits)
}

test "no styles that a plan leaves alone would both fit and pay" (seed: Int, least: LeastProfit) {
  limit: Int? = each(none, 3)
  expect_nothing_fits(seed, limit, each(0, least))
}

test "nor would they in these chains, since a miss is too rare to leave to chance" {
  for seed in 0..200 {
    expect_nothing_fits(seed, none, Money(max(seed % 40 - 20, 0)))
  }
}

// Returns whether two stores that send nothing yet could swap one whole run each.
fn could_swap(market: Market, empty: Plan, limits: [Limits]) -> Bool {
  market.chain.rates.any((lane, _) => {
    back = Lane { from: lane.to, to: lane.from }
    [there, home] = [lane, back].map(way => leftovers(market, [], way).filter(run => {
      profit = run.profit - market.chain.rates[way].per_parcel
      profit > 0 and profit >= empty.min_profit
    })) else panic("there are two ways")

    there.any(a => home.any(b => {
      loads = [Load { lane, garments: a.garments }, Load { lane: back, garments: b.garments }]
      a.style != b.style and is_allowed(loads, limits)
    }))
  })
}

test "a plan is never empty where two stores could swap one whole run each" {
  set_time_limit(120s)
  var empty_plans = 0, missed = List<Int>()
  for seed in 0..400 {
    chain = deep_chain(seed)
    limits = cramped_limits(seed, chain)
    unlimited = proposal.propose(chain, month, min_profit: Money(seed % 3 * 10))

    // The rule mustn't rest on the luck of annealing.
    fitted = within_limits(chain, month, none, limits, unlimited, walk_steps: 0)
    if not fitted.parcels.is_empty() { continue }
    empty_plans += 1
    if could_swap(Market(chain, month), fitted, limits) { missed.push(seed) }
  }

  expect empty_plans >= 50
  expect missed == []
}

// Returns the percentage of the profit without limits that's earned within these.
fn share_kept(chain: Chain, limits: Limits) -> Int {
  100 * fit(chain, chain.stores.map(_ => limits)).whole_profit().units
    / proposal.propose(chain, month).whole_profit().units
}

test "with many styles to exchange, stores that have no room lose little" {
  chain = random_chain(0, max_stores: 8, max_styles: 150)
  expect chain.stores.size >= 6 and chain.styles.size >= 100
  expect share_kept(chain, Limits { room: 0 }) >= 90
}

test "stores with no room keep the ring that balances, where dropping one pack would unravel it" {
  lines: List<Str> = [
    "Leeds Tee 2,0,0 0,0,0",
    "York Tee 0,4,4 0,3,3",
    "York Hat 2,0,0 0,0,0",
    "Hull Hat 0,4,4 0,3,3",
    "Hull Cap 2,0,0 0,0,0",
    "Leeds Cap 0,4,4 0,3,3",
    "Leeds Top 3,0,0 0,0,0",
    "York Top 0,4,4 0,3,3",
    "York Bag 3,0,0 0,0,0",
    "Hull Bag 0,4,4 0,3,3",
  ]
  chain = chain_of(lines, "Leeds,York,1,0\nYork,Hull,1,0\nHull,Leeds,1,0")
  expect fit(chain, List.filled(3, Limits { room: 0 })).parcels.map(parcel => parcel.garments())
    == [2, 2, 2]
}

// Only the chains whose limits change the plan count, and none counts for more than the exhaustive
// search earns, though a split may. So neither an easy chain nor a lucky one hides a miss.
test "over many small chains, a plan earns nearly what an exhaustive search does within the limits" {
  set_time_limit(120s)
  var found: Money = 0, possible: Money = 0, chains = 0
  for seed in 0..2400 {
    chain = random_chain(seed, max_stores: 4, max_styles: 5)
    limits = random_limits(seed, chain)
    if is_allowed(loads_of(lines_of(proposal.propose(chain, month))), limits) { continue }
    best = exhaustive.best_profit(chain, limits)
    found += min(fit(chain, limits).whole_profit(), best)
    possible += best
    chains += 1
  }

  expect chains >= 800 and possible > 1000
  expect found * 100 >= possible * 99
}

test "an annealed plan keeps the limits, and a store that gives up a style sends all of it" {
  set_time_limit(120s)
  var bettered = 0
  for seed in 0..24 {
    chain = deep_chain(seed)
    limits = cramped_limits(seed, chain)
    max_parcels: Int? = if seed % 3 == 1 { 5 } else { none }
    min_profit: Price = if seed % 3 == 2 { 20 } else { 0 }
    unlimited = proposal.propose(chain, month, max_parcels, min_profit)
    [plain, annealed] = [0, 35_000].map(
      steps => within_limits(chain, month, max_parcels, limits, unlimited, steps)
    ) else panic("there are two")

    expect_rules_kept(annealed, limits, max_parcels, min_profit)
    expect annealed.whole_profit() >= plain.whole_profit()
    if annealed.whole_profit() > plain.whole_profit() { bettered += 1 }
  }

  expect bettered >= 4
}
