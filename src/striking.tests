import random
import ./chain { Money, Price }
import ./chain { Lane }
import ./fitting
import ./helpers { Load, chain_of, is_allowed, month, random_chain, random_limits }
import ./parcels { Line }
import ./limits { Limit }
import ./model { Market, has_core_sizes }

fn no_limits(chain: Chain) -> List<Limits> { chain.stores.map(_ => Limits {}) }

// Returns each parcel's number and styles, once these have been struck.
fn left_of(chain: Chain, numbers: [Int], min_profit: Price = 0) -> List<(Int, List<Int>)> {
  agreed = plan.propose(chain, month, min_profit: min_profit)
  left = strike(chain, month, no_limits(chain), agreed, Set.of(numbers))
  left.parcels.map(parcel => (left.number_of(parcel), parcel.lines.map(line => line.style)))
}

// Leeds's T-shirts need both parcels, and its hats need only York's.
const partners: List<Str> = [
  "Leeds Tee 3,0,0 3,0,0",
  "York Tee 0,2,0 0,0,0",
  "Hull Tee 0,0,3 0,0,0",
  "Leeds Hat 3,3,0 3,3,0",
  "York Hat 0,0,1 0,0,0",
]

test "a parcel goes without the style that needed a struck one" {
  chain = chain_of(partners, "*,Leeds,1,0")
  expect left_of(chain, []) == [(1, [0, 1]), (2, [0])]
  expect left_of(chain, [2]) == [(1, [1])]
  expect left_of(chain, [1]) == []
}

test "a parcel stays at home if what's left of it misses the least profit" {
  chain = chain_of(partners, "*,Leeds,1,0")
  profit = strike(chain, month, no_limits(chain), plan.propose(chain, month), Set.of([2])).profit()
  dearer = chain_of(partners, "York,Leeds,{profit - 9},0\nHull,Leeds,1,0")
  expect left_of(dearer, [], 11).size == 2
  york = plan.propose(dearer, month).numbers[Lane { from: 1, to: 0 }]
  expect left_of(dearer, [3 - york], 10) == [(york, [1])]
  expect left_of(dearer, [3 - york], Money(10.01)) == []
}

// Returns each parcel's lane and garments once York's parcel has been struck. York has this room.
fn left_with_room(lines: [Str], costs: Str, room: Limit) -> List<(Int, Int, Int)> {
  chain = chain_of(lines, costs)
  limits = chain.stores.map(name => Limits { room: if name == "York" { room } else { none } })
  agreed = plan.propose(chain, month)
  expect are_kept(limits, agreed.parcels)
  from_york = agreed.parcels.filter(parcel => chain.stores[parcel.lane.from] == "York")
  left =
    strike(chain, month, limits, agreed, Set.of(from_york.map(parcel => agreed.number_of(parcel))))
  left.parcels.map(parcel => (parcel.lane.from, parcel.lane.to, parcel.garments()))
}

test "a store that was making room by a struck parcel is sent as much as still fits" {
  lines: List<Str> = [
    "Leeds Tee 2,0,0 0,0,0",
    "York Tee 0,4,4 0,3,3",
    "Leeds Hat 3,0,0 0,0,0",
    "York Hat 0,4,4 0,3,3",
    "York Cap 5,0,0 0,0,0",
    "Hull Cap 0,4,4 0,3,3",
  ]
  (room, garments): (Limit, List<Int>) = each((5, [5]), (4, [3]), (3, [3]), (2, [2]), (1, []))
  expect left_with_room(lines, "Leeds,York,1,0\nYork,Hull,1,0", room)
    == garments.map(count => (0, 1, count))
}

test "where no store has room, a ring of parcels goes whole or not at all" {
  lines: List<Str> = [
    "Leeds Tee 2,0,0 0,0,0",
    "York Tee 0,4,4 0,3,3",
    "York Hat 2,0,0 0,0,0",
    "Hull Hat 0,4,4 0,3,3",
    "Hull Cap 2,0,0 0,0,0",
    "Leeds Cap 0,4,4 0,3,3",
  ]
  chain = chain_of(lines, "Leeds,York,1,0\nYork,Hull,1,0\nHull,Leeds,1,0")
  agreed = plan.propose(chain, month)
  expect agreed.parcels.size == 3
  expect strike(chain, month, List.filled(3, Limits { room: 0 }), agreed, Set.of([
    each(1..=3),
  ])).parcels == []
}

// A plan, the numbers that were struck from it, and what was left.
data Trial { market: Market, limits: List<Limits>, agreed: Plan, numbers: Set<Int>, left: Plan }

fn random_trial(seed: Int, min_profit: Price, has_limits: Bool) -> Trial {
  chain = random_chain(seed, max_styles: 8)
  limits = if has_limits { random_limits(seed, chain) } else { no_limits(chain) }
  unlimited = plan.propose(chain, month, min_profit: min_profit)
  agreed = fitting.within_limits(chain, month, none, limits, unlimited)
  var rng = random.stream(seed, 2)
  numbers =
    Set.of(List.filled_by(rng.between(1, 2), _ => 1 + rng.below(max(agreed.parcels.size, 1))))
  Trial {
    market: Market(chain, month),
    limits,
    agreed,
    numbers,
    left: strike(chain, month, limits, agreed, numbers),
  }
}

// The store's unreserved garments of the style, once these lines have gone.
fn run_after(chain: Chain, sent: [Line], style: Int, store: Int) -> List<Int> {
  var counts = chain.styles[style].items.map(
    item => Int(item.stock[store].on_hand - item.stock[store].reserved)
  )
  for line in sent.filter(line => line.style == style) {
    for size, count in line.pack.counts {
      if line.pack.lane.from == store { counts[size] -= count }
      if line.pack.lane.to == store { counts[size] += count }
    }
  }

  counts
}

fn chain_worth(market: Market, sent: [Line]) -> Money {
  var total: Money = 0
  for style in 0..market.chain.styles.size {
    for store in 0..market.chain.stores.size {
      total += market.worth(style, store, run_after(market.chain, sent, style, store))
    }
  }

  total
}

fn lines_of(made: Plan) -> List<Line> { made.parcels.flat_map(parcel => parcel.lines) }

type LeastProfit = Price where it <= 30

test "what's left is part of the agreed plan, under the same numbers" (
  seed: Int,
  least: LeastProfit,
) {
  Trial { agreed, numbers, left, .. } = random_trial(seed, each(0, least), each(false, true))
  expect left.parcels.map(parcel => left.number_of(parcel)).is_sorted()
  for parcel in left.parcels {
    expect not numbers.has(left.number_of(parcel))
    original = agreed.parcels[left.number_of(parcel) - 1]
    expect parcel.lane == original.lane
    for line in parcel.lines {
      expect original.lines.any(each => each.style == line.style and each.pack == line.pack)
    }
  }
}

test "what's left keeps the rules, and no gain is overstated" (seed: Int, least: LeastProfit) {
  min_profit: Price = each(0, least)
  Trial { market, limits, left, .. } = random_trial(seed, min_profit, each(false, true))
  sent = lines_of(left)
  expect is_allowed(
    sent.map(line => Load { lane: line.pack.lane, garments: line.pack.garments() }),
    limits,
  )
  with_all = chain_worth(market, sent)
  expect left.gain == with_all - chain_worth(market, [])
  for parcel in left.parcels {
    expect parcel.profit() > 0 and parcel.profit() >= min_profit
    others = sent.filter(line => line.pack.lane != parcel.lane)
    expect parcel.gain() <= with_all - chain_worth(market, others)
    for line in parcel.lines {
      run = run_after(market.chain, sent, line.style, parcel.lane.to)
      expect has_core_sizes(market.chain.styles[line.style], run)
    }
  }
}

test "without limits, a store that no struck parcel was going to is sent just what was agreed" (
  seed: Int,
) {
  Trial { agreed, numbers, left, .. } = random_trial(seed, 0, false)
  struck = agreed.parcels.filter(parcel => numbers.has(agreed.number_of(parcel)))
  for parcel in agreed.parcels {
    expect left.parcels.has(parcel) or struck.any(each => each.lane.to == parcel.lane.to)
  }
}

test "where no store has room and few parcels go, a strike doesn't unravel the plan" {
  set_time_limit(120s)
  chain = random_chain(1, max_stores: 30, max_styles: 150)
  limits = chain.stores.map(_ => Limits { max_parcels: 3, room: 0 })
  agreed = fitting.within_limits(chain, month, none, limits, plan.propose(chain, month))
  expect agreed.parcels.size >= 50
  var trials = 0, untouched = 0
  for number in 1..=agreed.parcels.size by 5 {
    left = strike(chain, month, limits, agreed, Set.of([number]))
    expect left.parcels.size * 10 >= agreed.parcels.size * 9
    trials += 1
    untouched += left.parcels.count(parcel => agreed.parcels.has(parcel))
  }

  expect untouched * 10 >= trials * agreed.parcels.size * 6
}
