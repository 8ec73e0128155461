import random
import ./chain { Money, Price }
import ./helpers { chain_of, month, random_chain }
import ./model { Market, has_core_sizes }

// Returns each parcel's number and styles, once these have been struck.
fn left_of(chain: Chain, numbers: [Int], min_profit: Price = 0) -> List<(Int, List<Int>)> {
  agreed = plan.propose(chain, month, min_profit: min_profit)
  left = strike(chain, month, agreed, Set.of(numbers))
  left.parcels.map(parcel => (left.number_of(parcel), parcel.lines.map(line => line.style)))
}

// Leeds's T-shirts need both parcels, and its hats need only York's.
const partners: List<Str> = [
  "Leeds Tee 3,0,0 3,0,0",
  "York Tee 0,2,0 0,0,0",
  "Hull Tee 0,0,3 0,0,0",
  "Leeds Hat 3,3,0 3,3,0",
  "York Hat 0,0,1 0,0,0",
]

test "a parcel goes without the style that needed a struck one" {
  chain = chain_of(partners, "*,Leeds,1,0")
  expect left_of(chain, []) == [(1, [0, 1]), (2, [0])]
  expect left_of(chain, [2]) == [(1, [1])]
  expect left_of(chain, [1]) == []
}

test "a parcel stays at home if what's left of it misses the least profit" {
  chain = chain_of(partners, "*,Leeds,1,0")
  profit = strike(chain, month, plan.propose(chain, month), Set.of([2])).profit()
  dearer = chain_of(partners, "York,Leeds,{profit - 9},0\nHull,Leeds,1,0")
  expect left_of(dearer, [], 11).size == 2
  york = plan.propose(dearer, month).numbers[Lane { from: 1, to: 0 }]
  expect left_of(dearer, [3 - york], 10) == [(york, [1])]
  expect left_of(dearer, [3 - york], Money(10.01)) == []
}

// A plan, the numbers that were struck from it, and what was left.
data Trial { market: Market, agreed: Plan, numbers: Set<Int>, left: Plan }

fn random_trial(seed: Int, min_profit: Price) -> Trial {
  chain = random_chain(seed, max_styles: 8)
  agreed = plan.propose(chain, month, min_profit: min_profit)
  var rng = random.stream(seed, 2)
  numbers =
    Set.of(List.filled_by(rng.between(1, 2), _ => 1 + rng.below(max(agreed.parcels.size, 1))))
  Trial {
    market: Market(chain, month),
    agreed,
    numbers,
    left: strike(chain, month, agreed, numbers),
  }
}

// The store's unreserved garments of the style, once these lines have gone.
fn run_after(chain: Chain, sent: [Line], style: Int, store: Int) -> List<Int> {
  var counts = chain.styles[style].items.map(
    item => Int(item.stock[store].on_hand - item.stock[store].reserved)
  )
  for line in sent.filter(line => line.style == style) {
    for size, count in line.pack.counts {
      if line.pack.lane.from == store { counts[size] -= count }
      if line.pack.lane.to == store { counts[size] += count }
    }
  }

  counts
}

fn chain_worth(market: Market, sent: [Line]) -> Money {
  var total: Money = 0
  for style in 0..market.chain.styles.size {
    for store in 0..market.chain.stores.size {
      total += market.worth(style, store, run_after(market.chain, sent, style, store))
    }
  }

  total
}

fn lines_of(made: Plan) -> List<Line> { made.parcels.flat_map(parcel => parcel.lines) }

type LeastProfit = Price where it <= 30

test "what's left is part of the agreed plan, under the same numbers" (
  seed: Int,
  least: LeastProfit,
) {
  Trial { agreed, numbers, left, .. } = random_trial(seed, each(0, least))
  expect left.parcels.map(parcel => left.number_of(parcel)).is_sorted()
  for parcel in left.parcels {
    expect not numbers.has(left.number_of(parcel))
    original = agreed.parcels[left.number_of(parcel) - 1]
    expect parcel.lane == original.lane
    for line in parcel.lines {
      expect original.lines.any(each => each.style == line.style and each.pack == line.pack)
    }
  }
}

test "what's left keeps the rules, and no gain is overstated" (seed: Int, least: LeastProfit) {
  min_profit: Price = each(0, least)
  Trial { market, left, .. } = random_trial(seed, min_profit)
  sent = lines_of(left)
  with_all = chain_worth(market, sent)
  expect left.gain == with_all - chain_worth(market, [])
  for parcel in left.parcels {
    expect parcel.profit() > 0 and parcel.profit() >= min_profit
    others = sent.filter(line => line.pack.lane != parcel.lane)
    expect parcel.gain() <= with_all - chain_worth(market, others)
    for line in parcel.lines {
      run = run_after(market.chain, sent, line.style, parcel.lane.to)
      expect has_core_sizes(market.chain.styles[line.style], run)
    }
  }
}

test "a store that no struck parcel was going to is sent just what was agreed" (seed: Int) {
  Trial { agreed, numbers, left, .. } = random_trial(seed, 0)
  struck = agreed.parcels.filter(parcel => numbers.has(agreed.number_of(parcel)))
  for parcel in agreed.parcels {
    expect left.parcels.has(parcel) or struck.any(each => each.lane.to == parcel.lane.to)
  }
}
