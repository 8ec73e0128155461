import random
import ../allocation { Allocation }
import ../chain { Lane, Money, Price }
import ../helpers {
  chain_of, cramped_limits, deep_chain, is_allowed, month, partners, random_chain, random_limits,
  subsets,
}
import ../limits { Limit }
import ../model { Market, has_core_sizes }
import ../parcels { Line, Parcel }
import ../stocktake { chain_worth, lines_of, loads_of, run_after, total_profit }
import ../fitting/fitting
import ../search/draft { Draft, Source }
import ../search/proposal { propose }

fn no_limits(chain: Chain) -> List<Limits> { chain.stores.map(_ => Limits {}) }

// Returns each parcel's number and styles, once these have been struck.
fn left_of(chain: Chain, numbers: [Int], min_profit: Price = 0) -> List<(Int, List<Int>)> {
  agreed = propose(chain, month, min_profit: min_profit)
  left = strike(chain, month, no_limits(chain), agreed, Set.of(numbers))
  left.parcels.map(parcel => (left.number_of(parcel), parcel.lines.map(line => line.style)))
}

test "a parcel goes without the style that needed a struck one" {
  chain = chain_of(partners, "*,Leeds,1,0")
  expect left_of(chain, []) == [(1, [0, 1]), (2, [0])]
  expect left_of(chain, [2]) == [(1, [1])]
  expect left_of(chain, [1]) == []
}

test "a parcel stays at home if what's left of it misses the least profit" {
  chain = chain_of(partners, "*,Leeds,1,0")
  profit = total_profit(strike(chain, month, no_limits(chain), propose(chain, month), Set.of([2])))
  dearer = chain_of(partners, "York,Leeds,{profit - 9},0\nHull,Leeds,1,0")
  expect left_of(dearer, [], 11).size == 2
  york = propose(dearer, month).numbers[Lane { from: 1, to: 0 }]
  expect left_of(dearer, [3 - york], 10) == [(york, [1])]
  expect left_of(dearer, [3 - york], Money(10.01)) == []
}

test "a parcel that no longer pays goes without the style that loses, if that saves it" {
  // York's T-shirts are worth their carriage only because they let Hull's sell.
  lines: List<Str> = [
    "Leeds Tee 0,1,1 0,9,0",
    "York Tee 20,0,0 0,0,0",
    "Hull Tee 0,12,0 0,0,0",
    "Leeds Hat 1,1,0 1,1,0",
    "York Hat 0,0,1 0,0,0",
    "Leeds Cap 1,1,0 1,1,0",
    "York Cap 0,0,1 0,0,0",
  ]
  chain = chain_of(lines, "York,Leeds,20,5\nHull,Leeds,1,0")
  forecasts = forecast.for_chain(chain, month)
  var drafts = forecasts.map(each => Draft(each, 3))
  givers: List<Source> = [Source { store: 1, handling: 5 }, Source { store: 2, handling: 0 }]
  drafts[0].apply(forecasts[0], drafts[0].trial(forecasts[0], 0, givers))
  for style in 1..=2 {
    drafts[style].apply(forecasts[style], drafts[style].trial(forecasts[style], 0, givers[..1]))
  }

  :paying(agreed) =
    plan.book(chain, forecasts, 0, drafts.map(draft => draft.packs())) else panic("both pay")
  expect agreed.parcels.map(parcel => parcel.lines.size) == [1, 3]

  left = strike(chain, month, no_limits(chain), agreed, Set.of([1]))
  expect lines_of(left).map(line => line.style) == [1, 2]
}

// Returns each parcel's lane and garments once York's parcel has been struck. York has this room.
fn left_with_room(lines: [Str], costs: Str, room: Limit) -> List<(Int, Int, Int)> {
  chain = chain_of(lines, costs)
  limits = chain.stores.map(name => Limits { room: if name == "York" { room } else { none } })
  agreed = propose(chain, month)
  expect are_kept(limits, agreed.parcels)
  from_york = agreed.parcels.filter(parcel => chain.stores[parcel.lane.from] == "York")
  left =
    strike(chain, month, limits, agreed, Set.of(from_york.map(parcel => agreed.number_of(parcel))))
  left.parcels.map(parcel => (parcel.lane.from, parcel.lane.to, parcel.garments()))
}

test "a store that was making room by a struck parcel is sent as much as still fits" {
  lines: List<Str> = [
    "Leeds Tee 2,0,0 0,0,0",
    "York Tee 0,4,4 0,3,3",
    "Leeds Hat 3,0,0 0,0,0",
    "York Hat 0,4,4 0,3,3",
    "York Cap 5,0,0 0,0,0",
    "Hull Cap 0,4,4 0,3,3",
  ]
  (room, garments): (Limit, List<Int>) = each((5, [5]), (4, [3]), (3, [3]), (2, [2]), (1, []))
  expect left_with_room(lines, "Leeds,York,1,0\nYork,Hull,1,0", room)
    == garments.map(count => (0, 1, count))
}

test "where no store has room, a ring of parcels goes whole or not at all" {
  lines: List<Str> = [
    "Leeds Tee 2,0,0 0,0,0",
    "York Tee 0,4,4 0,3,3",
    "York Hat 2,0,0 0,0,0",
    "Hull Hat 0,4,4 0,3,3",
    "Hull Cap 2,0,0 0,0,0",
    "Leeds Cap 0,4,4 0,3,3",
  ]
  chain = chain_of(lines, "Leeds,York,1,0\nYork,Hull,1,0\nHull,Leeds,1,0")
  agreed = propose(chain, month)
  expect agreed.parcels.size == 3
  expect strike(chain, month, List.filled(3, Limits { room: 0 }), agreed, Set.of([
    each(1..=3),
  ])).parcels == []
}

// A plan, the numbers that were struck from it, and what was left.
data Trial { market: Market, limits: List<Limits>, agreed: Plan, numbers: Set<Int>, left: Plan }

fn random_trial(seed: Int, min_profit: Price, has_limits: Bool) -> Trial {
  chain = random_chain(seed, max_styles: 8)
  limits = if has_limits { random_limits(seed, chain) } else { no_limits(chain) }
  unlimited = propose(chain, month, min_profit: min_profit)
  agreed = fitting.within_limits(chain, month, none, limits, unlimited)
  var rng = random.stream(seed, 2)
  numbers =
    Set.of(List.filled_by(rng.between(1, 2), _ => 1 + rng.below(max(agreed.parcels.size, 1))))
  Trial {
    market: Market(chain, month),
    limits,
    agreed,
    numbers,
    left: strike(chain, month, limits, agreed, numbers),
  }
}

// A strike needs a plan with several parcels, so this is lower than other tests' least profit.
type LeastProfit = Price where it <= 30

test "what's left is part of the agreed plan, under the same numbers" (
  seed: Int,
  least: LeastProfit,
) {
  Trial { agreed, numbers, left, .. } = random_trial(seed, each(0, least), each(false, true))
  expect left.parcels.map(parcel => left.number_of(parcel)).is_sorted()
  for parcel in left.parcels {
    expect not numbers.has(left.number_of(parcel))
    original = agreed.parcels[left.number_of(parcel) - 1]
    expect parcel.lane == original.lane
    for line in parcel.lines {
      expect original.lines.any(each => each.style == line.style and each.pack == line.pack)
    }
  }
}

test "what's left keeps the rules, and no gain is overstated" (seed: Int, least: LeastProfit) {
  min_profit: Price = each(0, least)
  Trial { market, limits, left, .. } = random_trial(seed, min_profit, each(false, true))
  sent = lines_of(left)
  expect is_allowed(loads_of(sent), limits)
  with_all = chain_worth(market, sent)
  expect left.gain == with_all - chain_worth(market, [])
  for parcel in left.parcels {
    expect parcel.profit() > 0 and parcel.profit() >= min_profit
    others = sent.filter(line => line.pack.lane != parcel.lane)
    expect parcel.gain() <= with_all - chain_worth(market, others)
    for line in parcel.lines {
      run = run_after(market.chain, sent, line.style, parcel.lane.to)
      expect has_core_sizes(market.chain.styles[line.style], run)
    }
  }
}

test "without limits, a store that no struck parcel was going to is sent just what was agreed" (
  seed: Int,
) {
  Trial { agreed, numbers, left, .. } = random_trial(seed, 0, false)
  struck = agreed.parcels.filter(parcel => numbers.has(agreed.number_of(parcel)))
  for parcel in agreed.parcels {
    expect left.parcels.has(parcel) or struck.any(each => each.lane.to == parcel.lane.to)
  }
}

test "where no store has room and few parcels go, a strike doesn't unravel the plan" {
  set_time_limit(120s)
  chain = random_chain(1, max_stores: 30, max_styles: 150)
  limits = chain.stores.map(_ => Limits { max_parcels: 3, room: 0 })
  agreed = fitting.within_limits(chain, month, none, limits, propose(chain, month))
  expect agreed.parcels.size >= 50
  var trials = 0, untouched = 0
  for number in 1..=agreed.parcels.size by 5 {
    left = strike(chain, month, limits, agreed, Set.of([number]))
    expect left.parcels.size * 10 >= agreed.parcels.size * 9
    trials += 1
    untouched += left.parcels.count(parcel => agreed.parcels.has(parcel))
  }

  expect untouched * 10 >= trials * agreed.parcels.size * 6
}

// Returns whether just these lines could go. It books them afresh, as a new plan would be.
fn is_possible(trial: Trial, forecasts: [Forecast], sent: [Line]) -> Bool {
  chain = trial.market.chain
  if not is_allowed(loads_of(sent), trial.limits) { return false }
  var allocations = List<Allocation>()
  for at, style in chain.styles {
    packs = sent.filter(line => line.style == at).map(line => line.pack)
    allocations.push(Allocation(style, chain.stores.size, packs) catch _ { return false })
  }

  parcels.assemble(chain, forecasts, allocations)
    .all(parcel => parcel.profit() > 0 and parcel.profit() >= trial.agreed.min_profit)
}

fn unstruck(trial: Trial) -> List<Parcel> {
  trial.agreed.parcels.filter(parcel => not trial.numbers.has(trial.agreed.number_of(parcel)))
}

fn is_among(line: Line, lines: [Line]) -> Bool {
  lines.any(each => each.style == line.style and each.pack == line.pack)
}

fn expect_nothing_needless(trial: Trial) {
  forecasts = forecast.for_chain(trial.market.chain, month)
  sent = lines_of(trial.left)
  held = unstruck(trial).flat_map(parcel => parcel.lines).filter(line => not is_among(line, sent))
  for line in held {
    parcel = held.filter(each => each.pack.lane == line.pack.lane)
    run = held.filter(each => each.style == line.style and each.pack.lane.to == line.pack.lane.to)
    for more in [[line], parcel, run] { expect not is_possible(trial, forecasts, sent + more) }
  }
}

test "nothing else that's held back could go, singly, by the parcel or by the run" (
  seed: Int,
  least: LeastProfit,
) {
  trial = random_trial(seed, each(0, least), each(false, true))
  expect is_possible(trial, forecast.for_chain(trial.market.chain, month), lines_of(trial.left))
  expect_nothing_needless(trial)
}

test "nor could it when many parcels are struck, which is when cuts overlap" {
  set_time_limit(120s)
  chain = random_chain(5, max_stores: 30, max_styles: 150)
  limits = chain.stores.map(_ => Limits { room: 2 })
  agreed = fitting.within_limits(chain, month, none, limits, propose(chain, month))
  step = each(4, 6)
  numbers = Set.of(List.filled_by(agreed.parcels.size.ceil_div(step), at => 1 + step * at))
  left = strike(chain, month, limits, agreed, numbers)
  expect_nothing_needless(Trial { market: Market(chain, month), limits, agreed, numbers, left })
}

test "a strike never leaves nothing where two stores could swap one agreed run each" {
  set_time_limit(120s)
  var emptied = 0, missed = List<(Int, Int)>()
  for seed in 0..300 {
    chain = deep_chain(seed)
    (limits, forecasts) = (cramped_limits(seed, chain), forecast.for_chain(chain, month))
    unlimited = propose(chain, month, min_profit: Money(seed % 3 * 10))
    agreed = fitting.within_limits(chain, month, none, limits, unlimited, walk_steps: 0)
    for number in 1..=agreed.parcels.size {
      numbers = Set.of([number])
      left = strike(chain, month, limits, agreed, numbers)
      if not left.parcels.is_empty() { continue }
      emptied += 1
      trial = Trial { market: Market(chain, month), limits, agreed, numbers, left }
      lines = unstruck(trial).flat_map(parcel => parcel.lines)
      could_swap = lines.any(a => lines.any(b => {
        b.pack.lane == Lane { from: a.pack.lane.to, to: a.pack.lane.from }
          and is_possible(trial, forecasts, [a, b])
      }))

      if could_swap { missed.push((seed, number)) }
    }
  }

  expect emptied >= 100
  expect missed == []
}

// Returns the parcels that change, counting twice any that doesn't go, and the garments held back.
fn upset(agreed: [Parcel], sent: [Line]) -> (Int, Int) {
  held = agreed.map(parcel => parcel.lines.filter(line => not is_among(line, sent)))
  changed = held.count(lines => not lines.is_empty())
  lost = agreed.count(parcel => not parcel.lines.any(line => is_among(line, sent)))
  (changed + lost, held.sum(lines => lines.sum(line => line.pack.garments())))
}

// Only the strikes that force something else to change count.
test "over many small plans, a strike nearly always disturbs as little as an exhaustive search" {
  set_time_limit(120s)
  var forced = 0, matched = 0
  for seed in 0..3000 {
    trial = random_trial(seed, Money(max(seed % 7 * 5 - 15, 0)), seed % 5 > 0)
    (others, forecasts) = (unstruck(trial), forecast.for_chain(trial.market.chain, month))
    lines = others.flat_map(parcel => parcel.lines)
    if lines.size > 10 or is_possible(trial, forecasts, lines) { continue }
    found = upset(others, lines_of(trial.left))
    forced += 1
    if not subsets(lines)
        .any(sent => upset(others, sent) < found and is_possible(trial, forecasts, sent)) {
      matched += 1
    }
  }

  expect forced >= 500 and matched * 100 >= forced * 99
}
