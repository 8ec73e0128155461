// Takes parcels out of an agreed plan. The others may have relied on them, to complete a run, to
// pay or to make room, so this looks for the least that has to be held back as well.
import parallel
import ../chain { Chain, Lane }
import ../demand { Season }
import ../forecast { Forecast }
import ../ledger { Flow }
import ../limits { Limits, are_kept, keeps_limits }
import ../parcels { are_parts_of }
import ../plan { Plan }
import ./cuts { next_cuts }
import ./mend_by_paths
import ./remainder { Disturbance, Remainder }

// An excess is passed back from sender to sender until it comes to one with room. This guesses how
// many more garments that will hold back, by giving each store the nearest room that's left.
fn garments_to_pass_back(left: Remainder) -> Int {
  var room = List.filled_by(left.ledger.limits.size, store => max(left.ledger.room_left(store), 0))
  var total = 0
  for store in left.ledger.stores_over() {
    var excess = left.ledger.excess(store), holders: List<Int> = [store], seen = Set.of([store])
    while excess > 0 and not holders.is_empty() {
      total += excess
      holders =
        holders.flat_map(holder => left.senders_to(holder)).filter(sender => seen.add(sender))
      for holder in holders {
        kept = min(excess, room[holder])
        room[holder] -= kept
        excess -= kept
      }
    }
  }

  total
}

// Guesses how a remainder will compare once its faults have been mended. Each fault is likely to
// change another parcel, and by trial, so are every four garments that are passed back.
fn outlook(left: Remainder) -> (Int, Disturbance) {
  (4 * (left.disturbance.parcels + left.faults()) + garments_to_pass_back(left), left.disturbance)
}

// The last few faults are the hardest to mend, and following many remainders through many faults
// would be slow.
fn breadth(faults: Int) -> Int { max(500 / max(faults, 10), 1) }

// Returns the most promising remainders that one more cut leads to.
fn next_remainders(forecasts: [Forecast], unsound: [Remainder]) -> List<Remainder> {
  trials = parallel
    .filled_by(unsound.size, at => next_cuts(forecasts, unsound[at]).map(cut => (at, cut)))
    .flat_map(each => each)
  var ranked = parallel.filled_by(trials.size, trial => {
    (at, cut) = trials[trial]
    var left = copy unsound[at]
    left.hold(forecasts, cut.lane, cut.lines)
    (outlook(left), left)
  })

  ranked.sort_by(each => each.0)
  ranked.dedup_by(each => each.0)  // The same cuts can be made in several orders.
  (_, first) = ranked.first() else return []
  ranked.first_items(breadth(first.faults())).map(each => each.1)
}

// Makes a cut at a time, and follows several remainders, since one cut can call for others. Each
// holds back a line, and a plan with none is sound, so this ends. That may be all that it finds, so
// it has to do better than mending along paths.
fn mend(forecasts: [Forecast], take start: Remainder) -> Remainder {
  if start.is_sound() { return start }
  var best = mend_by_paths.mend(forecasts, start)
  if edit best is some(mended) { restore(forecasts, edit mended) }
  var candidates: List<Remainder> = [start]
  while not candidates.is_empty() {
    for left in candidates {
      if left.is_sound() and left.is_better(best) { best = left }
    }

    candidates = next_remainders(forecasts, candidates.filter(left => left.is_better(best)))
  }

  best else panic("a plan with no parcels is sound")
}

// Returns the remainder with some of the store's held lines restored, if any can be. They're tried
// by the parcel, by the style and singly, since they may pay or complete a run only together.
fn with_more(forecasts: [Forecast], left: Remainder, store: Int) -> Remainder? {
  held = left.held_from(store)
  by_parcel = held.group_by(line => line.pack.lane).values()
  by_style = held.group_by(line => line.style).values()
  for lines in (by_parcel + by_style).filter(group => group.size > 1) + held.map(line => [line]) {
    var fuller = copy left
    fuller.restore(forecasts, lines)
    if fuller.is_sound() and fuller.disturbance < left.disturbance { return fuller }
  }

  none
}

// Returns the least disturbed remainder in which the store and another swap one more line each, if
// there is one. Neither line may have room without the other.
fn with_swap(forecasts: [Forecast], left: Remainder, store: Int) -> Remainder? {
  var best: Remainder? = none
  held = left.held_from(store)
  for lane, inward in held.group_by(line => line.pack.lane) {
    back = Lane { from: store, to: lane.from }
    for there in left.held_from(back.to).filter(line => line.pack.lane == back) {
      for here in inward {
        flows =
          [here, there].map(line => Flow { lane: line.pack.lane, garments: line.pack.garments() })
        if left.ledger.added_excess(flows) > 0 { continue }
        var fuller = copy left
        fuller.restore(forecasts, [here])
        fuller.restore(forecasts, [there])
        if fuller.is_sound() and fuller.disturbance < (best?.disturbance else left.disturbance) {
          best = fuller
        }
      }
    }
  }

  best
}

// A later cut can make an earlier one needless, so this puts back whatever breaks no rule.
fn restore(forecasts: [Forecast], edit left: Remainder) {
  loop {
    before = left.disturbance
    for store in 0..left.ledger.limits.size {
      while with_more(forecasts, left, store) is some(fuller) { left = fuller }
      while with_swap(forecasts, left, store) is some(fuller) { left = fuller }
    }

    if left.disturbance == before { return }
  }
}

// Returns what's left of the plan without the parcels that have these numbers. The plan has to
// keep the limits, which are by store.
pub fn strike(
  chain: Chain,
  season: Season,
  limits: [Limits],
  agreed: Plan,
  numbers: Set<Int>,
) -> Plan {
  proved require identical(agreed.chain, chain)
  proved require identical(agreed.forecasts, forecast.for_chain(chain, season))
  claim identical(result.chain, chain) and identical(result.forecasts, agreed.forecasts)
  claim result.min_profit == agreed.min_profit and identical(result.numbers, agreed.numbers)
  claim keeps_limits(result.parcels, limits)

  // A struck parcel never goes.
  claim every parcel in result.parcels {
    agreed.numbers.get(parcel.lane) is some(number) and not numbers.has(number)
  }

  // Striking never adds a parcel, or a garment to one.
  claim are_parts_of(result.parcels, agreed.parcels)

  forecasts = forecast.for_chain(chain, season)
  struck = agreed.parcels.filter(parcel => numbers.has(agreed.number_of(parcel)))
  lanes = Set.of(struck.map(parcel => parcel.lane))
  var left = mend(forecasts, Remainder(forecasts, agreed, limits, lanes))
  restore(forecasts, edit left)

  held = List.filled_by(chain.stores.size, store => left.held_from(store)).flat_map(each => each)
  reduced =
    agreed.without(chain, forecasts, lanes, Set.of(held.map(line => (line.pack.lane, line.style))))
  if not are_kept(limits, reduced.parcels) { panic("what a store has no room for is held back") }
  reduced
}
