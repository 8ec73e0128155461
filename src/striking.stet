// Takes parcels out of an agreed plan. The others may have relied on them, to complete a run, to
// pay or to make room, so this looks for the least that has to be held back as well.
import parallel
import ./chain { Chain }
import ./cuts { Cut, next_cuts }
import ./demand { Season }
import ./forecast { Forecast }
import ./limits { Limits, are_kept }
import ./plan { Plan }
import ./remainder { Disturbance, Remainder }

fn after_cut(forecasts: [Forecast], take left: Remainder, cut: Cut) -> Remainder {
  left.hold(forecasts, cut.lane, cut.lines)
  left
}

// Guesses how a remainder will compare once its faults have been mended.
fn outlook(left: Remainder) -> (Int, Int, Disturbance) {
  over = left.ledger.stores_over()
  (
    left.disturbance.parcels + left.losers.size + over.size,
    over.sum(store => left.ledger.excess(store)),
    left.disturbance,
  )
}

const breadth = 20

// Makes a cut at a time, and follows several of the most promising remainders, since one cut can
// call for others. Each holds back a line, and a plan with none is sound, so this ends.
fn mend(forecasts: [Forecast], take start: Remainder) -> Remainder {
  var unsound: List<Remainder> = [start], best: Remainder? = none
  while not unsound.is_empty() {
    for left in unsound {
      if left.is_sound() and is_better(left, best) { best = left }
    }

    unsound.retain(left => is_better(left, best))
    trials = List
      .filled_by(unsound.size, at => next_cuts(forecasts, unsound[at]).map(cut => (at, cut)))
      .flat_map(each => each)
    var next = parallel.filled_by(
      trials.size,
      at => after_cut(forecasts, unsound[trials[at].0], trials[at].1),
    )
    next.sort_by(left => outlook(left))
    next.dedup_by(left => outlook(left))  // The same cuts can be made in several orders.
    next.truncate(breadth)
    unsound = next
  }

  best else panic("a plan with no parcels is sound")
}

fn is_better(left: Remainder, best: Remainder?) -> Bool {
  best is not some(rival) or left.disturbance < rival.disturbance
}

// Returns what's left of the plan without the parcels that have these numbers. The plan has to
// keep the limits, which are by store.
pub fn strike(
  chain: Chain,
  season: Season,
  limits: [Limits],
  agreed: Plan,
  numbers: Set<Int>,
) -> Plan {
  proved require identical(agreed.chain, chain)
  proved require identical(agreed.forecasts, forecast.for_chain(chain, season))

  forecasts = forecast.for_chain(chain, season)
  struck = agreed.parcels.filter(parcel => numbers.has(agreed.number_of(parcel)))
  var left = Remainder(agreed, limits)
  for parcel in struck { left.hold(forecasts, parcel.lane, parcel.lines) }
  left = mend(forecasts, left)

  held = List.filled_by(chain.stores.size, store => left.held_from(store)).flat_map(each => each)
  reduced = agreed.without(
    chain,
    forecasts,
    Set.of(struck.map(parcel => parcel.lane)),
    Set.of(held.map(line => (line.pack.lane, line.style))),
  )
  if not are_kept(limits, reduced.parcels) { panic("what a store has no room for is held back") }
  reduced
}
