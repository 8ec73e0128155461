// Takes parcels out of an agreed plan. The others may have relied on them, to complete a run or to
// pay, so this looks for the least that has to be held back as well.
import parallel
import ./chain { Chain, Lane }
import ./demand { Season }
import ./forecast { Forecast }
import ./parcels { Line, Parcel }
import ./plan { Plan }
import ./remainder { Disturbance, Remainder }

// Some lines of the lane's parcel, which might be held back.
data Cut { lane: Lane, lines: List<Line> }

// A parcel that isn't worth sending stays at home, or sheds a line that loses money.
fn cuts_for_loser(parcel: Parcel) -> List<Cut> {
  losing = parcel.lines.filter(line => line.gain < parcel.rate.per_garment * line.pack.garments())
  [Cut { lane: parcel.lane, lines: parcel.lines }]
    + losing.map(line => Cut { lane: parcel.lane, lines: [line] })
}

// Returns the ways to go on with one store's faults. Its losers may be undercutting each other, so
// any of them could be the one to cut.
fn next_cuts(left: Remainder) -> List<Cut> {
  loser = left.losers.keys().first() else panic("a remainder that isn't sound has a fault")
  left.parcels_to(loser.to)
    .filter(parcel => left.losers.has(parcel.lane))
    .flat_map(parcel => cuts_for_loser(parcel))
}

fn after_cut(forecasts: [Forecast], take left: Remainder, cut: Cut) -> Remainder {
  left.hold(forecasts, cut.lane, cut.lines)
  left
}

// Guesses how a remainder will compare once its faults have been mended.
fn outlook(left: Remainder) -> (Int, Disturbance) {
  (left.disturbance.parcels + left.losers.size, left.disturbance)
}

const breadth = 20

// Makes a cut at a time, and follows several of the most promising remainders, since one cut can
// call for others. Each holds back a line, and a plan with none is sound, so this ends.
fn mend(forecasts: [Forecast], take start: Remainder) -> Remainder {
  var unsound: List<Remainder> = [start], best: Remainder? = none
  while not unsound.is_empty() {
    for left in unsound {
      if left.is_sound() and is_better(left, best) { best = left }
    }

    unsound.retain(left => is_better(left, best))
    trials = List
      .filled_by(unsound.size, at => next_cuts(unsound[at]).map(cut => (at, cut)))
      .flat_map(each => each)
    var next = parallel.filled_by(
      trials.size,
      at => after_cut(forecasts, unsound[trials[at].0], trials[at].1),
    )
    next.sort_by(left => outlook(left))
    next.dedup_by(left => outlook(left))  // The same cuts can be made in several orders.
    next.truncate(breadth)
    unsound = next
  }

  best else panic("a plan with no parcels is sound")
}

fn is_better(left: Remainder, best: Remainder?) -> Bool {
  best is not some(rival) or left.disturbance < rival.disturbance
}

// Returns what's left of the plan without the parcels that have these numbers.
pub fn strike(chain: Chain, season: Season, agreed: Plan, numbers: Set<Int>) -> Plan {
  proved require identical(agreed.chain, chain)
  proved require identical(agreed.forecasts, forecast.for_chain(chain, season))

  forecasts = forecast.for_chain(chain, season)
  struck = agreed.parcels.filter(parcel => numbers.has(agreed.number_of(parcel)))
  var left = Remainder(agreed, chain.stores.size)
  for parcel in struck { left.hold(forecasts, parcel.lane, parcel.lines) }
  left = mend(forecasts, left)

  held = List.filled_by(chain.stores.size, store => left.held_from(store)).flat_map(each => each)
  agreed.without(
    chain,
    forecasts,
    Set.of(struck.map(parcel => parcel.lane)),
    Set.of(held.map(line => (line.pack.lane, line.style))),
  )
}
