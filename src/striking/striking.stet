// Takes parcels out of an agreed plan. The others may have relied on them, to complete a run, to
// pay or to make room, so this looks for the least that has to be held back as well.
import ../chain { Chain }
import ../demand { Season }
import ../forecast { Forecast }
import ../limits { Limits, are_kept, keeps_limits }
import ../parcels { are_parts_of }
import ../plan { Plan }
import ./mend_by_cuts
import ./mend_by_paths
import ./remainder { Remainder }
import ./restoring { restore_needless }

// Returns a sound remainder. Paths can't unravel a plan, but may find nothing. Cuts always find
// something, if only an empty plan, and replace what the paths found if they disturb less.
fn mend(forecasts: [Forecast], take start: Remainder) -> Remainder {
  if start.is_sound() { return start }
  var by_paths = mend_by_paths.mend(forecasts, start)
  if edit by_paths is some(mended) { restore_needless(forecasts, edit mended) }
  mend_by_cuts.mend(forecasts, start, by_paths)
}

// Returns what's left of the plan without the parcels that have these numbers. The plan has to
// keep the limits, which are by store.
pub fn strike(
  chain: Chain,
  season: Season,
  limits: [Limits],
  agreed: Plan,
  numbers: Set<Int>,
) -> Plan {
  proved require identical(agreed.chain, chain)
  proved require identical(agreed.forecasts, forecast.for_chain(chain, season))
  claim identical(result.chain, chain) and identical(result.forecasts, agreed.forecasts)
  claim result.min_profit == agreed.min_profit and identical(result.numbers, agreed.numbers)
  claim keeps_limits(result.parcels, limits)

  // A struck parcel never goes.
  claim every parcel in result.parcels {
    agreed.numbers.get(parcel.lane) is some(number) and not numbers.has(number)
  }

  // Striking never adds a parcel, or a garment to one.
  claim are_parts_of(result.parcels, agreed.parcels)

  forecasts = forecast.for_chain(chain, season)
  struck = agreed.parcels.filter(parcel => numbers.has(agreed.number_of(parcel)))
  lanes = Set.of(struck.map(parcel => parcel.lane))
  var left = mend(forecasts, Remainder(forecasts, agreed, limits, lanes))
  restore_needless(forecasts, edit left)

  held = List.filled_by(chain.stores.size, store => left.held_from(store)).flat_map(each => each)
  reduced =
    agreed.without(chain, forecasts, lanes, Set.of(held.map(line => (line.pack.lane, line.style))))
  if not are_kept(limits, reduced.parcels) { panic("what a store has no room for is held back") }
  reduced
}
