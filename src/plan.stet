// A plan, in which every parcel pays for itself. However it was searched for, it's booked here.
import parallel
import ./allocation { Allocation, Pack, allocates }
import ./chain { Chain, Lane, Money, Price }
import ./forecast { Forecast, is_for }
import ./gains { chain_gain, whole_gain }
import ./parcels { Parcel, are_parts_of, earn_their_gains, holds_exactly, makes, promised }

// The parcels are in the order of their `numbers`, which they're given best first when the plan is
// made. `gain` is the whole plan's.
pub type Plan {
  pub readonly chain: ProofOnly<Chain>,
  pub readonly forecasts: ProofOnly<List<Forecast>>,
  pub readonly min_profit: Price,
  pub readonly allocations: List<Allocation>,
  pub readonly parcels: List<Parcel>,
  pub readonly numbers: Map<Lane, Int>,
  pub readonly gain: Money,
}
  // There's one allocation for each of the chain's styles, and it starts from that style's stock.
  claim allocates(@chain, @allocations)
  // The parcels hold just what was booked, and no two go along the same lane.
  claim holds_exactly(@parcels, @allocations)
  claim @parcels.all_distinct(parcel => parcel.lane)
  // A parcel goes only along a lane that has a rate, and is charged that rate.
  claim every parcel in @parcels { @chain.rates.get(parcel.lane) == parcel.rate }
  // A parcel is proposed only when its expected gain exceeds its cost.
  claim every parcel in @parcels { makes(parcel) > 0 }
  // No parcel makes less than the least profit.
  claim every parcel in @parcels { makes(parcel) >= @min_profit.units }
  // The whole plan's gain is exactly what it adds to the chain's forecast.
  claim is_for(@forecasts, @chain) and @gain.units == chain_gain(@forecasts, @allocations)
  // No gain is counted twice: the parcels promise no more than the whole plan is forecast to bring.
  claim promised(@parcels) <= @gain.units
  // No line of a parcel is credited with more than its own pack adds.
  claim earn_their_gains(@parcels, @forecasts, @allocations)

fn allocate(chain: Chain, style: Int, packs: [Pack]) -> Allocation {
  Allocation(chain.styles[style], chain.stores.size, packs) catch e {
    panic("the search proposed a transfer that breaks a rule: {e}")
  }
}

// Packs make a plan only if every parcel pays and makes the least profit. Parcels to one store can
// undercut each other, and the rest may pay once its worst has gone. So `losing` has only those.
pub type Booking = paying(Plan) | losing(List<Parcel>)

// Works out the parcels that carry these packs, which are by style.
pub fn book(
  chain: Chain,
  forecasts: [Forecast],
  min_profit: Price,
  packs: [List<Pack>],
) -> Booking {
  proved require is_for(forecasts, chain)
  claim if result is :paying(plan) {
    identical(plan.chain, chain)
      and identical(plan.forecasts, forecasts)
      and plan.min_profit == min_profit
  }

  allocations = parallel.filled_by(chain.styles.size, style => allocate(chain, style, packs[style]))
  var proposed = parcels.assemble(chain, forecasts, allocations)
  proposed.sort_by(parcel => (-parcel.profit(), parcel.lane.from, parcel.lane.to))
  losers = proposed.filter(parcel => not parcel.is_worth_sending(min_profit))
  if not losers.is_empty() {
    by_keeper = losers.group_by(parcel => parcel.lane.to)
    return :losing(by_keeper.map((_, rivals) => rivals.last() else panic("a group isn't empty")))
  }

  gain = whole_gain(forecasts, allocations)
  numbers = Map.of_pairs(List.filled_by(proposed.size, at => (proposed[at].lane, at + 1)))
  :paying(Plan {
    chain: proof_only(chain),
    forecasts: proof_only(forecasts),
    min_profit,
    allocations,
    parcels: proposed,
    numbers,
    gain,
  })
}

// Returns the plan without the parcels along these lanes, or these styles' lines in the others. The
// caller has to have held back enough to leave every range presentable and every parcel worth
// sending.
pub fn Plan.without(
  self,
  chain: Chain,
  forecasts: [Forecast],
  lanes: Set<Lane>,
  held: Set<(Lane, Int)>,
) -> Plan {
  proved require identical(@chain, chain), identical(@forecasts, forecasts)
  claim identical(result.chain, chain) and identical(result.forecasts, forecasts)
  claim result.min_profit == @min_profit and identical(result.numbers, @numbers)
  claim every parcel in result.parcels { not lanes.has(parcel.lane) }
  claim are_parts_of(result.parcels, @parcels)

  allocations = parallel.filled_by(chain.styles.size, style => {
    packs = @allocations[style].packs.filter(
      pack => not lanes.has(pack.lane) and not held.has((pack.lane, style))
    )
    allocate(chain, style, packs)
  })

  var left = parcels.assemble(chain, forecasts, allocations)
  left.sort_by(parcel => @number_of(parcel))
  if not left.all(parcel => parcel.is_worth_sending(@min_profit)) {
    panic("a parcel that isn't worth sending is held back")
  }

  prove every parcel in left { parcel.lines.size > 0 }
  prove every style in 0..allocations.size {
    every pack in allocations[style].packs { not lanes.has(pack.lane) }
  }

  prove every style in 0..allocations.size {
    every pack: Pack {
      allocations[style].packs.count_of(pack) <= @allocations[style].packs.count_of(pack)
    }
  }

  prove every parcel in left { not lanes.has(parcel.lane) } by {
    parcels.line_is_booked(left, allocations, parcel, parcel.lines[0])
  }

  prove every parcel in left {
    any original in @parcels { parcels.is_part_of(parcel, original) }
  } by {
    parcels.is_part_of_agreed(left, allocations, @parcels, @allocations, parcel)
  }

  Plan { ..copy self, allocations, parcels: left, gain: whole_gain(forecasts, allocations) }
}

pub fn Plan.number_of(self, parcel: Parcel) -> Int { @numbers[parcel.lane] }

pub fn Plan.cost(self) -> Money { @parcels.sum(parcel => parcel.cost()) }

pub fn Plan.whole_profit(self) -> Money { @gain - @cost() }
