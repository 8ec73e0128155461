// Combines the styles' packs into parcels, and says what each parcel is expected to gain.
part proofs/parcels

import ./allocation { Allocation, Pack, allocates, received, sent, unreserved_after }
import ./chain { Chain, Lane, Money, Rate }
import ./forecast { Forecast, is_for, parts_are_worth_the_whole }

// One style's part of a parcel.
pub data Line { style: Int, pack: Pack, gain: Money }

pub data Parcel { lane: Lane, rate: Rate, lines: List<Line> }

pub fn Parcel.garments(self) -> Int { @lines.sum(line => line.pack.garments()) }

pub fn Parcel.gain(self) -> Money { @lines.sum(line => line.gain) }

pub fn Parcel.cost(self) -> Money { @rate.per_parcel + @rate.per_garment * @garments() }

pub fn Parcel.profit(self) -> Money { @gain() - @cost() }

pub fn Parcel.is_worth_sending(self) -> Bool { @gain() > @cost() }

// Packs that complete a run together would each claim the same sales. This cuts their claims, in
// proportion, until they come to no more than the packs bring together.
fn share_out(claimed: [Money], together: Money) -> List<Money> {
  require not claimed.is_empty()
  claim result.size == claimed.size
  claim every at, share in result { share <= claimed[at] }
  claim result.sum() == min(claimed.sum(), together)

  // Each of many packs may claim a whole run, so the claims' total needn't fit in a Money.
  if claimed.sum(amount => i128(amount.units)) <= together.units { return copy claimed }

  // A loss stays with its pack, and the rest is split by weight. An odd cent goes to a later pack.
  weights = claimed.map(amount => max(amount.units, 1))
  losses = claimed.map(amount => amount - Money.units(max(amount.units, 1)))
  pool = together - losses.sum()
  prove losses.sum().units + weights.sum() == claimed.sum().units
  prove weights.reversed().sum() == weights.sum()
  prove pool.units < weights.sum()
  parts = pool.split_by_weights(weights.reversed()) else panic("every weight is positive")
  prove every at, part in parts { part.units <= weights.reversed()[at] }
  var shares = parts.reversed()
  for at, loss in losses {
    invariant every i, share in shares {
      share.units <= if i < at { claimed[i].units } else { weights[i] }
    }

    shares[at] += loss
  }

  shares
}

// These amounts are in cents. This is how much more the store should earn from the style once the
// packs have arrived, which is negative for a sender.
spec fn change_at(forecast: Forecast, allocation: Allocation, store: Int) -> Int {
  forecast.value(store, unreserved_after(allocation.style, allocation.packs, store))
    - forecast.value(store, allocation.style.unreserved(store))
}

// How much more the whole chain should earn from the style.
spec fn style_gain(forecast: Forecast, allocation: Allocation) -> Int {
  range_list(0, allocation.store_count).sum(store => change_at(forecast, allocation, store))
}

// And from all of its styles.
pub spec fn chain_gain(forecasts: [Forecast], allocations: [Allocation]) -> Int {
  range_list(0, min(forecasts.size, allocations.size))
    .sum(style => style_gain(forecasts[style], allocations[style]))
}

// What the parcels say that they gain.
pub spec fn promised(parcels: [Parcel]) -> Int {
  parcels.sum(parcel => parcel.lines.sum(line => line.gain.units))
}

spec fn value_at_home(forecast: Forecast, pack: Pack) -> Int {
  forecast.value(pack.lane.from, pack.counts.map(count => Int(count)))
}

// What the pack adds to its keeper's earnings when all the others arrive, less what it would have
// earned at home.
spec fn marginal_gain(forecast: Forecast, allocation: Allocation, keeper: Int, pack: Pack) -> Int {
  closing = unreserved_after(allocation.style, allocation.packs, keeper)
  without = range_list(0, closing.size).map(size => closing[size] - (pack.counts.get(size) else 0))
  forecast.value(keeper, closing) - forecast.value(keeper, without) - value_at_home(forecast, pack)
}

// What all of a keeper's packs bring.
spec fn joint_gain(forecast: Forecast, allocation: Allocation, keeper: Int, packs: [Pack]) -> Int {
  change_at(forecast, allocation, keeper) - packs.sum(pack => value_at_home(forecast, pack))
}

// Returns the gain of each of `packs`, which are all that `keeper` receives of the style. A pack
// claims what the chain would lose if it alone stayed at home.
fn gains_at(forecast: Forecast, allocation: Allocation, keeper: Int, packs: [Pack]) -> List<Money> {
  claim result.size == packs.size
  claim every at, gain in result {
    gain.units <= marginal_gain(forecast, allocation, keeper, packs[at])
  }

  claim result.sum().units == min(
    packs.sum(pack => marginal_gain(forecast, allocation, keeper, pack)),
    joint_gain(forecast, allocation, keeper, packs),
  )

  closing = allocation.free_at(keeper)
  closing_worth = forecast.worth(keeper, closing)
  var together = closing_worth - forecast.worth(keeper, allocation.style.free_at(keeper))
  var claimed = List<Money>()
  for at, pack in packs {
    invariant claimed.size == at
    invariant every i in 0..at {
      claimed[i].units == marginal_gain(forecast, allocation, keeper, packs[i])
    }

    invariant claimed.sum().units
      == packs[..at].sum(each => marginal_gain(forecast, allocation, keeper, each))
    invariant together.units == joint_gain(forecast, allocation, keeper, packs[..at])

    // The sender gives up the whole style, so at home the pack would be all that it has.
    at_home = forecast.worth(pack.lane.from, pack.counts.map(count => Int(count)))
    without = List.filled_by(closing.size, size => closing[size] - pack.counts[size])
    prove without
      == range_list(0, closing.size).map(size => closing[size] - (pack.counts.get(size) else 0))
    claimed.push(closing_worth - forecast.worth(keeper, without) - at_home)
    together -= at_home
  }

  share_out(claimed, together)
}

// Returns a line for each of the allocation's packs.
fn lines_for(style: Int, forecast: Forecast, allocation: Allocation) -> List<Line> {
  proved require identical(forecast.style, allocation.style)
  claim result.sum(line => line.gain.units) <= style_gain(forecast, allocation)
  claim every line in result { line.style == style }
  claim every pack: Pack {
    result.count(line => line.pack == pack) == allocation.packs.count_of(pack)
  }

  var lines = List<Line>()
  for keeper in 0..allocation.store_count {
    invariant lines.sum(line => line.gain.units)
      <= range_list(0, keeper).sum(store => brought_to(forecast, allocation, store))
    invariant every line in lines { line.style == style }
    invariant every pack: Pack {
      lines.count(line => line.pack == pack)
        == if pack.lane.to < keeper { allocation.packs.count_of(pack) } else { 0 }
    }

    packs = allocation.packs.filter(pack => pack.lane.to == keeper)
    if packs.is_empty() { continue }
    gains = gains_at(forecast, allocation, keeper, packs)
    more = List.filled_by(packs.size, at => Line { style, pack: packs[at], gain: gains[at] })
    prove more.map(line => line.pack) == packs
    prove every pack: Pack {
      more.count(line => line.pack == pack) == packs.count_of(pack)
    }

    prove every pack: Pack {
      packs.count_of(pack)
        == if pack.lane.to == keeper { allocation.packs.count_of(pack) } else { 0 }
    }

    prove more.sum(line => line.gain.units) == gains.sum().units
    lines.append(more)
  }

  proof keepers_bring_no_more(forecast, allocation)
  lines
}

// How many of these lines carry this pack as this style.
pub spec fn copies(lines: [Line], style: Int, pack: Pack) -> Int {
  lines.count(line => line.style == style and line.pack == pack)
}

// Says that the parcels hold the allocations' packs and no others, once each, under the right style
// and on the right lane.
pub spec fn holds_exactly(parcels: [Parcel], allocations: [Allocation]) -> Bool {
  (every parcel in parcels {
    every line in parcel.lines {
      line.pack.lane == parcel.lane and 0 <= line.style < allocations.size
    }
  })
    and every style, allocation in allocations {
      every pack: Pack {
        parcels.sum(parcel => copies(parcel.lines, style, pack)) == allocation.packs.count_of(pack)
      }
    }
}

fn group_by_lane(chain: Chain, lines: [Line]) -> List<Parcel> {
  claim promised(result) == lines.sum(line => line.gain.units)
  claim every parcel in result { chain.rates.get(parcel.lane) == parcel.rate }
  claim result.all_distinct(parcel => parcel.lane)
  claim every parcel in result {
    every line in parcel.lines { line.pack.lane == parcel.lane and lines.has(line) }
  }

  claim every style: Int {
    every pack: Pack {
      result.sum(parcel => copies(parcel.lines, style, pack)) == copies(lines, style, pack)
    }
  }

  by_lane = lines.group_by(line => line.pack.lane)
  parcels = by_lane.map((lane, contents) => {
    rate = chain.rates.get(lane) else panic("packs go only along lanes that have a rate")
    Parcel { lane, rate, lines: contents }
  })

  prove every style: Int {
    every pack: Pack {
      parcels.sum(parcel => copies(parcel.lines, style, pack)) == copies(lines, style, pack)
    }
  } by {
    sum_by_groups(
      lines,
      line => line.pack.lane,
      by_lane,
      line => if line.style == style and line.pack == pack { 1 } else { 0 },
    )
  }

  proof sum_by_groups(lines, line => line.pack.lane, by_lane, line => line.gain.units)
  parcels
}

// Returns a parcel for each lane that has a pack, whether or not it pays. Both lists are by style.
pub fn assemble(chain: Chain, forecasts: [Forecast], allocations: [Allocation]) -> List<Parcel> {
  proved require is_for(forecasts, chain), allocates(chain, allocations)
  claim every parcel in result { chain.rates.get(parcel.lane) == parcel.rate }
  claim result.all_distinct(parcel => parcel.lane)
  claim holds_exactly(result, allocations)
  claim promised(result) <= chain_gain(forecasts, allocations)

  var lines = List<Line>()
  for at, allocation in allocations {
    invariant lines.sum(line => line.gain.units)
      <= range_list(0, at).sum(style => style_gain(forecasts[style], allocations[style]))
    invariant every line in lines { 0 <= line.style < at }
    invariant every style in 0..at {
      every pack: Pack {
        copies(lines, style, pack) == allocations[style].packs.count_of(pack)
      }
    }

    lines.append(lines_for(at, forecasts[at], allocation))
  }

  group_by_lane(chain, lines)
}
