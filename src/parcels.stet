// Combines the styles' packs into parcels, and says what each parcel is expected to gain.
part proofs/parcels

import ./allocation { Allocation, Pack, allocates }
import ./chain { Chain, Lane, Money, Price, Rate }
import ./forecast { Forecast, is_for }
import ./gains {
  brought_to, chain_gain, gains_at, keepers_bring_no_more, marginal_gain, style_gain,
}

// One style's part of a parcel.
pub data Line { style: Int, pack: Pack, gain: Money }

pub data Parcel { lane: Lane, rate: Rate, lines: List<Line> }

pub fn Parcel.garments(self) -> Int { @lines.sum(line => line.pack.garments()) }

pub fn Parcel.gain(self) -> Money { @lines.sum(line => line.gain) }

pub fn Parcel.cost(self) -> Money { @rate.per_parcel + @rate.per_garment * @garments() }

pub fn Parcel.profit(self) -> Money { @gain() - @cost() }

// The parcel's gain less its cost, in cents.
pub spec fn makes(parcel: Parcel) -> Int {
  garments = parcel.lines.sum(line => line.pack.counts.sum(count => Int(count)))
  parcel.lines.sum(line => line.gain.units)
    - (parcel.rate.per_parcel.units + parcel.rate.per_garment.units * garments)
}

// A parcel has to pay for itself, and exactly the least profit is enough.
pub fn is_enough(profit: Money, min_profit: Price) -> Bool { profit > 0 and profit >= min_profit }

pub fn Parcel.is_worth_sending(self, min_profit: Price) -> Bool {
  claim result == (makes(self) > 0 and makes(self) >= min_profit.units)

  is_enough(@profit(), min_profit)
}

// Says that the line is credited with no more than its own pack adds.
spec fn is_earned(line: Line, forecast: Forecast, allocation: Allocation) -> Bool {
  line.gain.units <= marginal_gain(forecast, allocation, line.pack.lane.to, line.pack)
}

// Says that of every line of these parcels.
pub spec fn earn_their_gains(
  parcels: [Parcel],
  forecasts: [Forecast],
  allocations: [Allocation],
) -> Bool {
  every parcel in parcels {
    every line in parcel.lines {
      0 <= line.style < min(forecasts.size, allocations.size)
        and is_earned(line, forecasts[line.style], allocations[line.style])
    }
  }
}

// Returns a line for each of the allocation's packs.
pub fn lines_for(style: Int, forecast: Forecast, allocation: Allocation) -> List<Line> {
  proved require identical(forecast.style, allocation.style)
  claim result.sum(line => line.gain.units) <= style_gain(forecast, allocation)
  claim every line in result {
    line.style == style and is_earned(line, forecast, allocation)
  }

  claim every pack: Pack {
    result.count(line => line.pack == pack) == allocation.packs.count_of(pack)
  }

  var lines = List<Line>()
  for keeper in 0..allocation.store_count {
    // The lines so far are those of the packs that go to earlier stores.
    invariant lines.sum(line => line.gain.units)
      <= range_list(0, keeper).sum(store => brought_to(forecast, allocation, store))
    invariant every pack: Pack {
      lines.count(line => line.pack == pack)
        == if pack.lane.to < keeper { allocation.packs.count_of(pack) } else { 0 }
    }

    packs = allocation.packs.filter(pack => pack.lane.to == keeper)
    if packs.is_empty() { continue }
    shares = gains_at(forecast, allocation, keeper, packs)
    more = List.filled_by(packs.size, at => Line { style, pack: packs[at], gain: shares[at] })
    prove every pack: Pack {
      more.count(line => line.pack == pack) == packs.count_of(pack)
    }

    prove more.sum(line => line.gain.units) == shares.sum().units
    lines.append(more)
  }

  proof keepers_bring_no_more(forecast, allocation)
  lines
}

// How many of these lines carry this pack as this style.
pub spec fn copies(lines: [Line], style: Int, pack: Pack) -> Int {
  lines.count(line => line.style == style and line.pack == pack)
}

// Says that the parcels hold the allocations' packs and no others, once each, under the right style
// and on the right lane.
pub spec fn holds_exactly(parcels: [Parcel], allocations: [Allocation]) -> Bool {
  (every parcel in parcels {
    every line in parcel.lines {
      line.pack.lane == parcel.lane and 0 <= line.style < allocations.size
    }
  })
    and every style, allocation in allocations {
      every pack: Pack {
        parcels.sum(parcel => copies(parcel.lines, style, pack)) == allocation.packs.count_of(pack)
      }
    }
}

// Says that the parcel goes where the original did, and carries nothing that it didn't.
pub spec fn is_part_of(parcel: Parcel, original: Parcel) -> Bool {
  original.lane == parcel.lane and every line in parcel.lines {
    copies(parcel.lines, line.style, line.pack) <= copies(original.lines, line.style, line.pack)
  }
}

pub spec fn are_parts_of(parcels: [Parcel], agreed: [Parcel]) -> Bool {
  every parcel in parcels {
    any original in agreed { is_part_of(parcel, original) }
  }
}

// What the parcels say that they gain, in cents.
pub spec fn promised(parcels: [Parcel]) -> Int {
  parcels.sum(parcel => parcel.lines.sum(line => line.gain.units))
}

fn group_by_lane(chain: Chain, lines: [Line]) -> List<Parcel> {
  claim promised(result) == lines.sum(line => line.gain.units)
  claim every parcel in result { chain.rates.get(parcel.lane) == parcel.rate }
  claim result.all_distinct(parcel => parcel.lane)
  claim every parcel in result {
    every line in parcel.lines { line.pack.lane == parcel.lane and lines.has(line) }
  }

  claim every style: Int {
    every pack: Pack {
      result.sum(parcel => copies(parcel.lines, style, pack)) == copies(lines, style, pack)
    }
  }

  by_lane = lines.group_by(line => line.pack.lane)
  parcels = by_lane.map((lane, contents) => {
    rate = chain.rates.get(lane) else panic("packs go only along lanes that have a rate")
    Parcel { lane, rate, lines: contents }
  })

  prove every style: Int {
    every pack: Pack {
      parcels.sum(parcel => copies(parcel.lines, style, pack)) == copies(lines, style, pack)
    }
  } by {
    sum_by_groups(
      lines,
      line => line.pack.lane,
      by_lane,
      line => if line.style == style and line.pack == pack { 1 } else { 0 },
    )
  }

  proof sum_by_groups(lines, line => line.pack.lane, by_lane, line => line.gain.units)
  parcels
}

// Returns a parcel for each lane that has a pack, whether or not it pays. Both lists are by style.
pub fn assemble(chain: Chain, forecasts: [Forecast], allocations: [Allocation]) -> List<Parcel> {
  proved require is_for(forecasts, chain), allocates(chain, allocations)
  claim every parcel in result { chain.rates.get(parcel.lane) == parcel.rate }
  claim result.all_distinct(parcel => parcel.lane)
  claim holds_exactly(result, allocations)
  claim promised(result) <= chain_gain(forecasts, allocations)
  claim earn_their_gains(result, forecasts, allocations)

  var lines = List<Line>()
  for at, allocation in allocations {
    invariant lines.sum(line => line.gain.units)
      <= range_list(0, at).sum(style => style_gain(forecasts[style], allocations[style]))
    invariant every line in lines {
      0 <= line.style < at and is_earned(line, forecasts[line.style], allocations[line.style])
    }

    invariant every style in 0..at {
      every pack: Pack {
        copies(lines, style, pack) == allocations[style].packs.count_of(pack)
      }
    }

    lines.append(lines_for(at, forecasts[at], allocation))
  }

  group_by_lane(chain, lines)
}
