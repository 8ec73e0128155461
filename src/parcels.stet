// Combines the styles' packs into parcels, and says what each parcel is expected to gain.
import ./allocation { Allocation, Pack }
import ./chain { Chain, Lane, Money, Rate }
import ./forecast { Forecast }

// One style's part of a parcel.
pub data Line { style: Int, pack: Pack, gain: Money }

pub data Parcel { lane: Lane, rate: Rate, lines: List<Line> }

pub fn Parcel.garments(self) -> Int { @lines.sum(line => line.pack.garments()) }

pub fn Parcel.gain(self) -> Money { @lines.sum(line => line.gain) }

pub fn Parcel.cost(self) -> Money { @rate.per_parcel + @rate.per_garment * @garments() }

pub fn Parcel.profit(self) -> Money { @gain() - @cost() }

pub fn Parcel.is_worth_sending(self) -> Bool { @gain() > @cost() }

// Packs that complete a run together would each claim the same sales. This cuts their claims, in
// proportion, until they come to no more than the packs bring together.
fn share_out(claimed: [Money], together: Money) -> List<Money> {
  require not claimed.is_empty()
  claim result.size == claimed.size
  claim every at, share in result { share <= claimed[at] }
  claim result.sum() == min(claimed.sum(), together)

  // Each of many packs may claim a whole run, so the claims' total needn't fit in a Money.
  if claimed.sum(amount => i128(amount.units)) <= together.units { return copy claimed }

  // A loss stays with its pack, and the rest is split by weight. An odd cent goes to a later pack.
  weights = claimed.map(amount => max(amount.units, 1))
  losses = claimed.map(amount => amount - Money.units(max(amount.units, 1)))
  pool = together - losses.sum()
  prove losses.sum().units + weights.sum() == claimed.sum().units
  prove weights.reversed().sum() == weights.sum()
  prove pool.units < weights.sum()
  parts = pool.split_by_weights(weights.reversed()) else panic("every weight is positive")
  prove every at, part in parts { part.units <= weights.reversed()[at] }
  var shares = parts.reversed()
  for at, loss in losses {
    invariant every i, share in shares {
      share.units <= if i < at { claimed[i].units } else { weights[i] }
    }

    shares[at] += loss
  }

  shares
}

// Returns the gain of each of `packs`, which are all that `keeper` receives of the style. A pack
// claims what the chain would lose if it alone stayed at home.
fn gains_at(forecast: Forecast, allocation: Allocation, keeper: Int, packs: [Pack]) -> List<Money> {
  closing = allocation.free_at(keeper)
  closing_worth = forecast.worth(keeper, closing)
  var together = closing_worth - forecast.worth(keeper, allocation.style.free_at(keeper))
  var claimed = List<Money>()
  for pack in packs {
    // The sender gives up the whole style, so at home the pack would be all that it has.
    at_home = forecast.worth(pack.lane.from, pack.counts.map(count => Int(count)))
    without = List.filled_by(closing.size, size => closing[size] - pack.counts[size])
    claimed.push(closing_worth - forecast.worth(keeper, without) - at_home)
    together -= at_home
  }

  share_out(claimed, together)
}

// Returns a parcel for each lane that has a pack, whether or not it pays. Both lists are by style.
pub fn assemble(chain: Chain, forecasts: [Forecast], allocations: [Allocation]) -> List<Parcel> {
  claim every parcel in result { chain.rates.get(parcel.lane) == parcel.rate }

  var by_lane = Map<Lane, Parcel>()
  for style, allocation in allocations {
    for keeper, packs in allocation.packs.group_by(pack => pack.lane.to) {
      gains = gains_at(forecasts[style], allocation, keeper, packs)
      for at, pack in packs {
        rate = chain.rates.get(pack.lane) else panic("packs go only along lanes that have a rate")
        edit parcel = by_lane.get_or_insert(pack.lane, Parcel { lane: pack.lane, rate, lines: [] })
        parcel.lines.push(Line { style, pack, gain: gains[at] })
      }
    }
  }

  by_lane.values()
}
