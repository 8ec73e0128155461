// Says what each pack is expected to gain, so that no sale is counted twice.
part proofs/gains

import parallel
import ./allocation { Allocation, Pack, received, sent, unreserved_after }
import ./chain { Money }
import ./forecast { Forecast, parts_are_worth_the_whole }

// Packs that complete a run together would each claim the same sales. This cuts their claims, in
// proportion, until they come to no more than the packs bring together.
pub fn share_out(claimed: [Money], together: Money) -> List<Money> {
  require not claimed.is_empty()
  claim result.size == claimed.size
  claim every at, share in result { share <= claimed[at] }
  claim result.sum() == min(claimed.sum(), together)

  // Each of many packs may claim a whole run, so the claims' total needn't fit in a Money.
  if claimed.sum(amount => i128(amount.units)) <= together.units { return copy claimed }

  // A loss stays with its pack, and the rest is split by weight. An odd cent goes to a later pack.
  weights = claimed.map(amount => max(amount.units, 1))
  losses = claimed.map(amount => amount - Money.units(max(amount.units, 1)))
  pool = together - losses.sum()
  prove losses.sum().units + weights.sum() == claimed.sum().units
  prove weights.reversed().sum() == weights.sum()
  prove pool.units < weights.sum()
  parts = pool.split_by_weights(weights.reversed()) else panic("every weight is positive")
  prove every at, part in parts { part.units <= weights.reversed()[at] }
  var shares = parts.reversed()
  for at, loss in losses {
    invariant every i, share in shares {
      share.units <= if i < at { claimed[i].units } else { weights[i] }
    }

    shares[at] += loss
  }

  shares
}

// These amounts are in cents. This is how much more the store should earn from the style once the
// packs have arrived, which is negative for a sender.
spec fn change_at(forecast: Forecast, allocation: Allocation, store: Int) -> Int {
  forecast.value(store, unreserved_after(allocation.style, allocation.packs, store))
    - forecast.value(store, allocation.style.unreserved(store))
}

// How much more the whole chain should earn from the style.
pub spec fn style_gain(forecast: Forecast, allocation: Allocation) -> Int {
  range_list(0, allocation.store_count).sum(store => change_at(forecast, allocation, store))
}

// And from all of its styles.
pub spec fn chain_gain(forecasts: [Forecast], allocations: [Allocation]) -> Int {
  range_list(0, min(forecasts.size, allocations.size))
    .sum(style => style_gain(forecasts[style], allocations[style]))
}

// Returns how much more the chain should earn from the style once all of its packs have arrived.
fn whole_gain_from(forecast: Forecast, allocation: Allocation) -> Money {
  claim result.units == style_gain(forecast, allocation)

  var total: Money = 0
  for store in 0..allocation.store_count {
    (before, after) = (allocation.style.free_at(store), allocation.free_at(store))
    if after != before {
      total += forecast.worth(store, after) - forecast.worth(store, before)
    }
  }

  total
}

// Returns that for all of the styles together. Both lists are by style.
pub fn whole_gain(forecasts: [Forecast], allocations: [Allocation]) -> Money {
  proved require forecasts.size == allocations.size
  claim result.units == chain_gain(forecasts, allocations)

  parallel
    .filled_by(allocations.size, style => whole_gain_from(forecasts[style], allocations[style]))
    .sum()
}

spec fn value_at_home(forecast: Forecast, pack: Pack) -> Int {
  forecast.value(pack.lane.from, pack.counts.map(count => Int(count)))
}

// What the pack adds to its keeper's earnings when all the others arrive, less what it would have
// earned at home.
pub spec fn marginal_gain(
  forecast: Forecast,
  allocation: Allocation,
  keeper: Int,
  pack: Pack,
) -> Int {
  closing = unreserved_after(allocation.style, allocation.packs, keeper)
  without = range_list(0, closing.size).map(size => closing[size] - (pack.counts.get(size) else 0))
  forecast.value(keeper, closing) - forecast.value(keeper, without) - value_at_home(forecast, pack)
}

// What all of a keeper's packs bring.
spec fn joint_gain(forecast: Forecast, allocation: Allocation, keeper: Int, packs: [Pack]) -> Int {
  change_at(forecast, allocation, keeper) - packs.sum(pack => value_at_home(forecast, pack))
}

// Returns the gain of each of `packs`, which are all that `keeper` receives of the style. A pack
// claims what the chain would lose if it alone stayed at home.
pub fn gains_at(
  forecast: Forecast,
  allocation: Allocation,
  keeper: Int,
  packs: [Pack],
) -> List<Money> {
  claim result.size == packs.size
  claim every at, gain in result {
    gain.units <= marginal_gain(forecast, allocation, keeper, packs[at])
  }

  claim result.sum().units == min(
    packs.sum(pack => marginal_gain(forecast, allocation, keeper, pack)),
    joint_gain(forecast, allocation, keeper, packs),
  )

  closing = allocation.free_at(keeper)
  closing_worth = forecast.worth(keeper, closing)
  var together = closing_worth - forecast.worth(keeper, allocation.style.free_at(keeper))
  var claimed = List<Money>()
  for at, pack in packs {
    invariant claimed.size == at
    invariant every i in 0..at {
      claimed[i].units == marginal_gain(forecast, allocation, keeper, packs[i])
    }

    invariant together.units == joint_gain(forecast, allocation, keeper, packs[..at])

    // At home the pack would be all that its sender has, unless a strike has left some there. Then
    // it would earn no more than this.
    at_home = forecast.worth(pack.lane.from, pack.counts.map(count => Int(count)))
    without = List.filled_by(closing.size, size => closing[size] - pack.counts[size])
    claimed.push(closing_worth - forecast.worth(keeper, without) - at_home)
    together -= at_home
  }

  share_out(claimed, together)
}
