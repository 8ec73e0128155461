// Shares out a draft's gain among its packs as a plan would, so that accounts can be kept without
// booking one.
part of draft

// A pack's garments and its share of the gain. Both are negative for one that's taken back.
pub data Credit { lane: Lane, garments: Int, gain: Money }

// This follows `gains_at`, which needs the packs to have been booked.
fn Draft.credits_at(self, forecast: Forecast, keeper: Int) -> List<Credit> {
  lanes = @givers_to(keeper).map(from => Lane { from, to: keeper })
  if lanes.is_empty() { return [] }
  closing = @holdings[keeper]
  var together = closing.worth - closing.opening_worth
  var claimed = List<Money>(), garments = List<Int>()
  for lane in lanes {
    counts = @delivery(lane)?.counts else panic("a giver has a delivery")
    at_home = @worth_with(forecast, lane.from, counts)
    without = List.filled_by(counts.size, size => closing.counts[size] - counts[size])
    claimed.push(closing.worth - @worth_with(forecast, keeper, without) - at_home)
    garments.push(counts.sum())
    together -= at_home
  }

  shares = gains.share_out(claimed, together)
  List.filled_by(lanes.size, at => Credit {
    lane: lanes[at],
    garments: garments[at],
    gain: shares[at],
  })
}

// Returns a credit for each pack.
pub fn Draft.credits(self, forecast: Forecast) -> List<Credit> {
  List.filled_by(@holdings.size, keeper => @credits_at(forecast, keeper)).flat_map(each => each)
}

// Returns how the effect would change the credits.
pub fn Draft.credits_for(self, forecast: Forecast, effect: Effect) -> List<Credit> {
  var revised = copy self
  revised.revise(forecast, effect)
  stores_in(effect.shifts).flat_map(store => {
    former = @credits_at(forecast, store)
    revised.credits_at(forecast, store)
      + former.map(each => Credit { ..each, garments: -each.garments, gain: -each.gain })
  })
}
