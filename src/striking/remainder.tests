import ../forecast
import ../helpers { chain_of, month, partners }
import ../stocktake { total_profit }
import ../search/proposal { propose }

const from_york = Lane { from: 1, to: 0 }

// Returns the plan, and what's left without Hull's parcel.
fn without_hull(york_cost: Str) -> (Plan, Remainder) {
  chain = chain_of(partners, "York,Leeds,{york_cost},0\nHull,Leeds,1,0")
  agreed = propose(chain, month)
  hull = agreed.parcels.first_where(parcel => parcel.lane.from == 2) else panic("Hull sends one")
  forecasts = forecast.for_chain(chain, month)
  var left = Remainder(forecasts, agreed, List.filled(3, Limits {}), Set())
  left.hold(forecasts, hull.lane, hull.lines)
  (agreed, left)
}

test "a line is held back with the one that it needed to complete a run" {
  (agreed, left) = without_hull("1")
  [parcel] = left.parcels_to(0) else panic("York's parcel still goes")
  expect parcel.lane == from_york and parcel.lines.map(line => line.style) == [1]
  expect left.held_from(0).map(line => line.style) == [0, 0]
  expect left.losers.is_empty()
  expect left.disturbance
    == Disturbance { parcels: 3, garments: 5, lost_profit: total_profit(agreed) - parcel.profit() }
}

test "a parcel is a loser once what's left of it only covers its cost" {
  hats = without_hull("1").1.parcels_to(0)[0].gain()
  expect without_hull("{hats}").1.losers == Set.of([from_york])
  expect without_hull("{hats - Money(0.01)}").1.losers.is_empty()
}

test "a struck parcel disturbs as one that's held back does, but its lines can't be restored" {
  chain = chain_of(partners, "York,Leeds,1,0\nHull,Leeds,1,0")
  (agreed, held) = without_hull("1")
  struck = Set.of([Lane { from: 2, to: 0 }])
  left = Remainder(forecast.for_chain(chain, month), agreed, List.filled(3, Limits {}), struck)
  expect left.disturbance == held.disturbance and left.parcels_to(0) == held.parcels_to(0)
  expect left.held_from(0).map(line => (line.pack.lane, line.style)) == [(from_york, 0)]
}
