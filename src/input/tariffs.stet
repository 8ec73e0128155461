// The rules for which rows of costs.csv apply to a lane, and what rate that gives it.
import ../chain { Lane, Rate }

// A row of costs.csv either gives a rate or says that no parcel may go that way.
pub type Tariff = open(Rate) | closed

fn dearer(a: Tariff, b: Tariff) -> Tariff {
  (:open(first), :open(second)) = (a, b) else return :closed
  :open(Rate {
    per_parcel: max(first.per_parcel, second.per_parcel),
    per_garment: max(first.per_garment, second.per_garment),
  })
}

// The most exact row applies. A key of none stands for every store.
fn tariff_for(tariffs: Map<(Int?, Int?), Tariff>, lane: Lane) -> Tariff {
  claim follows(if result is :open(rate) { rate } else { none }, rows_for(tariffs, lane))

  if tariffs.get((lane.from, lane.to)) is some(exact) { return exact }
  match (tariffs.get((lane.from, none)), tariffs.get((none, lane.to))) {
    (some(outward), some(inward)) => dearer(outward, inward)
    (some(only), none) | (none, some(only)) => only
    (none, none) => tariffs.get((none, none)) else :closed
  }
}

// The rows that apply to a lane: its own, or else those for either of its stores, or else `*,*`.
spec fn rows_for(tariffs: Map<(Int?, Int?), Tariff>, lane: Lane) -> [Tariff] {
  if tariffs.get((lane.from, lane.to)) is some(exact) { return [exact] }
  match (tariffs.get((lane.from, none)), tariffs.get((none, lane.to)), tariffs.get((none, none))) {
    (some(outward), some(inward), _) => [outward, inward]
    (some(only), none, _) | (none, some(only), _) | (none, none, some(only)) => [only]
    (none, none, none) => []
  }
}

// There's a rate just if some row applies and none forbids it. Each cost is the rows' highest.
spec fn follows(rate: Rate?, rows: [Tariff]) -> Bool {
  charged = rate else return rows.is_empty() or rows.has(:closed)
  rows.all(
    row => row is :open(given)
      and given.per_parcel <= charged.per_parcel
      and given.per_garment <= charged.per_garment
  )
    and rows.any(row => row is :open(given) and given.per_parcel == charged.per_parcel)
    and rows.any(row => row is :open(given) and given.per_garment == charged.per_garment)
}

pub fn rates_for(tariffs: Map<(Int?, Int?), Tariff>, store_count: Size) -> Map<Lane, Rate> {
  claim every lane: Lane {
    if 0 <= lane.from < store_count and 0 <= lane.to < store_count and lane.from != lane.to {
      follows(result.get(lane), rows_for(tariffs, lane))
    } else {
      not result.has(lane)
    }
  }

  var rates = Map<Lane, Rate>()
  for from in 0..store_count {
    for to in 0..store_count {
      invariant has_rates_before(rates, tariffs, store_count, from, to)

      lane = Lane { from, to }
      if from != to and tariff_for(tariffs, lane) is :open(rate) { rates[lane] = rate }
    }
  }

  rates
}

// Says that the lanes before this one are done, and that no other has a rate.
spec fn has_rates_before(
  rates: Map<Lane, Rate>,
  tariffs: Map<(Int?, Int?), Tariff>,
  store_count: Int,
  from: Int,
  to: Int,
) -> Bool {
  every lane: Lane {
    is_done = 0 <= lane.from
      and 0 <= lane.to < store_count
      and (lane.from < from or (lane.from == from and lane.to < to))
    if is_done and lane.from != lane.to {
      follows(rates.get(lane), rows_for(tariffs, lane))
    } else {
      not rates.has(lane)
    }
  }
}
