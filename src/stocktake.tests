// Works out what a plan leaves in the stores, from its lines alone and by the plain model.
import ./chain { Chain, Lane, Money, Price }
import ./helpers { Load, is_allowed, subsets }
import ./limits { Limits }
import ./model { Market, has_core_sizes }
import ./parcels { Line }
import ./plan { Plan }

pub fn lines_of(made: Plan) -> List<Line> { made.parcels.flat_map(parcel => parcel.lines) }

pub fn loads_of(sent: [Line]) -> List<Load> {
  sent.map(line => Load { lane: line.pack.lane, garments: line.pack.counts.sum(n => Int(n)) })
}

// Returns the profit in the summary's Total row.
pub fn total_profit(made: Plan) -> Money { made.parcels.sum(parcel => parcel.profit()) }

// The store's unreserved garments of the style, once these lines have gone.
pub fn run_after(chain: Chain, sent: [Line], style: Int, store: Int) -> List<Int> {
  var counts = chain.styles[style].items.map(
    item => Int(item.stock[store].on_hand - item.stock[store].reserved)
  )
  for line in sent.filter(line => line.style == style) {
    for size, count in line.pack.counts {
      if line.pack.lane.from == store { counts[size] -= count }
      if line.pack.lane.to == store { counts[size] += count }
    }
  }

  counts
}

pub fn chain_worth(market: Market, sent: [Line]) -> Money {
  var total: Money = 0
  for style in 0..market.chain.styles.size {
    for store in 0..market.chain.stores.size {
      total += market.worth(style, store, run_after(market.chain, sent, style, store))
    }
  }

  total
}

// What a store's whole broken run would add at another, less handling.
pub data Leftover { style: Int, garments: Int, profit: Money }

// Returns one for each style that the plan leaves alone at both of the lane's stores, so that
// sending it would change no other parcel's gain.
pub fn leftovers(market: Market, sent: [Line], lane: Lane) -> List<Leftover> {
  chain = market.chain
  var found = List<Leftover>()
  for at, style in chain.styles {
    (given, held) = (run_after(chain, [], at, lane.from), run_after(chain, [], at, lane.to))
    if given != run_after(chain, sent, at, lane.from) { continue }
    if held != run_after(chain, sent, at, lane.to) { continue }
    if held.sum() == 0 and style.items.all(item => item.sold[lane.to] == 0) { continue }
    joined = List.filled_by(held.size, size => held[size] + given[size])
    if given.sum() == 0 or has_core_sizes(style, given) { continue }
    if not has_core_sizes(style, joined) { continue }
    gain = market.worth(at, lane.to, joined)
      - market.worth(at, lane.to, held)
      - market.worth(at, lane.from, given)
    profit = gain - chain.rates[lane].per_garment * given.sum()
    found.push(Leftover { style: at, garments: given.sum(), profit })
  }

  found
}

// Checks that no set of leftovers would both fit and pay, in a parcel that's going or in a new one.
pub fn expect_nothing_left(
  market: Market,
  made: Plan,
  max_parcels: Int?,
  min_profit: Price,
  limits: [Limits] = [],
) {
  sent = lines_of(made)
  loads = loads_of(sent)
  for lane, rate in market.chain.rates {
    for added in subsets(leftovers(market, sent, lane))[1..] {
      more = Load { lane, garments: added.sum(each => each.garments) }
      if not is_allowed(loads + [more], limits) { continue }
      profit = added.sum(each => each.profit)
      if loads.any(load => load.lane == lane) {
        expect profit <= 0
      } else if made.parcels.size != max_parcels {
        expect profit <= rate.per_parcel or profit - rate.per_parcel < min_profit
      }
    }
  }
}
