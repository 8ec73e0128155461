// One style's plan while the search is working on it: who keeps the style, who gives it up, and
// what would be earned by sending a keeper some more.
import ./allocation { Pack }
import ./chain { Count, Lane, Money }
import ./forecast { Forecast }

// A store that could send garments to a keeper, with the cost for each one.
pub data Source { store: Int, handling: Money }

type Role =
  | absent    // It neither has nor has sold the style, so it isn't sent any.
  | sold_out  // It has nothing to give, but it could be sent a range.
  | broken    // It could give up the style or be sent what it lacks.
  | keeps     // It has a presentable range, and will never lose it.
  | gave_up

// Where some of a giver's garments are going.
type Delivery { keeper: Int, counts: List<Int> }

// `counts` is the store's unreserved garments in each size, after the moves so far.
type Holding { role: Role, counts: List<Int>, worth: Money, deliveries: List<Delivery> = [] }

pub type Draft { holdings: List<Holding> }

// Sends `keeper` all that the givers have. `profit` is before any parcel's fixed cost. If the range
// would still be incomplete, it's only a guide, which supposes that others will supply the rest.
pub data Move { keeper: Int, givers: List<Source>, profit: Money, completes_range: Bool }

fn opening_holding(forecast: Forecast, store: Int) -> Holding {
  style = forecast.style
  counts = style.free_at(store)
  role: Role = if style.is_presentable(counts) {
    :keeps
  } else if style.is_broken(counts) {
    :broken
  } else if style.sold_at(store) > 0 {
    :sold_out
  } else {
    :absent
  }

  Holding { role, counts, worth: forecast.worth(store, counts) }
}

pub fn Draft.new(forecast: Forecast, store_count: Int) -> Draft {
  Draft { holdings: List.filled_by(store_count, store => opening_holding(forecast, store)) }
}

pub fn Draft.can_receive(self, store: Int) -> Bool {
  @holdings[store].role is :sold_out | :broken | :keeps
}

pub fn Draft.can_give(self, store: Int) -> Bool { @holdings[store].role is :broken }

// Returns whether the store has this size, either to keep or to give.
pub fn Draft.has_size(self, store: Int, size: Int) -> Bool { @holdings[store].counts[size] > 0 }

// Works out what it would earn if all of these givers sent the style to `keeper`.
pub fn Draft.trial(self, forecast: Forecast, keeper: Int, givers: [Source]) -> Move {
  var profit = -@holdings[keeper].worth, completes_range = true
  for giver in givers { profit -= @holdings[giver.store].worth }
  for size, item in forecast.style.items {
    var count = @holdings[keeper].counts[size]
    for giver in givers {
      given = @holdings[giver.store].counts[size]
      count += given
      profit -= giver.handling * given
    }

    profit += forecast.worth_in_range(keeper, size, count)
    if item.is_core and count == 0 { completes_range = false }
  }

  Move { keeper, givers, profit, completes_range }
}

// Returns a profitable move that leaves `keeper` with a presentable range, using the sources that
// help.
pub fn Draft.best_move(self, forecast: Forecast, keeper: Int, sources: [Source]) -> Move? {
  if not @can_receive(keeper) { return none }
  givers = sources.filter(source => @can_give(source.store))
  if givers.is_empty() { return none }
  var best = @trial(forecast, keeper, givers)
  if not best.completes_range { return none }
  for dropped in givers {
    if best.givers.size == 1 { break }
    fewer = @trial(forecast, keeper, best.givers.filter(giver => giver != dropped))
    if fewer.completes_range and fewer.profit >= best.profit { best = fewer }
  }

  if best.profit > 0 { best } else { none }
}

pub fn Draft.apply(edit self, forecast: Forecast, move: Move) {
  require move.completes_range

  for giver in move.givers {
    edit holding = @holdings[giver.store]
    counts = replace(edit holding.counts, List.filled(forecast.style.items.size, 0))
    holding.role = :gave_up
    holding.worth = 0
    holding.deliveries.push(Delivery { keeper: move.keeper, counts })
    for size, count in counts { @holdings[move.keeper].counts[size] += count }
  }

  edit receiver = @holdings[move.keeper]
  receiver.role = :keeps
  receiver.worth = forecast.worth(move.keeper, receiver.counts)
}

pub fn Draft.packs(self) -> List<Pack> {
  var packs = List<Pack>()
  for from, holding in @holdings {
    for delivery in holding.deliveries {
      counts = delivery.counts.map(count => Count.of(count) else panic("a store had that many"))
      packs.push(Pack { lane: Lane { from, to: delivery.keeper }, counts })
    }
  }

  packs
}
