// One style's plan while the search is working on it: who keeps the style, who gives it up, and
// what would be earned by sending a keeper some more.
part credits, gluts, revisions

import ../allocation { Pack }
import ../chain { Chain, Count, Lane, Money, Style }
import ../forecast { Forecast }
import ../gains
import ../ledger { Flow }
import ./knapsack { Piece }

// A store that could send garments to a keeper, with the cost for each one.
pub data Source { store: Int, handling: Money }

// A lane as its sender sees it.
pub data Outlet { to: Int, handling: Money, fixed_cost: Money }

type Role =
  | absent    // It neither has nor has sold the style, so it isn't sent any.
  | sold_out  // It has nothing to give, but it could be sent a range.
  | broken    // It could give up the style or be sent what it lacks.
  | keeps     // It has a presentable range, which no move takes away.
  | gave_up   // All of its garments are going to keepers, though which ones may still change.

// Where some of a giver's garments are going.
type Delivery { keeper: Int, handling: Money, counts: List<Int> }

// `counts` is the store's unreserved garments in each size, after the moves so far.
// `opening_worth` is what they were worth before any.
type Holding {
  role: Role,
  counts: List<Int>,
  worth: Money,
  opening_worth: Money,
  deliveries: List<Delivery> = [],
}

pub type Draft { holdings: List<Holding> }

// Garments that `giver` was to send to `holder`, and sends to a move's keeper instead.
pub data Diversion { giver: Source, holder: Int, size: Int, count: Int }

// Sends garments from the givers to `keeper`. `profit` is before any parcel's fixed cost. If the
// range would still be incomplete, it's only a guide, which supposes that others will supply the
// rest.
pub data Move {
  keeper: Int,
  givers: List<Source>,
  diversions: List<Diversion>,
  profit: Money,
  completes_range: Bool,
}

// Returns the role of a store that sends none of the style.
fn role_with(style: Style, store: Int, counts: [Int]) -> Role {
  if style.is_presentable(counts) {
    :keeps
  } else if style.is_broken(counts) {
    :broken
  } else if style.sold_at(store) > 0 {
    :sold_out
  } else {
    :absent
  }
}

fn opening_holding(forecast: Forecast, store: Int) -> Holding {
  counts = forecast.style.free_at(store)
  role = role_with(forecast.style, store, counts)
  worth = forecast.worth(store, counts)
  Holding { role, counts, worth, opening_worth: worth }
}

pub fn Draft.new(forecast: Forecast, store_count: Int) -> Draft {
  Draft { holdings: List.filled_by(store_count, store => opening_holding(forecast, store)) }
}

pub fn Draft.can_receive(self, store: Int) -> Bool {
  @holdings[store].role is :sold_out | :broken | :keeps
}

pub fn Draft.can_give(self, store: Int) -> Bool { @holdings[store].role is :broken | :gave_up }

pub fn Draft.keepers_of(self, giver: Int) -> List<Int> {
  @holdings[giver].deliveries.map(delivery => delivery.keeper)
}

pub fn Draft.givers_to(self, keeper: Int) -> List<Int> {
  var givers = List<Int>()
  if @holdings[keeper].role is not :keeps { return givers }
  for giver, holding in @holdings {
    if holding.deliveries.any(delivery => delivery.keeper == keeper) { givers.push(giver) }
  }

  givers
}

// Returns whether the store has this size, either to keep or to give.
pub fn Draft.has_size(self, store: Int, size: Int) -> Bool {
  holding = @holdings[store]
  holding.counts[size] > 0 or holding.deliveries.any(delivery => {
    delivery.counts[size] > 0 and @holdings[delivery.keeper].counts[size] > 1
  })
}

// Returns what `keeper` would have in each size, with all that these stores could still give up.
pub fn Draft.pooled(self, keeper: Int, sources: [Source]) -> List<Int> {
  var counts = copy @holdings[keeper].counts
  for source in sources {
    if not @can_give(source.store) { continue }
    for size, count in @holdings[source.store].counts { counts[size] += count }
  }

  counts
}

// A garment that could go to another keeper, with what that would lose.
data Spare { diversion: Diversion, loss: Money }

// Finds the garment of this size that its present keeper would miss least, apart from those that
// are already `taken`. A keeper's last garment in a core size is never spare.
fn Draft.cheapest_spare(
  self,
  forecast: Forecast,
  givers: [Source],
  keeper: Int,
  size: Int,
  taken: [Diversion],
) -> Spare? {
  var cheapest: Spare? = none
  for giver in givers {
    for delivery in @holdings[giver.store].deliveries {
      holder = delivery.keeper
      if holder == keeper or delivery.counts[size] == 0 { continue }
      var held = @holdings[holder].counts[size], left = delivery.counts[size]
      for earlier in taken {
        if earlier.size != size or earlier.holder != holder { continue }
        held -= earlier.count
        if earlier.giver == giver { left -= earlier.count }
      }

      if left == 0 or (held == 1 and forecast.style.items[size].is_core) { continue }
      loss = forecast.worth_of_last(holder, size, held) + giver.handling - delivery.handling
      if cheapest is some(rival) and rival.loss <= loss { continue }
      cheapest = Spare { diversion: Diversion { giver, holder, size, count: 1 }, loss }
    }
  }

  cheapest
}

fn add_diversion(edit diversions: List<Diversion>, more: Diversion) {
  if edit diversions.first_where(each => Diversion { ..each, count: more.count } == more)
      is some(same) {
    same.count += more.count
  } else {
    diversions.push(more)
  }
}

// Works out what it would earn if all of these givers sent the style to `keeper`. One that still
// has the style sends all of it. One that has given it up redirects the garments that `keeper`
// needs for its range, or would earn more with.
pub fn Draft.trial(self, forecast: Forecast, keeper: Int, givers: [Source]) -> Move {
  var profit = -@holdings[keeper].worth, completes_range = true, diversions = List<Diversion>()
  for giver in givers { profit -= @holdings[giver.store].worth }
  for size, item in forecast.style.items {
    var count = @holdings[keeper].counts[size]
    for giver in givers {
      given = @holdings[giver.store].counts[size]
      count += given
      profit -= giver.handling * given
    }

    while @cheapest_spare(forecast, givers, keeper, size, diversions) is some(spare) {
      is_needed = item.is_core and count == 0
      if not is_needed and forecast.worth_of_last(keeper, size, count + 1) <= spare.loss { break }
      add_diversion(edit diversions, spare.diversion)
      count += 1
      profit -= spare.loss
    }

    profit += forecast.worth_in_range(keeper, size, count)
    if item.is_core and count == 0 { completes_range = false }
  }

  Move { keeper, givers, diversions, profit, completes_range }
}

// Returns a profitable move that leaves `keeper` with a presentable range, using the sources that
// help.
pub fn Draft.best_move(self, forecast: Forecast, keeper: Int, sources: [Source]) -> Move? {
  if not @can_receive(keeper) { return none }
  givers = sources.filter(source => @can_give(source.store))
  if givers.is_empty() { return none }
  var best = @trial(forecast, keeper, givers)
  if not best.completes_range { return none }
  for dropped in givers {
    if best.givers.size == 1 { break }
    fewer = @trial(forecast, keeper, best.givers.filter(giver => giver != dropped))
    if fewer.completes_range and fewer.profit >= best.profit { best = fewer }
  }

  if best.profit > 0 { best } else { none }
}

// Returns a profitable move between two stores that no other move involves. It can't change what
// any other pack gains.
pub fn Draft.lone_move(self, forecast: Forecast, keeper: Int, source: Source) -> Move? {
  if @holdings[source.store].role is not :broken { return none }
  if @holdings[keeper].counts != forecast.style.free_at(keeper) { return none }
  @best_move(forecast, keeper, [source])
}

// Returns the whole run that goes or could go between two stores that no other move involves, even
// at a loss. One that isn't going is left out if it has more than `max_garments`.
pub fn Draft.lone_pack(
  self,
  forecast: Forecast,
  keeper: Int,
  source: Source,
  max_garments: Int?,
) -> Piece? {
  giver = @holdings[source.store]
  if giver.role is :broken {
    garments = giver.counts.sum()
    if garments > (max_garments else garments) or not @can_receive(keeper) { return none }
    if not @has_only(forecast.style, keeper, 0) { return none }
    move = @trial(forecast, keeper, [source])
    return if move.completes_range {
      Piece { garments, profit: move.profit, is_in: false }
    } else {
      none
    }
  }

  [delivery] = giver.deliveries else return none
  garments = delivery.counts.sum()
  if delivery.keeper != keeper or not @has_only(forecast.style, keeper, garments) { return none }
  effect = try @effect_of(forecast, :withdraw(source.store))
  Piece { garments, profit: -effect.profit, is_in: true }
}

// Returns whether a store that sends none of the style is sent just this many garments of it.
fn Draft.has_only(self, style: Style, store: Int, received: Int) -> Bool {
  @holdings[store].counts.sum() == style.items.sum(item => Int(item.stock[store].free())) + received
}

// Returns what the move would change in each parcel.
pub fn Draft.flows(self, move: Move) -> List<Flow> {
  var flows = move.givers.map(giver => {
    diverted = move.diversions.sum(each => if each.giver == giver { each.count } else { 0 })
    garments = @holdings[giver.store].counts.sum() + diverted
    Flow { lane: Lane { from: giver.store, to: move.keeper }, garments }
  })

  for each in move.diversions {
    flows.push(Flow {
      lane: Lane { from: each.giver.store, to: each.holder },
      garments: -each.count,
    })
  }

  flows
}

// Adds garments to what `giver` sends to `keeper`.
fn Draft.deliver(edit self, giver: Source, keeper: Int, size: Int, count: Int) {
  @holdings[keeper].counts[size] += count
  edit holding = @holdings[giver.store]
  if edit holding.deliveries.first_where(each => each.keeper == keeper) is some(delivery) {
    delivery.counts[size] += count
  } else {
    counts = List.filled_by(holding.counts.size, each => if each == size { count } else { 0 })
    holding.deliveries.push(Delivery { keeper, handling: giver.handling, counts })
  }
}

// Takes a diversion's garments away from the keeper that was to have them.
fn Draft.recall(edit self, diversion: Diversion) {
  @holdings[diversion.holder].counts[diversion.size] -= diversion.count
  edit deliveries = @holdings[diversion.giver.store].deliveries
  edit delivery = deliveries.first_where(each => each.keeper == diversion.holder)
    else panic("a move is applied to the draft that it was tried on")
  delivery.counts[diversion.size] -= diversion.count
  deliveries.retain(each => each.counts.any(count => count > 0))
}

// A broken run is slow to value, and the one that's asked about is usually the store's own.
fn Draft.worth_with(self, forecast: Forecast, store: Int, counts: [Int]) -> Money {
  for size, item in forecast.style.items {
    if counts[size] != item.stock[store].free() { return forecast.worth(store, counts) }
  }

  @holdings[store].opening_worth
}

fn Draft.revalue(edit self, forecast: Forecast, store: Int) {
  @holdings[store].worth = @worth_with(forecast, store, @holdings[store].counts)
}

pub fn Draft.apply(edit self, forecast: Forecast, move: Move) {
  require move.completes_range

  for giver in move.givers {
    for size in 0..forecast.style.items.size {
      count = replace(edit @holdings[giver.store].counts[size], 0)
      if count > 0 { @deliver(giver, move.keeper, size, count) }
    }

    @holdings[giver.store].role = :gave_up
    @revalue(forecast, giver.store)
  }

  for diversion in move.diversions {
    @recall(diversion)
    @deliver(diversion.giver, move.keeper, diversion.size, diversion.count)
    @revalue(forecast, diversion.holder)
  }

  @holdings[move.keeper].role = :keeps
  @revalue(forecast, move.keeper)
}

// Returns the draft that has these packs, which have to be all of a plan's for the style.
pub fn Draft.with_packs(forecast: Forecast, chain: Chain, packs: [Pack]) -> Draft {
  var draft = Draft(forecast, chain.stores.size)
  shifts = packs.map(pack => Shift {
    giver: Source { store: pack.lane.from, handling: chain.rates[pack.lane].per_garment },
    from: pack.lane.from,
    to: pack.lane.to,
    counts: pack.counts.map(count => Int(count)),
  })

  draft.shift(forecast, shifts)
  draft
}

pub fn Draft.packs(self) -> List<Pack> {
  var packs = List<Pack>()
  for from, holding in @holdings {
    for delivery in holding.deliveries {
      counts = delivery.counts.map(count => Count.of(count) else panic("a store had that many"))
      packs.push(Pack { lane: Lane { from, to: delivery.keeper }, counts })
    }
  }

  packs
}

// Returns what the chain earns from the style under this draft, less the cost of handling.
pub fn Draft.net_worth(self) -> Money {
  @holdings.sum(holding => {
    holding.worth - holding.deliveries.sum(delivery => delivery.handling * delivery.counts.sum())
  })
}

// Returns what the draft adds to that.
pub fn Draft.profit(self) -> Money {
  @net_worth() - @holdings.sum(holding => holding.opening_worth)
}

pub fn Draft.set_handling(edit self, handling: fn(Lane) -> Money) {
  for from, edit holding in @holdings {
    for edit delivery in holding.deliveries {
      delivery.handling = handling(Lane { from, to: delivery.keeper })
    }
  }
}

// Returns the garments in each pack.
pub fn Draft.sent(self) -> List<Flow> {
  var flows = List<Flow>()
  for from, holding in @holdings {
    for delivery in holding.deliveries {
      flows.push(Flow { lane: Lane { from, to: delivery.keeper }, garments: delivery.counts.sum() })
    }
  }

  flows
}
