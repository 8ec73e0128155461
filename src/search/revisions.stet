// Ways to take back or redirect what a draft sends, even at a loss, so that stores keep their
// limits. Each leaves every receiver with a presentable range, and every giver with all or nothing.
part of draft

pub type Revision =
  | withdraw(giver: Int)  // The giver keeps its run after all.
  | drop(Lane)  // The pack goes with another of its giver's, or stays at home.
  | redirect(Lane, to: Int, handling: Money)  // The pack goes to another keeper.
  | divert(Lane, size: Int, to: Int, handling: Money)  // One garment of it does.
  // Some do, or what `to` lacks if that's more.
  | split(Lane, garments: Int, to: Int, handling: Money)
  | send(Source, to: Int)          // A broken run goes to a keeper.
  | join(Source, Source, to: Int)  // Two do.

// Garments of the giver's that go to `to` in place of `from`. Either may be the giver itself.
data Shift { giver: Source, from: Int, to: Int, counts: List<Int> }

// What a revision comes to. `profit` is before any parcel's fixed cost.
pub type Effect { shifts: List<Shift>, pub readonly flows: List<Flow>, pub readonly profit: Money }

fn Draft.delivery(self, lane: Lane) -> read Delivery? {
  @holdings[lane.from].deliveries.first_where(each => each.keeper == lane.to)
}

// Sends a delivery along with one that its giver makes to a store that isn't `barred`, or else
// home.
fn Draft.fall_back(self, store: Int, delivery: Delivery, barred: [Int]) -> Shift {
  other = @holdings[store].deliveries.first_where(each => not barred.has(each.keeper))
  Shift {
    giver: Source { store, handling: other?.handling else 0 },
    from: delivery.keeper,
    to: other?.keeper else store,
    counts: delivery.counts,
  }
}

pub fn Draft.garments_along(self, lane: Lane) -> Int { @delivery(lane)?.counts.sum() else 0 }

// Picks garments of the lane's pack for `to`: one in each core size that it lacks, and then those
// that it would do best with, up to this many. Returns none if the pack's keeper can't spare them.
fn Draft.portion(self, forecast: Forecast, lane: Lane, to: Int, garments: Int) -> List<Int>? {
  (pack, held, own) =
    ((try @delivery(lane)).counts, @holdings[lane.to].counts, @holdings[to].counts)
  items = forecast.style.items
  spare = List.filled_by(
    pack.size,
    size => min(pack[size], held[size] - (if items[size].is_core { 1 } else { 0 })),
  )
  var counts =
    List.filled_by(pack.size, size => if items[size].is_core and own[size] == 0 { 1 } else { 0 })
  sizes = List.filled_by(pack.size, size => size)
  if garments <= 0 or garments > spare.sum() or sizes.any(size => counts[size] > spare[size]) {
    return none
  }

  while counts.sum() < garments {
    size = try sizes.filter(each => counts[each] < spare[each]).max_by(each => {
      forecast.worth_of_last(to, each, own[each] + counts[each] + 1)
        - forecast.worth_of_last(lane.to, each, held[each] - counts[each])
    })

    // One at a time would be slow for deep stock.
    counts[size] += min(spare[size] - counts[size], (garments - counts.sum()).ceil_div(4))
  }

  counts
}

// Returns none if the draft has changed so that the revision makes no sense.
fn Draft.first_shifts(self, forecast: Forecast, revision: Revision) -> List<Shift>? {
  match revision {
    :withdraw(giver) => {
      keepers = @keepers_of(giver)
      if keepers.is_empty() { return none }
      @holdings[giver].deliveries.map(delivery => @fall_back(giver, delivery, keepers))
    }
    :drop(lane) => [@fall_back(lane.from, try @delivery(lane), [lane.to])]
    :redirect(lane, to, handling) => {
      if to == lane.to or not @can_receive(to) { return none }
      counts = (try @delivery(lane)).counts
      [Shift { giver: Source { store: lane.from, handling }, from: lane.to, to, counts }]
    }
    :divert(lane, size, to, handling) => {
      if to == lane.to or @holdings[to].role is not :keeps { return none }
      pack = (try @delivery(lane)).counts
      if pack[size] == 0 or @holdings[lane.to].counts[size] == 1 { return none }
      counts = List.filled_by(pack.size, each => if each == size { 1 } else { 0 })
      [Shift { giver: Source { store: lane.from, handling }, from: lane.to, to, counts }]
    }
    :split(lane, garments, to, handling) => {
      if to == lane.to or not @can_receive(to) { return none }
      counts = try @portion(forecast, lane, to, garments)
      [Shift { giver: Source { store: lane.from, handling }, from: lane.to, to, counts }]
    }
    :join(a, b, to) => {
      if a.store == b.store { return none }
      (try @first_shifts(forecast, :send(a, to))) + (try @first_shifts(forecast, :send(b, to)))
    }
    :send(giver, to) => {
      if @holdings[giver.store].role is not :broken or not @can_receive(to) { return none }
      [Shift { giver, from: giver.store, to, counts: @holdings[giver.store].counts }]
    }
  }
}

fn Draft.counts_after(self, shifts: [Shift], store: Int) -> List<Int> {
  var counts = copy @holdings[store].counts
  for shift in shifts {
    for size, count in shift.counts {
      if shift.from == store { counts[size] -= count }
      if shift.to == store { counts[size] += count }
    }
  }

  counts
}

// Returns none if a store would be sent garments that leave it broken.
fn Draft.shifts_for(self, forecast: Forecast, revision: Revision) -> List<Shift>? {
  style = forecast.style
  var shifts = try @first_shifts(forecast, revision), spoiled = List<Int>()
  for shift in shifts {
    home = shift.giver.store
    if shift.to != home and not style.is_presentable(@counts_after(shifts, shift.to)) {
      return none
    }

    if shift.from != home and not style.is_presentable(@counts_after(shifts, shift.from)) {
      spoiled.push(shift.from)
    }
  }

  // A keeper whose range has been spoiled can't be sent the rest of it either.
  if spoiled.is_empty() { return shifts }
  first_giver = shifts[0].giver.store
  for giver, holding in @holdings {
    for delivery in holding.deliveries {
      if giver != first_giver and spoiled.has(delivery.keeper) {
        shifts.push(@fall_back(giver, delivery, spoiled))
      }
    }
  }

  shifts
}

fn stores_in(shifts: [Shift]) -> List<Int> {
  var stores = List<Int>()
  for shift in shifts {
    stores.push_unique(shift.from)
    stores.push_unique(shift.to)
  }

  stores
}

// Returns none if the revision can't be made.
pub fn Draft.effect_of(self, forecast: Forecast, revision: Revision) -> Effect? {
  shifts = try @shifts_for(forecast, revision)
  var flows = List<Flow>()
  var profit = stores_in(shifts).sum(
    store => @worth_with(forecast, store, @counts_after(shifts, store)) - @holdings[store].worth
  )
  for shift in shifts {
    (from, garments) = (shift.giver.store, shift.counts.sum())
    former = Lane { from, to: shift.from }
    if @delivery(former) is some(delivery) {
      flows.push(Flow { lane: former, garments: -garments })
      profit += delivery.handling * garments
    }

    if shift.to != from {
      flows.push(Flow { lane: Lane { from, to: shift.to }, garments })
      profit -= shift.giver.handling * garments
    }
  }

  Effect { shifts, flows, profit }
}

// The effect has to be one that was worked out for the draft as it is now.
pub fn Draft.revise(edit self, forecast: Forecast, effect: Effect) {
  @shift(forecast, effect.shifts)
}

fn Draft.shift(edit self, forecast: Forecast, shifts: [Shift]) {
  for shift in shifts {
    home = shift.giver.store
    for size, count in shift.counts {
      if count == 0 { continue }
      if shift.from == home {
        @holdings[home].counts[size] -= count
      } else {
        @recall(Diversion { giver: shift.giver, holder: shift.from, size, count })
      }

      if shift.to == home {
        @holdings[home].counts[size] += count
      } else {
        @deliver(shift.giver, shift.to, size, count)
      }
    }
  }

  for store in stores_in(shifts) {
    edit holding = @holdings[store]
    holding.role = if holding.deliveries.is_empty() {
      role_with(forecast.style, store, holding.counts)
    } else {
      :gave_up
    }

    @revalue(forecast, store)
  }
}

// Returns the size in which a keeper would least miss one of a pack's garments, if it can spare
// one.
pub fn Draft.spare_size(self, forecast: Forecast, lane: Lane) -> Int? {
  (pack, held) = ((try @delivery(lane)).counts, @holdings[lane.to].counts)
  List
    .filled_by(pack.size, size => size)
    .filter(size => pack[size] > 0 and held[size] > 1)
    .min_by(size => forecast.worth_of_last(lane.to, size, held[size]))
}

// Returns the cheaper way to take the draft's pack off the lane, if it has one.
pub fn Draft.removal(self, forecast: Forecast, lane: Lane) -> Effect? {
  dropped = try @effect_of(forecast, :drop(lane))
  if @holdings[lane.from].deliveries.size == 1 { return dropped }
  withdrawn = try @effect_of(forecast, :withdraw(lane.from))
  if dropped.profit >= withdrawn.profit { dropped } else { withdrawn }
}
