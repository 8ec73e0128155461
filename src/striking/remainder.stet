// What's left of an agreed plan while lines are being held back from its parcels. A line's gain
// depends only on what its own store is sent, so a change is worked out for that store alone.
import ../allocation { Allocation }
import ../chain { Lane, Money, Price }
import ../forecast { Forecast }
import ../ledger { Flow, Ledger }
import ../limits { Limits }
import ../parcels { Line, Parcel, lines_for }
import ../plan { Plan }

// How far a remainder is from the agreed plan. Less is better, and an earlier field counts first.
// `parcels` is counted by `parcels_changed`.
pub data Disturbance { parcels: Int = 0, garments: Int = 0, lost_profit: Money = 0 }

pub Disturbance is Ordered

// Counts a parcel once if it changes, and twice if it no longer goes. Both numbers are garments.
pub fn parcels_changed(agreed: Int, going: Int) -> Int {
  if going == 0 { 2 } else if going < agreed { 1 } else { 0 }
}

// A parcel as it was agreed, and what's left of it, which has no lines if it doesn't go.
pub data Versions { agreed: Frozen<Parcel>, left: Parcel, is_struck: Bool }

fn Versions.disturbance(self) -> Disturbance {
  (agreed, going) = (@agreed.garments(), @left.garments())
  Disturbance {
    parcels: parcels_changed(agreed, going),
    garments: agreed - going,
    lost_profit: @agreed.profit() - (if @left.lines.is_empty() { 0 } else { @left.profit() }),
  }
}

// `inbound` has the parcels to each store, and a copy shares those that it doesn't change. `losers`
// has the parcels that would still go, but aren't worth sending. The ledger counts only garments.
pub type Remainder {
  pub readonly min_profit: Price,
  pub readonly inbound: List<Frozen<List<Versions>>>,
  pub readonly ledger: Ledger,
  pub readonly losers: Set<Lane> = Set(),
  pub readonly disturbance: Disturbance = Disturbance {},
}

// Returns the plan without the parcels along the `struck` lanes, or the lines that needed them to
// complete a run. `limits` is by store.
pub fn Remainder.new(
  forecasts: [Forecast],
  agreed: Plan,
  limits: [Limits],
  struck: Set<Lane>,
) -> Remainder {
  var inbound = limits.map(_ => List<Versions>()), ledger = Ledger(limits.size)
  ledger.set_limits(limits)
  for parcel in agreed.parcels {
    ledger.add([Flow { lane: parcel.lane, garments: parcel.garments() }])
    is_struck = struck.has(parcel.lane)
    inbound[parcel.lane.to].push(Versions { agreed: Frozen.of(parcel), left: parcel, is_struck })
  }

  shared = inbound.map(each => Frozen.of(each))
  var left = Remainder { min_profit: agreed.min_profit, inbound: shared, ledger }
  for parcel in agreed.parcels {
    if struck.has(parcel.lane) { left.hold(forecasts, parcel.lane, parcel.lines) }
  }

  left
}

// Returns the parcels that still go to the store.
pub fn Remainder.parcels_to(self, store: Int) -> List<Parcel> {
  @inbound[store].filter_map(each => if each.left.lines.is_empty() { none } else { each.left })
}

pub fn Remainder.senders_to(self, store: Int) -> List<Int> {
  @inbound[store].filter_map(each => if each.left.lines.is_empty() {
    none
  } else {
    each.left.lane.from
  })
}

// Returns the agreed lines that are held back from the store. Struck parcels' lines aren't among
// them, since those can never be restored.
pub fn Remainder.held_from(self, store: Int) -> List<Line> {
  @inbound[store].flat_map(each => {
    if each.is_struck { return [] }
    going = Set.of(each.left.lines.map(line => line.style))
    each.agreed.lines.filter(line => not going.has(line.style))
  })
}

// Returns the lines that take one style to one store, with the gains that they have by themselves.
// If they'd leave its run broken, none of them can go.
fn rebooked(forecast: Forecast, store_count: Size, lines: [Line]) -> List<Line> {
  allocation = Allocation(forecast.style, store_count, lines.map(line => line.pack)) catch e {
    if e is :stays_broken { return [] }
    panic("taking packs out of a plan breaks no other rule: {e}")
  }

  lines_for(lines[0].style, forecast, allocation)
}

fn Remainder.record(edit self, before: Versions, after: Versions) {
  (was, now) = (before.disturbance(), after.disturbance())
  @ledger.add([Flow { lane: after.left.lane, garments: was.garments - now.garments }])
  @disturbance.parcels += now.parcels - was.parcels
  @disturbance.garments += now.garments - was.garments
  @disturbance.lost_profit += now.lost_profit - was.lost_profit
  if after.left.lines.is_empty() or after.left.is_worth_sending(@min_profit) {
    _ = @losers.swap_remove(after.left.lane)
  } else {
    _ = @losers.add(after.left.lane)
  }
}

// Of these styles, sends the store just the `wanted` lines that leave it a presentable range.
fn Remainder.resend(
  edit self,
  forecasts: [Forecast],
  store: Int,
  styles: Set<Int>,
  wanted: [Line],
) {
  fresh = wanted
    .group_by(line => line.style)
    .map((style, lines) => rebooked(forecasts[style], @inbound.size, lines))
    .flat_map(lines => lines)
  var revised = List<Versions>()
  for before in copy @inbound[store].value {
    lines = before.left.lines.filter(line => not styles.has(line.style))
      + fresh.filter(line => line.pack.lane == before.left.lane)
    after = Versions { ..before, left: Parcel { ..before.left, lines } }
    @record(before, after)
    revised.push(after)
  }

  @inbound[store] = Frozen.of(revised)
}

// Counts the parcels that aren't worth sending, and the stores that are over their room.
pub fn Remainder.faults(self) -> Int { @losers.size + @ledger.stores_over().size }

// Returns whether the remainder keeps every rule, and so can be a plan.
pub fn Remainder.is_sound(self) -> Bool { @faults() == 0 }

pub fn Remainder.is_better(self, best: Remainder?) -> Bool {
  best is not some(rival) or @disturbance < rival.disturbance
}

fn Remainder.lines_to(self, store: Int, styles: Set<Int>) -> List<Line> {
  @inbound[store].flat_map(each => each.left.lines.filter(line => styles.has(line.style)))
}

// Holds back these lines of the lane's parcel, and any others that needed them to complete a run.
pub fn Remainder.hold(edit self, forecasts: [Forecast], lane: Lane, lines: [Line]) {
  styles = Set.of(lines.map(line => line.style))
  others = @lines_to(lane.to, styles).filter(line => line.pack.lane != lane)
  @resend(forecasts, lane.to, styles, others)
}

// Sends these held lines, which are all for one store, if they'd leave it a presentable range.
pub fn Remainder.restore(edit self, forecasts: [Forecast], lines: [Line]) {
  (store, styles) = (lines[0].pack.lane.to, Set.of(lines.map(line => line.style)))
  @resend(forecasts, store, styles, @lines_to(store, styles) + lines)
}
