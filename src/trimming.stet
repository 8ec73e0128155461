// Brings drafts that ask too much of some stores within their limits, giving up as little as it
// can.
import parallel
import ./chain { Lane, Money }
import ./draft { Draft, Effect, Revision, Source }
import ./forecast { Forecast }
import ./ledger { Ledger }
import ./network { Network }

// An open lane as its sender sees it.
data Outlet { to: Int, handling: Money }

fn outlets_by_store(network: Network) -> List<List<Outlet>> {
  var outlets = network.inbound.map(_ => List<Outlet>())
  for to, routes in network.inbound {
    for route in routes {
      if route.is_open {
        outlets[route.from].push(Outlet { to, handling: route.source().handling })
      }
    }
  }

  outlets
}

// A revision that might help `store`. `relief` is how much it takes off the whole chain's excess.
data Remedy { store: Int, style: Int, revision: Revision, relief: Int, loss: Money }

fn Remedy.unit_loss(self) -> F64 { F64(@loss.units) / F64(@relief) }

fn is_cheaper(a: Remedy, b: Remedy) -> Bool { a.unit_loss() < b.unit_loss() }

fn Remedy.removes_a_pack(self) -> Bool { @revision is :withdraw(_) | :drop(_) }

// Returns the revisions of one style that might help a store which is over a limit, with that
// store. Only the stores that aren't `settled` may start to send it.
fn revisions_for(
  draft: Draft,
  ledger: Ledger,
  outlets: [List<Outlet>],
  settled: Set<Int>,
) -> List<(Int, Revision)> {
  var found = List<(Int, Revision)>()
  for store in 0..outlets.size {
    if not draft.can_give(store) { continue }
    if ledger.sends_too_much(store) { found.push((store, :withdraw(store))) }
    keepers = draft.keepers_of(store)
    if keepers.is_empty() and ledger.grows_too_much(store) and not settled.has(store) {
      for outlet in outlets[store] {
        found.push((store, :send(Source { store, handling: outlet.handling }, outlet.to)))
      }
    }

    for keeper in keepers {
      if not ledger.grows_too_much(keeper) { continue }
      lane = Lane { from: store, to: keeper }
      found.push((keeper, :drop(lane)))
      if keepers.size > 1 { found.push((keeper, :withdraw(store))) }
      for outlet in outlets[store] {
        if not ledger.grows_too_much(outlet.to) {
          found.push((keeper, :redirect(lane, outlet.to, outlet.handling)))
        }
      }
    }
  }

  found
}

pub fn make(edit draft: Draft, forecast: Forecast, edit ledger: Ledger, effect: Effect) {
  ledger.add(effect.flows)
  draft.revise(forecast, effect)
}

// Makes the remedies that still bring relief, cheapest first.
fn relieve(
  edit drafts: [Draft],
  forecasts: [Forecast],
  edit ledger: Ledger,
  edit settled: [Set<Int>],
  remedies: [Remedy],
) {
  var queue = Heap.of(remedies, is_cheaper)
  while queue.pop(is_cheaper) is some(remedy) {
    if ledger.excess(remedy.store) == 0 { continue }
    style = remedy.style
    effect = drafts[style].effect_of(forecasts[style], remedy.revision) else continue

    // Earlier remedies may have changed what this one brings.
    fresh = Remedy { ..remedy, relief: -ledger.added_excess(effect.flows), loss: -effect.profit }
    if fresh.relief <= 0 { continue }
    if queue.peek() is some(rival) and is_cheaper(rival, fresh) {
      queue.push(fresh, is_cheaper)
      continue
    }

    settled[style].extend(effect.flows.map(flow => flow.lane.from))
    make(edit drafts[style], forecasts[style], edit ledger, effect)
  }
}

// Revises the drafts until no store sends too many garments or grows too much. It opens no lane.
//
// It ends because each round either lowers the excess or removes a pack, and a store that has been
// part of a revision never starts to send that style again.
pub fn trim(edit drafts: [Draft], forecasts: [Forecast], edit network: Network) {
  outlets = outlets_by_store(network)
  edit ledger = network.ledger
  var settled = drafts.map(_ => Set<Int>())
  while not ledger.is_within_limits() {
    by_style = parallel.filled_by(drafts.size, style => {
      revisions_for(drafts[style], ledger, outlets, settled[style])
        .filter_map(((store, revision)) => {
          effect = try drafts[style].effect_of(forecasts[style], revision)
          relief = -ledger.added_excess(effect.flows)
          Remedy { store, style, revision, relief, loss: -effect.profit }
        })
    })

    remedies = by_style.flat_map(each => each)
    helpful = remedies.filter(remedy => remedy.relief > 0)
    if not helpful.is_empty() {
      relieve(edit drafts, forecasts, edit ledger, edit settled, helpful)
      continue
    }

    // Every remedy would put another store over, since a sender counted on the room that it made.
    // So the excess is passed back to a sender, which may have a remedy of its own.
    for _, choices in remedies
        .filter(remedy => remedy.removes_a_pack())
        .group_by(remedy => remedy.store) {
      best =
        choices.min_by(remedy => (-remedy.relief, remedy.loss)) else panic("a group isn't empty")
      if ledger.excess(best.store) == 0 { continue }
      effect = drafts[best.style].effect_of(forecasts[best.style], best.revision) else continue
      settled[best.style].extend(effect.flows.map(flow => flow.lane.from))
      make(edit drafts[best.style], forecasts[best.style], edit ledger, effect)
    }
  }
}

// Takes every pack off the lane. That may put a store over its room.
pub fn empty(edit drafts: [Draft], forecasts: [Forecast], edit ledger: Ledger, lane: Lane) {
  for style, edit draft in drafts {
    dropped = draft.effect_of(forecasts[style], :drop(lane)) else continue
    withdrawn =
      draft.effect_of(forecasts[style], :withdraw(lane.from)) else panic("it sends a pack")
    make(
      edit draft,
      forecasts[style],
      edit ledger,
      if dropped.profit >= withdrawn.profit { dropped } else { withdrawn },
    )
  }
}
