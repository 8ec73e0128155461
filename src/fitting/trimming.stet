// Takes packs out of a sketch until the stores keep their limits and every parcel is worth sending,
// giving up as little as it can.
part trim_by_relays

import parallel
import ../chain { Lane, Money }
import ../ledger { Flow, Ledger }
import ../search/accounts { Accounts }
import ../search/draft { Outlet, Revision, Source }
import ../search/sketch { Sketch }

// Empties and bans lanes until every parcel is worth sending, and closes the empty ones.
pub fn drop_losers(edit sketch: Sketch) -> Accounts {
  loop {
    accounts = Accounts(sketch)
    sketch.network.open_only(accounts.lanes_in_use())
    losers = accounts.worst_losers()
    if losers.is_empty() { return accounts }
    for lane in losers {
      sketch.empty(lane)
      sketch.network.ban(lane)
    }
  }
}

// A revision that might help a store which is over a limit.
data Remedy { store: Int, style: Int, revision: Revision, flows: List<Flow>, loss: Money }

// `homebound` has each style and store whose run was forced to stay at home.
type Trimmer { outlets: List<List<Outlet>>, accounts: Accounts, homebound: Set<(Int, Int)> = Set() }

// Returns the ways for the store to send less of the style if it sends too much, or else to hold
// less.
fn Trimmer.revisions(
  self,
  sketch: Sketch,
  ledger: Ledger,
  store: Int,
  style: Int,
) -> List<Revision> {
  draft = sketch.drafts[style]
  if ledger.sends_too_much(store) { return [:withdraw(store)] }
  var found = List<Revision>()
  if draft.can_give(store) and not @homebound.has((style, store)) {
    found =
      @outlets[store].map(outlet => :send(Source { store, handling: outlet.handling }, outlet.to))
  }

  for giver in draft.givers_to(store) {
    lane = Lane { from: giver, to: store }
    found.push(:withdraw(giver))
    if draft.keepers_of(giver).size > 1 { found.push(:drop(lane)) }
    spare = draft.spare_size(sketch.forecasts[style], lane)
    for outlet in @outlets[giver] {
      if ledger.grows_too_much(outlet.to) or not draft.can_receive(outlet.to) { continue }
      found.push(:redirect(lane, outlet.to, outlet.handling))
      if spare is some(size) { found.push(:divert(lane, size, outlet.to, outlet.handling)) }
    }
  }

  found
}

fn remedy_for(sketch: Sketch, store: Int, style: Int, revision: Revision) -> Remedy? {
  effect = try sketch.effect_of(style, revision)
  Remedy { store, style, revision, flows: effect.flows, loss: -effect.profit }
}

// The ledger may be ahead of the sketch's, by remedies for other styles that are being tried.
fn Trimmer.remedies(self, sketch: Sketch, ledger: Ledger, store: Int, style: Int) -> List<Remedy> {
  @revisions(sketch, ledger, store, style)
    .filter_map(revision => remedy_for(sketch, store, style, revision))
}

// Returns whether the remedy still does what it says, and leaves every parcel worth sending.
fn Trimmer.can_apply(self, sketch: Sketch, remedy: Remedy) -> Bool {
  effect = sketch.effect_of(remedy.style, remedy.revision) else return false
  effect.flows == remedy.flows and @accounts.can_bear(sketch.credits_for(remedy.style, effect))
}

fn Trimmer.apply(edit self, edit sketch: Sketch, remedy: Remedy) {
  effect = sketch.effect_of(remedy.style, remedy.revision) else panic("a remedy is checked first")
  @accounts.enter(sketch.credits_for(remedy.style, effect))
  sketch.revise(remedy.style, effect)
}

// A remedy that lowers the chain's excess, with what it loses for each garment of that.
data Relief { store: Int, style: Int, revision: Revision, unit_loss: F64 }

fn is_cheaper(a: Relief, b: Relief) -> Bool { a.unit_loss < b.unit_loss }

fn Remedy.relief(self, ledger: Ledger) -> Relief? {
  garments = -ledger.added_excess(@flows)
  if garments <= 0 { return none }
  Relief {
    store: @store,
    style: @style,
    revision: @revision,
    unit_loss: F64(@loss.units) / F64(garments),
  }
}

// Applies the remedies that lower the chain's excess, cheapest first. Returns whether there were
// any.
fn Trimmer.relieve(edit self, edit sketch: Sketch) -> Bool {
  over = sketch.network.ledger.stores_over()
  by_style = parallel.filled_by(sketch.drafts.size, style => over.flat_map(store => {
    ledger = sketch.network.ledger
    @remedies(sketch, ledger, store, style).filter_map(remedy => remedy.relief(ledger))
  }))

  var queue = Heap.of(by_style.flat_map(each => each), is_cheaper), any_applied = false
  while queue.pop(is_cheaper) is some(stale) {
    if sketch.network.ledger.excess(stale.store) == 0 { continue }

    // Earlier remedies may have changed what this one brings.
    remedy = remedy_for(sketch, stale.store, stale.style, stale.revision) else continue
    relief = remedy.relief(sketch.network.ledger) else continue
    if queue.peek() is some(rival) and is_cheaper(rival, relief) {
      queue.push(relief, is_cheaper)
    } else if @can_apply(sketch, remedy) {
      @apply(edit sketch, remedy)
      any_applied = true
    }
  }

  any_applied
}

// The last resort, which keeps a run at home even if that puts its store over, or spoils a parcel.
// `hemmed_in` has the stores that the excess can be passed to, so it tries a run from outside them.
fn Trimmer.force(edit self, edit sketch: Sketch, store: Int, hemmed_in: Set<Int>) -> Remedy {
  ledger = sketch.network.ledger
  by_style = parallel.filled_by(sketch.drafts.size, style => {
    draft = sketch.drafts[style]
    givers: List<Int> = if ledger.sends_too_much(store) {
      [store]
    } else {
      hemmed_in.keys().flat_map(keeper => draft.givers_to(keeper))
    }

    givers.filter_map(giver => remedy_for(sketch, giver, style, :withdraw(giver)))
  })

  best = by_style
      .flat_map(each => each)
      .min_by(
        remedy => (hemmed_in.has(remedy.store), ledger.added_excess(remedy.flows), remedy.loss)
      )
    else panic("a store that's over a limit sends or receives a pack")
  @homebound.add((best.style, best.store))
  @apply(edit sketch, best)
  best
}

// Revises the sketch until no store sends too many garments or grows too much. It ends because each
// step either lowers the excess or keeps a run at home for good.
fn Trimmer.trim(edit self, edit sketch: Sketch, edit effort: Int) {
  while @relieve(edit sketch) {}
  var known = Known()
  while sketch.network.ledger.stores_over().first() is some(store) {
    applied: List<Remedy> = match @find_relay(sketch, store, edit known, edit effort) {
      :found(relay) => {
        for remedy in relay { @apply(edit sketch, remedy) }
        relay
      }
      :hemmed_in(stores) => [@force(edit sketch, store, stores)]
    }

    lanes = applied.flat_map(remedy => remedy.flows).map(flow => flow.lane)
    known.retain(((each, _), _) => not lanes.any(lane => lane.from == each or lane.to == each))
  }
}

// Leaves the sketch within the limits, with every parcel worth sending. It opens no lane. A parcel
// that goes may have been making room, so the two jobs take turns, and each further turn bans a
// lane.
pub fn trim_to_limits(edit sketch: Sketch) {
  var effort = relay_effort(sketch.drafts.size, sketch.network.inbound.size)
  loop {
    accounts = drop_losers(edit sketch)
    if sketch.network.ledger.stores_over().is_empty() { return }
    var trimmer = Trimmer { outlets: sketch.network.outlets(), accounts }
    trimmer.trim(edit sketch, edit effort)
  }
}
