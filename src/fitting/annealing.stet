// Balances stores that have little room, by simulated annealing. Trimming only gives ground, and
// can unravel a plan. This makes random revisions both ways, with a fine on each store that's out
// of balance, and keeps the best drafts that it meets within the limits.
import parallel
import random
import ../chain { Chain, Lane, Money, max_garments }
import ../ledger { Flow, Ledger }
import ../search/accounts { Accounts }
import ../search/draft { Draft, Outlet, Revision, Source }
import ../search/sketch { Sketch }

// A typical pack's garments, and its profit in cents.
pub data Scale { garments: F64, profit: F64 }

// `outlets` has all of each store's lanes, and `in_use` those that carry a parcel. Every parcel is
// worth sending and none is one too many, but stores may pass their garments and their room.
// `weights` says how heavily each is fined, and `added` is what the whole plan's profit has grown.
type Walk {
  chain: read Chain,
  scale: Scale,
  max_slack: Int,
  outlets: List<List<Outlet>>,
  in_use: List<List<Outlet>>,
  sketch: Sketch,
  accounts: Accounts,
  weights: List<F64>,
  added: Money = 0,
}

fn Walk.ledger(self) -> read Ledger { @sketch.network.ledger }

fn Walk.random_revision(self, draft: Draft, edit rng: random.Rng) -> Revision? {
  giver = rng.below(@outlets.size)
  if not draft.can_give(giver) { return none }
  may_be_new = rng.chance(if @ledger().can_send_another(giver) { 0.5 } else { 0.2 })
  Outlet { to, handling, .. } =
    try rng.choice(if may_be_new { @outlets[giver] } else { @in_use[giver] })
  keepers = draft.keepers_of(giver)
  keeper = rng.choice(keepers) else {
    source = Source { store: giver, handling }
    if rng.chance(0.6) { return :send(source, to) }
    partner = rng.below(@outlets.size)
    rate = try @chain.rates.get(Lane { from: partner, to })
    return :join(source, Source { store: partner, handling: rate.per_garment }, to)
  }

  lane = Lane { from: giver, to: keeper }
  match rng.below(8) {
    0 => :withdraw(giver)
    1 | 2 => :redirect(lane, to, handling)
    3 | 4 => :split(lane, 1 + rng.below(draft.garments_along(lane)), to, handling)
    5 => :split(lane, 1 + rng.below(3), to, handling)
    6 => :split(lane, @ledger().excess(keeper), to, handling)
    else => :split(lane, @ledger().room_left(to), to, handling)
  }
}

// A parcel that starts, with a `count` of 1, or that ends, with -1.
data Change { lane: Lane, count: Int }

fn Walk.changes(self, flows: [Flow]) -> List<Change> {
  var changes = List<Change>()
  for Flow { lane, .. } in flows {
    before = @accounts.garments(lane)
    after = before + flows.sum(each => if each.lane == lane { each.garments } else { 0 })
    count = after.sign() - before.sign()
    if count != 0 { changes.push_unique(Change { lane, count }) }
  }

  changes
}

// Returns whether the chain and each store would still send no more parcels than they may.
fn Walk.allows(self, changes: [Change]) -> Bool {
  changes.all(change => {
    store = change.lane.from
    total = @in_use.sum(lanes => lanes.size) + changes.sum(each => each.count)
    own = @in_use[store].size
      + changes.sum(each => if each.lane.from == store { each.count } else { 0 })
    total <= (@sketch.network.max_open else total)
      and own <= (@ledger().limits[store].max_parcels else own)
  })
}

// What one store sends, others have to hold. So one that leaves much of the chain's room unused is
// as much at fault as one that's over.
fn Walk.imbalance(self, store: Int) -> Int {
  unused = if @ledger().limits[store].room is none { 0 } else { @ledger().room_left(store) }
  @ledger().excess(store) + max(unused - @max_slack, 0)
}

// The square root makes the last few garments count most, since only none will do.
fn Walk.fines(self, stores: [Int]) -> F64 {
  @scale.profit * stores.sum(store => {
    packs = F64(@imbalance(store)) / @scale.garments
    @weights[store] * (packs + packs.sqrt())
  })
}

fn Walk.added_fines(edit self, flows: [Flow]) -> F64 {
  var stores = List<Int>()
  for flow in flows {
    stores.push_unique(flow.lane.from)
    stores.push_unique(flow.lane.to)
  }

  @sketch.network.ledger.add(flows)
  after = @fines(stores)
  @sketch.network.ledger.remove(flows)
  after - @fines(stores)
}

// Tries a random revision, and returns whether it was made. It may lose about `temperature` cents,
// fines included.
fn Walk.step(edit self, temperature: F64, edit rng: random.Rng) -> Bool {
  style = rng.below(@sketch.drafts.size)
  revision = @random_revision(@sketch.drafts[style], edit rng) else return false
  effect = @sketch.effect_of(style, revision) else return false
  changes = @changes(effect.flows)
  if not @allows(changes) { return false }
  profit = effect.profit - changes.sum(each => @chain.rates[each.lane].per_parcel * each.count)
  loss = @added_fines(effect.flows) - F64(profit.units)
  if loss > 0.0 and not rng.chance((-loss / temperature).exp()) { return false }
  credits = @sketch.credits_for(style, effect)
  if not @accounts.can_bear(credits) { return false }

  @accounts.enter(credits)
  @sketch.revise(style, effect)
  @added += profit
  for Change { lane, count } in changes {
    if count > 0 { @sketch.network.open(lane) } else { @sketch.network.close(lane) }
    @in_use[lane.from] =
      @outlets[lane.from].filter(each => @accounts.garments(Lane { ..lane, to: each.to }) > 0)
  }

  true
}

// The weight of a store's fine at the start, at the least, and when the walk counts as stuck.
const first_weight = 0.2
const least_weight = 0.01
const stuck_weight = 20.0

// A store's fine grows for as long as it's out of balance. If heavy ones haven't brought the plan
// within the limits, it's stuck, and all are lifted so that it can take another shape.
fn Walk.reweigh(edit self, was_within: Bool) {
  relief = if @weights.any(weight => weight > stuck_weight) { 0.02 } else { 1.0 }
  for store in 0..@weights.size {
    trend = if @imbalance(store) > 0 { 1.15 } else if was_within { 0.9 } else { 0.97 }
    @weights[store] = max(@weights[store] * trend * relief, least_weight)
  }
}

// The temperature starts at this part of a typical pack's profit, and cools to this part of that.
const first_heat = 0.2
const cooling = 0.05

// Returns the best drafts that were within the limits, and what they add to the profit.
fn wander(start: Walk, stages: Int, seed: Int) -> (List<Draft>, Money) {
  var walk = copy start, rng = random.new(seed), best = (copy walk.sketch.drafts, walk.added)
  for stage in 0..stages {
    temperature = walk.scale.profit * first_heat * cooling.pow(F64(stage) / F64(stages))
    var was_within = false
    for _ in 0..steps_per_stage(walk.chain) {
      if not walk.step(temperature, edit rng) or not walk.ledger().stores_over().is_empty() {
        continue
      }

      was_within = true
      if walk.added > best.1 { best = (copy walk.sketch.drafts, walk.added) }
    }

    walk.reweigh(was_within)
  }

  best
}

// A stage has this many steps for each store and style.
const steps_per_run = 5

pub fn steps_per_stage(chain: Chain) -> Int {
  steps_per_run * chain.stores.size * chain.styles.size
}

const walks = 4

// Returns the best drafts of some walks. The sketch has to be within the limits, with every parcel
// worth sending, and so are those. The same `round` always takes the same walks.
pub fn anneal(chain: Chain, sketch: Sketch, scale: Scale, stages: Int, round: Int) -> List<Draft> {
  network = sketch.network
  everywhere = network.with_only(_ => true)
  start = Walk {
    chain,
    scale,
    max_slack: network.ledger.limits.sum(each => Int(each.room else max_garments)) / 2,
    outlets: everywhere.outlets(),
    in_use: network.outlets(),
    sketch,
    accounts: Accounts.along(sketch, everywhere),
    weights: chain.stores.map(_ => first_weight),
  }

  ends = parallel.filled_by(walks, walk => wander(start, stages, walks * round + walk))
  (ends.max_by(((_, added)) => added) else panic("there is a walk")).0
}
