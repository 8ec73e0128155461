// Makes a plan for the stores' limits, when the plan without them asks too much of some store.
import random
import ./annealing { Scale }
import ./chain { Chain, Money, Price }
import ./demand { Season }
import ./draft { Draft }
import ./forecast { Forecast, is_for }
import ./gathering
import ./ledger
import ./limits { Limit, Limits, are_kept, keeps_limits }
import ./network { Network }
import ./packing
import ./plan { Plan }
import ./pricing
import ./search
import ./shaking
import ./swaps
import ./trimming

// What a plan is to be made for. `forecasts` is by style, and `limits` by store.
type Brief {
  chain: read Chain,
  forecasts: [Forecast],
  limits: [Limits],
  max_parcels: Int?,
  min_profit: Price,
  walk_steps: Int,
}
  claim is_for(@forecasts, @chain)

spec fn Brief.is_met_by(self, made: Plan) -> Bool {
  identical(made.chain, @chain)
    and identical(made.forecasts, @forecasts)
    and made.min_profit == @min_profit
}

// A plan that's being worked on. The network's ledger has what the drafts send.
type Sketch { drafts: List<Draft>, network: Network }

fn Brief.blank_sketch(self) -> Sketch {
  var network = Network(@chain, @max_parcels, plan.margin_for(@min_profit))
  network.ledger.set_limits(@limits)
  Sketch { drafts: @forecasts.map(each => Draft(each, @chain.stores.size)), network }
}

// Leaves the sketch within the limits, with every parcel worth sending. A lane that was banned may
// pay with other contents, so it's then allowed again.
fn Brief.settle(self, edit sketch: Sketch) {
  trimming.settle(edit sketch.drafts, @forecasts, edit sketch.network)
  sketch.network.lift_bans(@chain, plan.margin_for(@min_profit))
}

// Settles the sketch, and then fills the space that's left. Repacking has to be last, since it's
// what makes sure that nothing which fits and pays is left out.
fn Brief.finish(self, edit sketch: Sketch) {
  @settle(edit sketch)
  swaps.add_swaps(edit sketch.drafts, @forecasts, edit sketch.network)
  for _ in 0..2 {
    if search.run_round(edit sketch.drafts, @forecasts, edit sketch.network) == 0 { break }
  }

  @settle(edit sketch)

  // A plan mustn't be empty where two stores could swap a run each.
  if sketch.network.open_lanes().is_empty() {
    swaps.add_swaps(edit sketch.drafts, @forecasts, edit sketch.network, is_thorough: true)
  }

  packing.repack(edit sketch.drafts, @forecasts, edit sketch.network)
}

// Returns the whole plan's profit.
fn Brief.profit(self, sketch: Sketch) -> Money {
  sketch.drafts.sum(draft => draft.profit())
    - sketch.network.open_lanes().sum(lane => @chain.rates[lane].per_parcel)
}

// Returns a finished sketch that's guided by prices, and its profit before it was brought within
// the limits. If it lost a third on the way, one that never left them may do better.
fn Brief.first_sketch(self, turns: Int) -> (Sketch, Money) {
  var plain = @blank_sketch(), priced = copy plain
  pricing.negotiate(@chain, edit priced.drafts, @forecasts, edit priced.network, turns)
  hoped = @profit(priced)
  @finish(edit priced)
  if @profit(priced) >= hoped - hoped.div(3, :down) { return (priced, hoped) }

  @finish(edit plain)
  (if @profit(plain) > @profit(priced) { plain } else { priced }, hoped)
}

fn Brief.sketch_of(self, drafts: [Draft]) -> Sketch {
  var sketch = Sketch { ..@blank_sketch(), drafts }
  flows = drafts.flat_map(draft => draft.sent())
  sketch.network.open_only(Set.of(flows.map(flow => flow.lane)))
  sketch.network.ledger.add(flows)
  sketch
}

// Guesses what would be left of the plan's profit, if it were cut down evenly to the limits.
fn Brief.likely_profit(self, unlimited: Plan) -> Money {
  var parcels = 0, garments = 0, excess = 0
  for store, limit in @limits {
    work = limits.workload_of(unlimited.parcels, store)
    parcels += min(work.parcels_out, limit.max_parcels else work.parcels_out)
    garments += work.garments_out
    excess += ledger.over(limit, work)
  }

  unlimited.whole_profit()
      .mul_div(parcels * (garments - excess), unlimited.parcels.size * garments, :down)
    else panic("a share of a profit is no larger than it")
}

// Returns a finished sketch that's what is left of the plan without limits.
fn Brief.cut_down(self, unlimited: Plan) -> Sketch {
  lanes = Set.of(unlimited.parcels.map(parcel => parcel.lane))
  open = @blank_sketch().network.with_only(lane => lanes.has(lane))
  var sketch =
    @sketch_of(gathering.thin_out(unlimited.drafts(@chain, @forecasts), @forecasts, open).drafts)
  @finish(edit sketch)
  sketch
}

// Returns a finished sketch that gathers scattered stock afresh. It shuns the hubs that hadn't
// room, and a store that sent too many garments may send fewer parcels in proportion.
fn Brief.regather(self, unlimited: Plan, to_beat: Money) -> Sketch {
  var stricter = copy @limits, crowded = Set<Int>()
  for store, edit limit in stricter {
    work = limits.workload_of(unlimited.parcels, store)
    if limit.room is some(room) and work.change() > room { crowded.add(store) }
    if limit.max_garments is some(most) and work.garments_out > most {
      parcels = max(work.parcels_out * most / work.garments_out, 1)
      limit.max_parcels = Limit(min(parcels, limit.max_parcels else parcels))
    }
  }

  network = Brief { ..self, limits: stricter }.blank_sketch().network
  gathered =
    gathering.gather(@forecasts, network.with_only(lane => not crowded.has(lane.to)), to_beat)
  var sketch = @sketch_of(gathered.drafts)
  @finish(edit sketch)
  sketch
}

// Each store weighs each other's sizes, and valuing a size takes a step for each garment.
fn effort_to_search(chain: Chain) -> Int {
  chain.stores.size * chain.styles.sum(
    style => style.items.sum(item => item.stock.sum(stock => 1 + Int(stock.free())))
  )
}

// This is about a hundredth of a second, so a large chain isn't shaken at all.
const shake_effort = 70_000

// Shakes a finished sketch again and again, and keeps what's no worse.
fn Brief.refine(self, edit sketch: Sketch) {
  var rng = random.new(1)  // The same input always gives the same plan.
  for _ in 0..min(100, shake_effort / effort_to_search(@chain)) {
    var shaken = copy sketch
    shaking.shake(edit shaken.drafts, @forecasts, edit shaken.network, edit rng)
    @finish(edit shaken)
    if @profit(shaken) >= @profit(sketch) { sketch = shaken }
  }
}

// Returns the mean number of garments in the plan's packs.
fn pack_size(made: Plan) -> Int {
  made.parcels.sum(parcel => parcel.garments()) / made.parcels.sum(parcel => parcel.lines.size)
}

// Packs with fewer garments than this can be fitted closely by trimming alone.
const large_pack = 8

// Where there's no room for a pack, each that's trimmed puts another store over, and much of
// a plan may be lost that way.
fn Brief.is_cramped(self, unlimited: Plan) -> Bool {
  size = pack_size(unlimited)
  @limits.any(each => each.room is some(room) and room < size)
}

// With small packs, a loss of less than a third is likely to be the limits' own.
fn Brief.has_unravelled(self, sketch: Sketch, unlimited: Plan, hoped: Money) -> Bool {
  bearable = hoped.div(if pack_size(unlimited) >= large_pack { 10 } else { 3 }, :down)
  @profit(sketch) < hoped - bearable
}

// Returns none if there's no room to halve.
fn with_half_the_room(limits: [Limits]) -> List<Limits>? {
  if limits.all(each => (each.room else 0) == 0) { return none }
  limits.map(each => Limits { ..each, room: each.room.map(room => Limit(room / 2)) })
}

// Replaces the sketch with its rival, if that earns more. The rival is within these limits or
// tighter ones, and every parcel of it is worth sending.
fn Brief.keep_better(self, edit sketch: Sketch, take rival: Sketch) {
  rival.network.ledger.set_limits(@limits)
  packing.repack(edit rival.drafts, @forecasts, edit rival.network)
  if @profit(rival) > @profit(sketch) { sketch = rival }
}

// This is a second or two, and a large chain is still searched once more.
const retry_effort = 10_000_000

// Whether a plan unravels is largely luck, and one for less room keeps these limits too.
fn Brief.try_less_room(self, edit sketch: Sketch, unlimited: Plan, hoped: Money, turns: Int) {
  var tighter = copy @limits
  for _ in 0..max(retry_effort / effort_to_search(@chain), 1) {
    if not @has_unravelled(sketch, unlimited, hoped) { return }
    tighter = with_half_the_room(tighter) else return
    @keep_better(edit sketch, Brief { ..self, limits: tighter }.first_sketch(turns).0)
  }
}

// Anneals the sketch until it has stopped growing, and no longer looks unravelled.
fn Brief.rebalance(self, edit sketch: Sketch, unlimited: Plan, hoped: Money) {
  garments = unlimited.parcels.sum(parcel => parcel.garments())
  size = pack_size(unlimited)
  scale = Scale {
    garments: F64(size),
    profit: F64(unlimited.whole_profit().units) * F64(size) / F64(garments),
  }

  // A step takes longer with more garments to value. A walk needs some hundreds of stages, which a
  // large chain can't afford. A tiny one has been shaken instead.
  steps = @walk_steps * 150 / (150 + size)
  per_stage = annealing.steps_per_stage(@chain)
  stages = min(min(2 * garments, 1200), steps / per_stage)
  if stages < 150 { return }
  rounds = if size >= large_pack { min(2 * steps / (stages * per_stage), 10) } else { 1 }
  for round in 0..rounds {
    before = @profit(sketch)
    drafts =
      annealing.anneal(@chain, @forecasts, sketch.drafts, sketch.network, scale, stages, round)
    @keep_better(edit sketch, @sketch_of(drafts))
    has_grown = @profit(sketch) - before > before.div(50, :down)
    if not has_grown and not @has_unravelled(sketch, unlimited, hoped) { return }
  }
}

// `unlimited` passes some limit, so it has a parcel.
fn Brief.best_sketch(self, unlimited: Plan) -> Sketch {
  turns = affordable_turns(@chain.stores.size, unlimited.parcels.size)
  (first, priced_profit) = @first_sketch(turns)
  var sketch = first

  // A search from nothing may not find its way back to what was found without limits.
  likely = @likely_profit(unlimited)
  if @profit(sketch) < likely { @keep_better(edit sketch, @cut_down(unlimited)) }
  has_lost_much =
    @profit(sketch) < unlimited.whole_profit() - unlimited.whole_profit().div(20, :down)
  if has_lost_much and plan.may_have_stalled(@chain, unlimited) {
    @keep_better(edit sketch, @regather(unlimited, @profit(sketch)))
  }

  @refine(edit sketch)
  if not @is_cramped(unlimited) { return sketch }

  // Where a few large packs are much of the plan, prices say little about what's possible. But such
  // a chain is small, and can afford to be searched much harder.
  is_lumpy = pack_size(unlimited) >= large_pack
    and @chain.stores.size * @chain.styles.size <= 120
    and effort_to_search(@chain) <= retry_effort / 10
  hoped = max(priced_profit, likely)
  if not is_lumpy and not @has_unravelled(sketch, unlimited, hoped) { return sketch }
  @try_less_room(edit sketch, unlimited, hoped, turns)
  @rebalance(edit sketch, unlimited, hoped)
  if is_lumpy
      and @has_unravelled(sketch, unlimited, hoped)
      and with_half_the_room(@limits) is some(tighter) {
    @keep_better(edit sketch, Brief { ..self, limits: tighter }.best_sketch(unlimited))
  }

  sketch
}

fn Brief.best_plan(self, unlimited: Plan) -> Plan {
  claim @is_met_by(result)

  var sketch = @best_sketch(unlimited)
  :paying(booked) = plan.book(@chain, @forecasts, @min_profit, sketch.drafts, edit sketch.network)
    else panic("the accounts share out gains as a plan does")
  booked
}

// A run with limits may take three times as long as one without. That one is quick where there are
// few stores or each has few parcels, so the prices get fewer turns to settle then.
fn affordable_turns(store_count: Int, parcel_count: Int) -> Int {
  2 + min(min(store_count / 5, parcel_count / store_count / 2), 4)
}

// `unlimited` is the plan that the chain, the season and `max_parcels` give with no limits.
// `walk_steps` is the most for one walk of annealing, and the default takes about a second.
pub fn within_limits(
  chain: Chain,
  season: Season,
  max_parcels: Int?,
  limits: [Limits],
  take unlimited: Plan,
  walk_steps: Int = 1_000_000,
) -> Plan {
  proved require identical(unlimited.chain, chain)
  proved require identical(unlimited.forecasts, forecast.for_chain(chain, season))
  proved require if max_parcels is some(limit) { unlimited.parcels.size <= limit }
  claim identical(result.chain, chain) and identical(result.forecasts, unlimited.forecasts)
  claim result.min_profit == unlimited.min_profit
  claim if max_parcels is some(limit) { result.parcels.size <= limit }
  claim keeps_limits(result.parcels, limits)

  // Limits that the plan already keeps don't change it.
  claim if keeps_limits(unlimited.parcels, limits) { identical(result, unlimited) }

  if are_kept(limits, unlimited.parcels) { return unlimited }

  min_profit = unlimited.min_profit
  forecasts = forecast.for_chain(chain, season)
  brief = Brief { chain, forecasts, limits, max_parcels, min_profit, walk_steps }
  fitted = brief.best_plan(unlimited)
  if not are_kept(limits, fitted.parcels) { panic("the search ends within every store's limits") }
  if max_parcels is some(limit) and fitted.parcels.size > limit {
    panic("the search opens no more lanes than the network allows")
  }

  fitted
}
