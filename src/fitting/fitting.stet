// Makes a plan for the stores' limits, when the plan without them asks too much of some store.
part recovery

import random
import ../chain { Chain, Money, Price }
import ../demand { Season }
import ../forecast { Forecast, is_for }
import ../ledger
import ../limits { Limit, Limits, are_kept, keeps_limits }
import ../plan { Plan }
import ../search/draft { Draft }
import ../search/gathering
import ../search/greedy
import ../search/network { Network }
import ../search/proposal
import ./annealing { Scale }
import ./packing
import ./pricing
import ./random_restarts
import ./swaps
import ./trimming

// What a plan is to be made for. `forecasts` is by style, and `limits` by store.
type Brief {
  chain: read Chain,
  forecasts: [Forecast],
  limits: [Limits],
  max_parcels: Int?,
  min_profit: Price,
  walk_steps: Int,
}
  claim is_for(@forecasts, @chain)

spec fn Brief.is_met_by(self, made: Plan) -> Bool {
  identical(made.chain, @chain)
    and identical(made.forecasts, @forecasts)
    and made.min_profit == @min_profit
}

// A plan that's being worked on. The network's ledger has what the drafts send.
type Sketch { drafts: List<Draft>, network: Network }

fn Brief.blank_sketch(self) -> Sketch {
  var network = Network(@chain, @max_parcels, proposal.margin_for(@min_profit))
  network.ledger.set_limits(@limits)
  Sketch { drafts: @forecasts.map(each => Draft(each, @chain.stores.size)), network }
}

// Leaves the sketch within the limits, with every parcel worth sending. A lane that was banned may
// pay with other contents, so it's then allowed again.
fn Brief.settle(self, edit sketch: Sketch) {
  trimming.settle(edit sketch.drafts, @forecasts, edit sketch.network)
  sketch.network.lift_bans(@chain, proposal.margin_for(@min_profit))
}

// Settles the sketch, and then fills the space that's left. Repacking has to be last, since it's
// what makes sure that nothing which fits and pays is left out.
fn Brief.finish(self, edit sketch: Sketch) {
  @settle(edit sketch)
  swaps.add_swaps(edit sketch.drafts, @forecasts, edit sketch.network)
  for _ in 0..2 {
    if greedy.run_round(edit sketch.drafts, @forecasts, edit sketch.network) == 0 { break }
  }

  @settle(edit sketch)

  // A plan mustn't be empty where two stores could swap a run each.
  if sketch.network.open_lanes().is_empty() {
    swaps.add_swaps(edit sketch.drafts, @forecasts, edit sketch.network, is_thorough: true)
  }

  packing.repack(edit sketch.drafts, @forecasts, edit sketch.network)
}

// Returns the whole plan's profit.
fn Brief.profit(self, sketch: Sketch) -> Money {
  sketch.drafts.sum(draft => draft.profit())
    - sketch.network.open_lanes().sum(lane => @chain.rates[lane].per_parcel)
}

// Returns a finished sketch that's guided by prices, and its profit before it was brought within
// the limits. If it lost a third on the way, one that never left them may do better.
fn Brief.first_sketch(self, turns: Int) -> (Sketch, Money) {
  var plain = @blank_sketch(), priced = copy plain
  pricing.negotiate(@chain, edit priced.drafts, @forecasts, edit priced.network, turns)
  hoped = @profit(priced)
  @finish(edit priced)
  if @profit(priced) >= hoped - hoped.div(3, :down) { return (priced, hoped) }

  @finish(edit plain)
  (if @profit(plain) > @profit(priced) { plain } else { priced }, hoped)
}

fn Brief.sketch_of(self, drafts: [Draft]) -> Sketch {
  var sketch = Sketch { ..@blank_sketch(), drafts }
  flows = drafts.flat_map(draft => draft.sent())
  sketch.network.open_only(Set.of(flows.map(flow => flow.lane)))
  sketch.network.ledger.add(flows)
  sketch
}

// Guesses what would be left of the plan's profit, if it were cut down evenly to the limits.
fn Brief.likely_profit(self, unlimited: Plan) -> Money {
  var parcels = 0, garments = 0, excess = 0
  for store, limit in @limits {
    work = limits.workload_of(unlimited.parcels, store)
    parcels += min(work.parcels_out, limit.max_parcels else work.parcels_out)
    garments += work.garments_out
    excess += ledger.over(limit, work)
  }

  unlimited.whole_profit()
      .mul_div(parcels * (garments - excess), unlimited.parcels.size * garments, :down)
    else panic("a share of a profit is no larger than it")
}

// Returns a finished sketch that's what is left of the plan without limits.
fn Brief.cut_down(self, unlimited: Plan) -> Sketch {
  lanes = Set.of(unlimited.parcels.map(parcel => parcel.lane))
  open = @blank_sketch().network.with_only(lane => lanes.has(lane))
  var sketch =
    @sketch_of(gathering.thin_out(unlimited.drafts(@chain, @forecasts), @forecasts, open).drafts)
  @finish(edit sketch)
  sketch
}

// Returns a finished sketch that gathers scattered stock afresh. It shuns the hubs that hadn't
// room, and a store that sent too many garments may send fewer parcels in proportion.
fn Brief.regather(self, unlimited: Plan, to_beat: Money) -> Sketch {
  var stricter = copy @limits, crowded = Set<Int>()
  for store, edit limit in stricter {
    work = limits.workload_of(unlimited.parcels, store)
    if limit.room is some(room) and work.change() > room { crowded.add(store) }
    if limit.max_garments is some(most) and work.garments_out > most {
      parcels = max(work.parcels_out * most / work.garments_out, 1)
      limit.max_parcels = Limit(min(parcels, limit.max_parcels else parcels))
    }
  }

  network = Brief { ..self, limits: stricter }.blank_sketch().network
  gathered =
    gathering.gather(@forecasts, network.with_only(lane => not crowded.has(lane.to)), to_beat)
  var sketch = @sketch_of(gathered.drafts)
  @finish(edit sketch)
  sketch
}

// Each store weighs each other's sizes, and valuing a size takes a step for each garment.
fn effort_to_search(chain: Chain) -> Int {
  chain.stores.size * chain.styles.sum(
    style => style.items.sum(item => item.stock.sum(stock => 1 + Int(stock.free())))
  )
}

// This is about a hundredth of a second, so a large chain isn't shaken at all.
const shake_effort = 70_000

// Shakes a finished sketch again and again, and keeps what's no worse.
fn Brief.refine(self, edit sketch: Sketch) {
  var rng = random.new(1)  // The same input always gives the same plan.
  for _ in 0..min(100, shake_effort / effort_to_search(@chain)) {
    var shaken = copy sketch
    random_restarts.shake(edit shaken.drafts, @forecasts, edit shaken.network, edit rng)
    @finish(edit shaken)
    if @profit(shaken) >= @profit(sketch) { sketch = shaken }
  }
}

// Replaces the sketch with its rival, if that earns more. The rival is within these limits or
// tighter ones, and every parcel of it is worth sending.
fn Brief.keep_better(self, edit sketch: Sketch, take rival: Sketch) {
  rival.network.ledger.set_limits(@limits)
  packing.repack(edit rival.drafts, @forecasts, edit rival.network)
  if @profit(rival) > @profit(sketch) { sketch = rival }
}

// `unlimited` passes some limit, so it has a parcel.
fn Brief.best_sketch(self, unlimited: Plan) -> Sketch {
  turns = affordable_turns(@chain.stores.size, unlimited.parcels.size)
  (first, priced_profit) = @first_sketch(turns)
  var sketch = first
  if pack_size(unlimited) > huge_pack and @is_cramped(unlimited) { return sketch }

  // A search from nothing may not find its way back to what was found without limits.
  likely = @likely_profit(unlimited)
  if @profit(sketch) < likely { @keep_better(edit sketch, @cut_down(unlimited)) }
  has_lost_much =
    @profit(sketch) < unlimited.whole_profit() - unlimited.whole_profit().div(20, :down)
  if has_lost_much and proposal.may_have_stalled(@chain, unlimited) {
    @keep_better(edit sketch, @regather(unlimited, @profit(sketch)))
  }

  @refine(edit sketch)
  if @is_cramped(unlimited) {
    @recover(edit sketch, unlimited, max(priced_profit, likely), turns)
  }

  sketch
}

fn Brief.best_plan(self, unlimited: Plan) -> Plan {
  claim @is_met_by(result)

  var sketch = @best_sketch(unlimited)
  :paying(booked) = plan.book(@chain, @forecasts, @min_profit, sketch.drafts, edit sketch.network)
    else panic("the accounts share out gains as a plan does")
  booked
}

// A run with limits may take three times as long as one without. That one is quick where there are
// few stores or each has few parcels, so the prices get fewer turns to settle then.
fn affordable_turns(store_count: Int, parcel_count: Int) -> Int {
  2 + min(min(store_count / 5, parcel_count / store_count / 2), 4)
}

// `unlimited` is the plan that the chain, the season and `max_parcels` give with no limits.
// `walk_steps` is the most for one walk of annealing, and the default takes about a second.
pub fn within_limits(
  chain: Chain,
  season: Season,
  max_parcels: Int?,
  limits: [Limits],
  take unlimited: Plan,
  walk_steps: Int = 1_000_000,
) -> Plan {
  proved require identical(unlimited.chain, chain)
  proved require identical(unlimited.forecasts, forecast.for_chain(chain, season))
  proved require if max_parcels is some(limit) { unlimited.parcels.size <= limit }
  claim identical(result.chain, chain) and identical(result.forecasts, unlimited.forecasts)
  claim result.min_profit == unlimited.min_profit
  claim if max_parcels is some(limit) { result.parcels.size <= limit }
  claim keeps_limits(result.parcels, limits)

  // Limits that the plan already keeps don't change it.
  claim if keeps_limits(unlimited.parcels, limits) { identical(result, unlimited) }

  if are_kept(limits, unlimited.parcels) { return unlimited }

  min_profit = unlimited.min_profit
  forecasts = forecast.for_chain(chain, season)
  brief = Brief { chain, forecasts, limits, max_parcels, min_profit, walk_steps }
  fitted = brief.best_plan(unlimited)
  if not are_kept(limits, fitted.parcels) { panic("the search ends within every store's limits") }
  if max_parcels is some(limit) and fitted.parcels.size > limit {
    panic("the search opens no more lanes than the network allows")
  }

  fitted
}
