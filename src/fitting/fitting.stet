// Makes a plan for the stores' limits, when the plan without them asks too much of some store.
part recovery

import random
import ../chain { Chain, Money, Price }
import ../demand { Season }
import ../forecast { Forecast, is_for }
import ../ledger
import ../limits { Limit, Limits, are_kept, keeps_limits }
import ../plan { Plan }
import ../search/brief { Brief }
import ../search/draft { Draft }
import ../search/gathering
import ../search/greedy
import ../search/network { Network }
import ../search/proposal
import ../search/sketch { Sketch }
import ./annealing { Scale }
import ./packing
import ./pricing
import ./random_restarts
import ./swaps
import ./trimming

type Fitter { brief: Brief, walk_steps: Int }

// Leaves the sketch within the limits, with every parcel worth sending and no lane banned.
fn Fitter.trim(self, edit sketch: Sketch) {
  trimming.trim_to_limits(edit sketch)
  @brief.lift_bans(edit sketch)
}

// Trims the sketch, and then fills the space that's left. Repacking has to be last, since it's
// what makes sure that nothing which fits and pays is left out.
fn Fitter.finish(self, edit sketch: Sketch) {
  @trim(edit sketch)
  swaps.add_swaps(edit sketch)
  for _ in 0..2 {
    if greedy.run_round(edit sketch) == 0 { break }
  }

  @trim(edit sketch)

  // A plan mustn't be empty where two stores could swap a run each.
  if sketch.network.open_lanes().is_empty() { swaps.add_swaps(edit sketch, is_thorough: true) }

  packing.repack(edit sketch)
}

// Returns a finished sketch that's guided by prices, and its profit before it was brought within
// the limits. If it lost a third on the way, one that never left them may do better.
fn Fitter.first_sketch(self, turns: Int) -> (Sketch, Money) {
  var plain = @brief.blank_sketch(), priced = copy plain
  pricing.negotiate(@brief.chain, edit priced, turns)
  hoped = priced.profit()
  @finish(edit priced)
  if priced.profit() >= hoped - hoped.div(3, :down) { return (priced, hoped) }

  @finish(edit plain)
  (if plain.profit() > priced.profit() { plain } else { priced }, hoped)
}

// Guesses what would be left of the plan's profit, if it were cut down evenly to the limits.
fn Fitter.likely_profit(self, unlimited: Plan) -> Money {
  var parcels = 0, garments = 0, excess = 0
  for store, limit in @brief.limits {
    work = limits.workload_of(unlimited.parcels, store)
    parcels += min(work.parcels_out, limit.max_parcels else work.parcels_out)
    garments += work.garments_out
    excess += ledger.over(limit, work)
  }

  unlimited.whole_profit()
      .mul_div(parcels * (garments - excess), unlimited.parcels.size * garments, :down)
    else panic("a share of a profit is no larger than it")
}

// Returns a finished sketch that's what is left of the plan without limits.
fn Fitter.cut_down(self, unlimited: Plan) -> Sketch {
  var sketch = @brief.sketch_of(@brief.drafts_of(unlimited))
  gathering.thin_out(edit sketch)
  @finish(edit sketch)
  sketch
}

// Returns a finished sketch that gathers scattered stock afresh. It shuns the hubs that hadn't
// room, and a store that sent too many garments may send fewer parcels in proportion.
fn Fitter.regather(self, unlimited: Plan, to_beat: Money) -> Sketch {
  var stricter = copy @brief.limits, crowded = Set<Int>()
  for store, edit limit in stricter {
    work = limits.workload_of(unlimited.parcels, store)
    if limit.room is some(room) and work.change() > room { crowded.add(store) }
    if limit.max_garments is some(most) and work.garments_out > most {
      parcels = max(work.parcels_out * most / work.garments_out, 1)
      limit.max_parcels = Limit(min(parcels, limit.max_parcels else parcels))
    }
  }

  network = @brief.with_limits(stricter).network()
  gathered =
    gathering.gather(@brief.forecasts, network.with_only(lane => not crowded.has(lane.to)), to_beat)
  var sketch = @brief.sketch_of(gathered.drafts)
  @finish(edit sketch)
  sketch
}

// Each store weighs each other's sizes, and valuing a size takes a step for each garment.
fn effort_to_search(chain: Chain) -> Int {
  chain.stores.size * chain.styles.sum(
    style => style.items.sum(item => item.stock.sum(stock => 1 + Int(stock.free())))
  )
}

// This is about a hundredth of a second, so a large chain isn't shaken at all.
const shake_effort = 70_000

// Shakes a finished sketch again and again, and keeps what's no worse.
fn Fitter.refine(self, edit sketch: Sketch) {
  var rng = random.new(1)  // The same input always gives the same plan.
  for _ in 0..min(100, shake_effort / effort_to_search(@brief.chain)) {
    var shaken = copy sketch
    random_restarts.shake(edit shaken, edit rng)
    @finish(edit shaken)
    if shaken.profit() >= sketch.profit() { sketch = shaken }
  }
}

// Replaces the sketch with these drafts, if they earn more. They're within these limits or tighter
// ones, and every parcel of theirs is worth sending.
fn Fitter.keep_better(self, edit sketch: Sketch, take drafts: List<Draft>) {
  from self

  var rival = @brief.sketch_of(drafts)
  packing.repack(edit rival)
  if rival.profit() > sketch.profit() { sketch = rival }
}

// `unlimited` passes some limit, so it has a parcel.
fn Fitter.best_sketch(self, unlimited: Plan) -> Sketch {
  turns = affordable_turns(@brief.chain.stores.size, unlimited.parcels.size)
  (first, priced_profit) = @first_sketch(turns)
  var sketch = first
  if pack_size(unlimited) > huge_pack and @is_cramped(unlimited) { return sketch }

  // A search from nothing may not find its way back to what was found without limits.
  likely = @likely_profit(unlimited)
  if sketch.profit() < likely { @keep_better(edit sketch, @cut_down(unlimited).drafts) }
  has_lost_much =
    sketch.profit() < unlimited.whole_profit() - unlimited.whole_profit().div(20, :down)
  if has_lost_much and proposal.may_have_stalled(@brief.chain, unlimited) {
    @keep_better(edit sketch, @regather(unlimited, sketch.profit()).drafts)
  }

  @refine(edit sketch)
  if @is_cramped(unlimited) {
    @recover(edit sketch, unlimited, max(priced_profit, likely), turns)
  }

  sketch
}

fn Fitter.best_plan(self, unlimited: Plan) -> Plan {
  claim @brief.is_met_by(result)

  :paying(booked) =
    @brief.book(@best_sketch(unlimited)) else panic("the accounts share out gains as a plan does")
  booked
}

// A run with limits may take three times as long as one without. That one is quick where there are
// few stores or each has few parcels, so the prices get fewer turns to settle then.
fn affordable_turns(store_count: Int, parcel_count: Int) -> Int {
  2 + min(min(store_count / 5, parcel_count / store_count / 2), 4)
}

// `unlimited` is the plan that the chain, the season and `max_parcels` give with no limits.
// `walk_steps` is the most for one walk of annealing, and the default takes about a second.
pub fn within_limits(
  chain: Chain,
  season: Season,
  max_parcels: Int?,
  limits: [Limits],
  take unlimited: Plan,
  walk_steps: Int = 1_000_000,
) -> Plan {
  proved require identical(unlimited.chain, chain)
  proved require identical(unlimited.forecasts, forecast.for_chain(chain, season))
  proved require if max_parcels is some(limit) { unlimited.parcels.size <= limit }
  claim identical(result.chain, chain) and identical(result.forecasts, unlimited.forecasts)
  claim result.min_profit == unlimited.min_profit
  claim if max_parcels is some(limit) { result.parcels.size <= limit }
  claim keeps_limits(result.parcels, limits)

  // Limits that the plan already keeps don't change it.
  claim if keeps_limits(unlimited.parcels, limits) { identical(result, unlimited) }

  if are_kept(limits, unlimited.parcels) { return unlimited }

  forecasts = forecast.for_chain(chain, season)
  brief = Brief(chain, forecasts, max_parcels, unlimited.min_profit).with_limits(limits)
  fitted = Fitter { brief, walk_steps }.best_plan(unlimited)
  if not are_kept(limits, fitted.parcels) { panic("the search ends within every store's limits") }
  if max_parcels is some(limit) and fitted.parcels.size > limit {
    panic("the search opens no more lanes than the network allows")
  }

  fitted
}
