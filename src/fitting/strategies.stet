// One attempt at a plan within some limits. It opens with a sketch that's guided by prices, and
// then tries each strategy that the sketch calls for. None of them can leave it earning less.
part recovery

import random
import ../chain { Money }
import ../limits { Limit, Limits }
import ../plan { Plan }
import ../search/brief { Brief }
import ../search/draft { Draft }
import ../search/fraction { Fraction }
import ../search/gathering
import ../search/proposal
import ../search/sketch { Sketch }
import ./annealing { Scale }
import ./finishing { Opening, finish, keep_better }
import ./random_restarts
import ./survey { Survey }

// These are tried in order. `Fitter.calls_for` says when.
type Strategy =
  | cut_down  // Start from the plan without limits, which a fresh search may not find again.
  | regather  // Gather scattered stock afresh, at hubs that have room for it.
  | shake     // Restart parts of the plan at random, since prices can't tell which few packs fit.
  | recover   // Plan for less room and then anneal, since trimming can unravel a cramped plan.

// `hoped` is about what the limits should allow, and `walk_steps` is the most for one walk of
// annealing.
type Fitter {
  brief: read Brief,
  unlimited: read Plan,
  survey: Survey,
  hoped: Money,
  walk_steps: Int,
}

// Scattered stock is gathered again only if the limits have cost more than this.
const loss_worth_regathering = Fraction { one_in: 20 }

fn Fitter.calls_for(self, strategy: Strategy, sketch: Sketch) -> Bool {
  if @survey.is_too_slow_to_repeat() { return false }
  match strategy {
    :cut_down => sketch.profit() < @survey.likely_profit
    :regather => sketch.profit() < loss_worth_regathering.taken_from(@unlimited.whole_profit())
      and proposal.may_have_stalled(@brief.chain, @unlimited)
    :shake => @affordable_shakes() > 0
    :recover => @survey.is_cramped and (@survey.is_lumpy or @has_unravelled(sketch))
  }
}

fn Fitter.apply(self, strategy: Strategy, edit sketch: Sketch) {
  from self

  match strategy {
    :cut_down => keep_better(@brief, edit sketch, @cut_down())
    :regather => keep_better(@brief, edit sketch, @regather(sketch.profit()))
    :shake => @shake(edit sketch)
    :recover => {
      @try_less_room(edit sketch)
      @anneal(edit sketch)
    }
  }
}

// The drafts of a finished sketch for these limits. `needs_another` says that it has unravelled
// even so, and that the chain is small enough for a whole attempt with less room.
pub data Attempt { limits: List<Limits>, drafts: List<Draft>, needs_another: Bool }

// `unlimited` has to pass some of the brief's limits.
pub fn attempt(brief: Brief, unlimited: Plan, walk_steps: Int) -> Attempt {
  survey = Survey(brief, unlimited)
  Opening { sketch: first, priced_profit } = finishing.opening(brief, survey.price_turns)
  hoped = max(priced_profit, survey.likely_profit)
  fitter = Fitter { brief, unlimited, survey, hoped, walk_steps }
  var sketch = first
  for strategy in Strategy.all {
    if fitter.calls_for(strategy, sketch) { fitter.apply(strategy, edit sketch) }
  }

  needs_another =
    survey.is_lumpy and fitter.calls_for(:recover, sketch) and fitter.has_unravelled(sketch)
  Attempt { limits: brief.limits, drafts: sketch.drafts, needs_another }
}

// Returns what's left of the plan without limits, once it's been finished.
fn Fitter.cut_down(self) -> List<Draft> {
  var sketch = @brief.sketch_of(@brief.drafts_of(@unlimited))
  gathering.thin_out(edit sketch)
  finish(@brief, edit sketch)
  sketch.drafts
}

// This shuns the hubs that hadn't room, and a store that sent too many garments may send fewer
// parcels in proportion.
fn Fitter.regather(self, to_beat: Money) -> List<Draft> {
  var stricter = copy @brief.limits, crowded = Set<Int>()
  for store, edit limit in stricter {
    work = limits.workload_of(@unlimited.parcels, store)
    if limit.room is some(room) and work.change() > room { crowded.add(store) }
    if limit.max_garments is some(most) and work.garments_out > most {
      parcels = max(work.parcels_out * most / work.garments_out, 1)
      limit.max_parcels = Limit(min(parcels, limit.max_parcels else parcels))
    }
  }

  network = @brief.with_limits(stricter).network().with_only(lane => not crowded.has(lane.to))
  var sketch = @brief.sketch_of(gathering.gather(@brief.forecasts, network, to_beat).drafts)
  finish(@brief, edit sketch)
  sketch.drafts
}

// This is about a hundredth of a second, so a large chain isn't shaken at all.
const shake_effort = 70_000
const max_shakes = 100

fn Fitter.affordable_shakes(self) -> Int { min(max_shakes, shake_effort / @survey.effort) }

// Shakes the sketch again and again, and keeps what's no worse.
fn Fitter.shake(self, edit sketch: Sketch) {
  var rng = random.new(1)  // The same input always gives the same plan.
  for _ in 0..@affordable_shakes() {
    var shaken = copy sketch
    random_restarts.shake(edit shaken, edit rng)
    finish(@brief, edit shaken)
    if shaken.profit() >= sketch.profit() { sketch = shaken }
  }
}
