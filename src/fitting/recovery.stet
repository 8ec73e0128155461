// Wins back what a plan has lost on its way into very little room.
part of fitting

// Returns the mean number of garments in the plan's packs.
fn pack_size(made: Plan) -> Int {
  made.parcels.sum(parcel => parcel.garments()) / made.parcels.sum(parcel => parcel.lines.size)
}

// Packs with fewer garments than this can be fitted closely by trimming alone.
const large_pack = 8

// Trimming passes garments on one at a time, so with larger packs than this it can take minutes.
const huge_pack = 5000

// Where a few large packs are much of the plan, prices say little about what's possible. But such a
// chain is small, and can afford to be searched much harder.
fn Fitter.is_lumpy(self, unlimited: Plan) -> Bool {
  pack_size(unlimited) >= large_pack
    and @brief.chain.stores.size * @brief.chain.styles.size <= 120
    and effort_to_search(@brief.chain) <= 1_000_000
}

// Where there's no room for a pack, each that's trimmed puts another store over, and much of a plan
// may be lost that way. With few packs to choose from, that goes for more room too.
fn Fitter.is_cramped(self, unlimited: Plan) -> Bool {
  ample = pack_size(unlimited) * (if @is_lumpy(unlimited) { 3 } else { 1 })
  @brief.limits.any(each => each.room is some(room) and room < ample)
}

// With small packs, a loss of less than a third is likely to be the limits' own.
fn Fitter.has_unravelled(self, sketch: Sketch, unlimited: Plan, hoped: Money) -> Bool {
  bearable = hoped.div(if pack_size(unlimited) >= large_pack { 10 } else { 3 }, :down)
  sketch.profit() < hoped - bearable
}

// Returns none if there's no room to halve.
fn with_half_the_room(limits: [Limits]) -> List<Limits>? {
  if limits.all(each => (each.room else 0) == 0) { return none }
  limits.map(each => Limits { ..each, room: each.room.map(room => Limit(room / 2)) })
}

// This is a second or two, and a large chain is still searched once more.
const retry_effort = 10_000_000

// Whether a plan unravels is largely luck, and one for less room keeps these limits too.
fn Fitter.try_less_room(self, edit sketch: Sketch, unlimited: Plan, hoped: Money, turns: Int) {
  from self

  var tighter = copy @brief.limits
  for _ in 0..max(retry_effort / effort_to_search(@brief.chain), 1) {
    if not @has_unravelled(sketch, unlimited, hoped) { return }
    tighter = with_half_the_room(tighter) else return
    @keep_better(
      edit sketch,
      Fitter { ..self, brief: @brief.with_limits(tighter) }.first_sketch(turns).0.drafts,
    )
  }
}

// Anneals the sketch until it has stopped growing, and no longer looks unravelled.
fn Fitter.rebalance(self, edit sketch: Sketch, unlimited: Plan, hoped: Money) {
  from self

  garments = unlimited.parcels.sum(parcel => parcel.garments())
  size = pack_size(unlimited)
  scale = Scale {
    garments: F64(size),
    profit: F64(unlimited.whole_profit().units) * F64(size) / F64(garments),
  }

  // A step takes longer with more garments to value. A walk needs some hundreds of stages, which a
  // large chain can't afford. A tiny one has been shaken instead.
  steps = @walk_steps * 150 / (150 + size)
  per_stage = annealing.steps_per_stage(@brief.chain)
  stages = min(min(2 * garments, 1200), steps / per_stage)
  if stages < 150 { return }
  rounds = if size >= large_pack { min(2 * steps / (stages * per_stage), 10) } else { 1 }
  for round in 0..rounds {
    before = sketch.profit()
    drafts = annealing.anneal(@brief.chain, sketch, scale, stages, round)
    @keep_better(edit sketch, drafts)
    has_grown = sketch.profit() - before > before.div(50, :down)
    if not has_grown and not @has_unravelled(sketch, unlimited, hoped) { return }
  }
}

// `hoped` is about what the limits should allow, and `turns` is for the prices.
fn Fitter.recover(self, edit sketch: Sketch, unlimited: Plan, hoped: Money, turns: Int) {
  from self

  is_lumpy = @is_lumpy(unlimited)
  if not is_lumpy and not @has_unravelled(sketch, unlimited, hoped) { return }
  @try_less_room(edit sketch, unlimited, hoped, turns)
  @rebalance(edit sketch, unlimited, hoped)
  if is_lumpy
      and @has_unravelled(sketch, unlimited, hoped)
      and with_half_the_room(@brief.limits) is some(tighter) {
    @keep_better(
      edit sketch,
      Fitter { ..self, brief: @brief.with_limits(tighter) }.best_sketch(unlimited).drafts,
    )
  }
}
