// The `recover` strategy, which wins back what a plan has lost on its way into very little room.
part of strategies

// A loss of no more than this, from what was hoped for, is likely to be the limits' own.
const bearable_with_small_packs = Fraction { one_in: 3 }
const bearable_with_large_packs = Fraction { one_in: 10 }

fn Fitter.has_unravelled(self, sketch: Sketch) -> Bool {
  bearable = if @survey.has_large_packs() {
    bearable_with_large_packs
  } else {
    bearable_with_small_packs
  }

  sketch.profit() < bearable.taken_from(@hoped)
}

// Whether a plan unravels is largely luck, and one for less room keeps these limits too. Returns
// none if there's no room to halve.
pub fn with_half_the_room(limits: [Limits]) -> List<Limits>? {
  if limits.all(each => (each.room else 0) == 0) { return none }
  limits.map(each => Limits { ..each, room: each.room.map(room => Limit(room / 2)) })
}

// This is a second or two, and a large chain is still searched once more.
const retry_effort = 10_000_000

// Tries an opening for half the room, and half of that, until the sketch isn't unravelled.
fn Fitter.try_less_room(self, edit sketch: Sketch) {
  from self

  var tighter = copy @brief.limits
  for _ in 0..max(retry_effort / @survey.effort, 1) {
    if not @has_unravelled(sketch) { return }
    tighter = with_half_the_room(tighter) else return
    drafts = finishing.opening(@brief.with_limits(tighter), @survey.price_turns).sketch.drafts
    keep_better(@brief, edit sketch, drafts)
  }
}

// A step of a walk takes longer with more garments to value, and twice as long with packs of this
// size.
const half_speed_pack = 150

// A walk cools in stages, and needs at least `min_stages`. A large chain can't afford that many,
// and a tiny one has been shaken instead.
const stages_per_garment = 2
const min_stages = 150
const max_stages = 1200

// With large packs, short walks are repeated for up to the time of this many of the longest.
const time_in_walks = 2
const max_rounds = 10

// A round that adds no more than this is the last, unless the sketch is still unravelled.
const negligible_round = Fraction { one_in: 50 }

fn Fitter.anneal(self, edit sketch: Sketch) {
  from self

  Survey { garments, pack_size, .. } = @survey
  scale = Scale {
    garments: F64(pack_size),
    profit: F64(@unlimited.whole_profit().units) * F64(pack_size) / F64(garments),
  }

  steps = @walk_steps * half_speed_pack / (half_speed_pack + pack_size)
  per_stage = annealing.steps_per_stage(@brief.chain)
  stages = min(min(stages_per_garment * garments, max_stages), steps / per_stage)
  if stages < min_stages { return }
  affordable_rounds = min(time_in_walks * steps / (stages * per_stage), max_rounds)
  rounds = if @survey.has_large_packs() { affordable_rounds } else { 1 }
  for round in 0..rounds {
    before = sketch.profit()
    keep_better(@brief, edit sketch, annealing.anneal(@brief.chain, sketch, scale, stages, round))
    has_grown = sketch.profit() - before > negligible_round.part_of(before)
    if not has_grown and not @has_unravelled(sketch) { return }
  }
}
