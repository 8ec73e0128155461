// The steps that the strategies share. A sketch is *finished* if it's within the limits, every
// parcel is worth sending, and nothing that fits and pays by itself is left out.
import ../chain { Money }
import ../search/brief { Brief }
import ../search/draft { Draft }
import ../search/fraction { Fraction }
import ../search/greedy
import ../search/sketch { Sketch }
import ./packing
import ./pricing
import ./swaps
import ./trimming

// Leaves the sketch within the limits, with every parcel worth sending and no lane banned.
fn trim(brief: Brief, edit sketch: Sketch) {
  trimming.trim_to_limits(edit sketch)
  brief.lift_bans(edit sketch)
}

// The greedy search gets this many rounds to fill the space that trimming has left.
const filling_rounds = 2

// Repacking has to be last, since it's what makes sure that nothing which fits and pays is left
// out.
pub fn finish(brief: Brief, edit sketch: Sketch) {
  trim(brief, edit sketch)
  swaps.add_swaps(edit sketch)
  for _ in 0..filling_rounds {
    if greedy.run_round(edit sketch) == 0 { break }
  }

  trim(brief, edit sketch)

  // A plan mustn't be empty where two stores could swap a run each.
  if sketch.network.open_lanes().is_empty() { swaps.add_swaps(edit sketch, is_thorough: true) }
  packing.repack(edit sketch)
}

// If finishing costs a priced sketch more than this, one that never left the limits may do better.
const bearable_finishing = Fraction { one_in: 3 }

// `priced_profit` is what the prices led to, before that was brought within the limits.
pub data Opening { sketch: Sketch, priced_profit: Money }

// Returns a finished sketch that's made from nothing, guided by `turns` of prices.
pub fn opening(brief: Brief, turns: Int) -> Opening {
  var plain = brief.blank_sketch(), priced = copy plain
  pricing.negotiate(brief.chain, edit priced, turns)
  priced_profit = priced.profit()
  finish(brief, edit priced)
  if priced.profit() >= bearable_finishing.taken_from(priced_profit) {
    return Opening { sketch: priced, priced_profit }
  }

  finish(brief, edit plain)
  Opening { sketch: if plain.profit() > priced.profit() { plain } else { priced }, priced_profit }
}

// Replaces a finished sketch with these drafts, if they earn more. They have to be within the
// brief's limits or tighter ones, with every parcel worth sending.
pub fn keep_better(brief: Brief, edit sketch: Sketch, take drafts: List<Draft>) {
  from brief

  var rival = brief.sketch_of(drafts)
  packing.repack(edit rival)
  if rival.profit() > sketch.profit() { sketch = rival }
}
