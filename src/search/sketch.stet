// A plan in progress. Every search works on one of these, and it's booked as a Plan at the end.
import parallel
import ../chain { Lane, Money }
import ../forecast { Forecast }
import ./draft { Credit, Draft, Effect, Move, Revision }
import ./network { Network }

// Both lists are by style. The network's ledger counts the garments that the drafts send, and since
// only this module can change a draft, no search has to keep the two in step.
pub type Sketch {
  pub readonly forecasts: [Forecast],
  pub readonly drafts: List<Draft>,
  pub network: Network,
}

pub fn Sketch.new(
  forecasts: [Forecast],
  take drafts: List<Draft>,
  take network: Network,
) -> Sketch {
  require network.ledger.garments() == 0

  for draft in drafts { network.ledger.add(draft.sent()) }
  Sketch { forecasts, drafts, network }
}

// Returns a sketch that sends nothing.
pub fn Sketch.blank(forecasts: [Forecast], take network: Network) -> Sketch {
  Sketch { forecasts, drafts: forecasts.map(each => Draft(each, network.inbound.size)), network }
}

pub fn Sketch.styles(self) -> List<Int> { List.filled_by(@drafts.size, style => style) }

// Returns the whole plan's profit, with a parcel along each open lane.
pub fn Sketch.profit(self) -> Money {
  @drafts.sum(draft => draft.profit()) - @network.cost_of_parcels()
}

// Returns none if the revision can't be made.
pub fn Sketch.effect_of(self, style: Int, revision: Revision) -> Effect? {
  @drafts[style].effect_of(@forecasts[style], revision)
}

// Returns how the effect would change each parcel's gain.
pub fn Sketch.credits_for(self, style: Int, effect: Effect) -> List<Credit> {
  @drafts[style].credits_for(@forecasts[style], effect)
}

// Leaves open just the lanes that some pack goes along.
pub fn Sketch.open_lanes_in_use(edit self) {
  var lanes = Set<Lane>()
  for draft in @drafts {
    for flow in draft.sent() { lanes.add(flow.lane) }
  }

  @network.open_only(lanes)
}

// Makes the move, and opens its lanes.
pub fn Sketch.apply(edit self, style: Int, move: Move) {
  @network.ledger.add(@drafts[style].flows(move))
  @drafts[style].apply(@forecasts[style], move)
  for giver in move.givers { @network.open(Lane { from: giver.store, to: move.keeper }) }
}

// The effect has to be one that was worked out for the style's draft as it is now. This opens and
// closes no lane.
pub fn Sketch.revise(edit self, style: Int, effect: Effect) {
  @network.ledger.add(effect.flows)
  @drafts[style].revise(@forecasts[style], effect)
}

// Takes every pack off the lane. That may put a store over its room.
pub fn Sketch.empty(edit self, lane: Lane) {
  for style in 0..@drafts.size {
    if @drafts[style].removal(@forecasts[style], lane) is some(effect) { @revise(style, effect) }
  }
}

pub fn Sketch.replace(edit self, style: Int, take draft: Draft) {
  @network.ledger.remove(@drafts[style].sent())
  @network.ledger.add(draft.sent())
  @drafts[style] = draft
}

// Asks `redraft` about each of these styles and its draft, and takes any new draft that it gives.
pub fn Sketch.replace_each(edit self, styles: [Int], redraft: pure fn(Int, Draft) -> Draft?) {
  var answers = parallel.map(styles, style => redraft(style, @drafts[style]))
  for at, edit answer in answers {
    if answer.take() is some(draft) { @replace(styles[at], draft) }
  }
}

// Changes what these styles' packs are charged for each garment.
pub fn Sketch.set_handling(edit self, styles: [Int], handling: fn(Lane) -> Money) {
  for style in styles { @drafts[style].set_handling(handling) }
}
