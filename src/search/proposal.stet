// The first search, which makes the best plan that it can with no limits on the stores.
//
// It's a greedy search, which `complete` runs from some start. There's always one from nothing.
// Each `Restart` then gives it a start that it couldn't have reached, where the chain calls for
// one.
import ../chain { Chain, Price }
import ../demand { Season }
import ../forecast
import ../plan { Plan }
import ./brief { Brief }
import ./fraction { Fraction }
import ./gathering
import ./greedy
import ./network { Network }
import ./sketch { Sketch }

// A parcel that paid when the search accepted it may not any more, or may pay only as one of a
// pair. This bans such parcels' lanes, and plans their styles again, until every parcel pays and
// makes the least profit. Each turn bans a lane and opens none, so it ends.
fn book_without_losers(brief: Brief, edit sketch: Sketch) -> Plan {
  claim brief.is_met_by(result)

  loop {
    sketch.open_lanes_in_use()
    match brief.book(sketch.drafts) {
      :paying(booked) => return booked
      :losing(worst) => greedy.do_without(edit sketch, Set.of(worst.map(parcel => parcel.lane)))
    }
  }
}

// A ban may make other parcels worthwhile, so the search runs again. Few gains are left after this.
const max_passes = 4

// Searches on from a sketch in which every parcel is worth sending, and returns the best plan
// found.
fn complete(brief: Brief, take sketch: Sketch) -> Plan {
  claim brief.is_met_by(result)

  brief.lift_bans(edit sketch)
  var profit = book_without_losers(brief, edit sketch).whole_profit()  // This bans nothing.
  var best = copy sketch
  for _ in 0..max_passes {
    if not greedy.improve(edit sketch) { break }
    greedy.reconsider(edit sketch, sketch.styles(), sketch.network.open_part())
    found = book_without_losers(brief, edit sketch).whole_profit()
    if found > profit { (best, profit) = (copy sketch, found) }
  }

  // The search stops early, and has banned some lanes. So this adds what can't make any parcel stop
  // paying.
  brief.lift_bans(edit best)
  greedy.add_leftovers(edit best)
  book_without_losers(brief, edit best)
}

// To the search a margin is one more cost, and it would settle for fewer parcels than could clear
// it. So with a least profit, it starts from a pass without one, which is then thinned out.
fn first_start(brief: Brief) -> Sketch {
  var sketch = Sketch.blank(brief.forecasts, Network(brief.chain, brief.max_parcels))
  if brief.margin() == 0 { return sketch }
  _ = greedy.improve(edit sketch)
  greedy.reconsider(edit sketch, sketch.styles(), sketch.network.open_part())
  _ = book_without_losers(brief, edit sketch)
  sketch
}

// These are tried in order, each against the best plan so far.
type Restart =
  | gather_at_hubs  // for scattered stock, where no first few parcels pay
  | spread_gluts    // for a pile that's too large for any one keeper

// Parcels are dear if their fixed costs and least profits come to this much of the plan's profit.
const dear_tolls = Fraction { one_in: 3 }

// The search adds a few parcels at a time, so it can't get going where runs take several, and those
// are dear for what they bring.
pub fn may_have_stalled(chain: Chain, found: Plan) -> Bool {
  tolls = found.parcels.sum(parcel => parcel.rate.per_parcel + found.min_profit)
  found.parcels.is_empty()
    or (tolls >= dear_tolls.part_of(found.whole_profit()) and gathering.is_scattered(chain))
}

// Completing a start takes as long as the first search, and seldom makes up for being this far
// behind.
const hopeless_lag = Fraction { one_in: 5 }

// Returns none if the plan doesn't call for this restart, or its start isn't worth completing.
fn Restart.start(self, brief: Brief, best: Plan) -> Sketch? {
  from brief

  match self {
    :gather_at_hubs => {
      if not may_have_stalled(brief.chain, best) { return none }
      gathered = gathering.gather(brief.forecasts, brief.network(), best.whole_profit())
      if gathered.profit() > hopeless_lag.taken_from(best.whole_profit()) { gathered } else { none }
    }
    :spread_gluts => {
      if best.parcels.size == brief.max_parcels { return none }
      gathering.spread(brief, best)
    }
  }
}

pub fn propose(
  chain: Chain,
  season: Season,
  max_parcels: Int? = none,
  min_profit: Price = 0,
) -> Plan {
  claim identical(result.chain, chain)
  claim identical(result.forecasts, forecast.for_chain(chain, season))
  claim if max_parcels is some(limit) { result.parcels.size <= limit }
  claim result.min_profit == min_profit

  forecasts = forecast.for_chain(chain, season)
  brief = Brief(chain, forecasts, max_parcels, min_profit)
  var best = complete(brief, first_start(brief))
  for restart in Restart.all {
    rival = complete(brief, restart.start(brief, best) else continue)
    if rival.whole_profit() > best.whole_profit() { best = rival }
  }

  if max_parcels is some(limit) and best.parcels.size > limit {
    panic("the search opens no more lanes than the network allows")
  }

  best
}
