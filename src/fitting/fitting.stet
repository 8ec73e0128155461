// Makes a plan for the stores' limits, when the plan without them asks too much of some store.
// That nearly always takes one attempt, and strategies.stet lists what an attempt tries.
import ../chain { Chain }
import ../demand { Season }
import ../forecast
import ../limits { Limits, are_kept, keeps_limits }
import ../plan { Plan }
import ../search/brief { Brief }
import ../search/draft { Draft }
import ./finishing
import ./strategies { Attempt, with_half_the_room }

// Makes an attempt within the brief's limits, and then within half the room for as long as another
// is needed.
fn attempts(brief: Brief, unlimited: Plan, walk_steps: Int) -> List<Attempt> {
  var made = List<Attempt>(), limits = copy brief.limits
  loop {
    attempt = strategies.attempt(brief.with_limits(limits), unlimited, walk_steps)
    needs_another = attempt.needs_another
    made.push(attempt)
    if not needs_another { return made }
    limits = with_half_the_room(limits) else return made
  }
}

// Works back from the tightest attempt. The best so far is given the room of the one before, and
// replaces it if it then earns more.
fn best_of(brief: Brief, take made: List<Attempt>) -> List<Draft> {
  var best = (made.pop() else panic("there's always one attempt")).drafts
  while made.pop() is some(attempt) {
    looser = brief.with_limits(attempt.limits)
    var sketch = looser.sketch_of(attempt.drafts)
    finishing.keep_better(looser, edit sketch, best)
    best = sketch.drafts
  }

  best
}

fn best_plan(brief: Brief, unlimited: Plan, walk_steps: Int) -> Plan {
  claim brief.is_met_by(result)

  :paying(booked) = brief.book(best_of(brief, attempts(brief, unlimited, walk_steps)))
    else panic("the accounts share out gains as a plan does")
  booked
}

// `unlimited` is the plan that the chain, the season and `max_parcels` give with no limits.
// `walk_steps` is the most for one walk of annealing, and the default takes about a second.
pub fn within_limits(
  chain: Chain,
  season: Season,
  max_parcels: Int?,
  limits: [Limits],
  take unlimited: Plan,
  walk_steps: Int = 1_000_000,
) -> Plan {
  proved require identical(unlimited.chain, chain)
  proved require identical(unlimited.forecasts, forecast.for_chain(chain, season))
  proved require if max_parcels is some(limit) { unlimited.parcels.size <= limit }
  claim identical(result.chain, chain) and identical(result.forecasts, unlimited.forecasts)
  claim result.min_profit == unlimited.min_profit
  claim if max_parcels is some(limit) { result.parcels.size <= limit }
  claim keeps_limits(result.parcels, limits)

  // Limits that the plan already keeps don't change it.
  claim if keeps_limits(unlimited.parcels, limits) { identical(result, unlimited) }

  if are_kept(limits, unlimited.parcels) { return unlimited }

  forecasts = forecast.for_chain(chain, season)
  brief = Brief(chain, forecasts, max_parcels, unlimited.min_profit).with_limits(limits)
  fitted = best_plan(brief, unlimited, walk_steps)
  if not are_kept(limits, fitted.parcels) { panic("the search ends within every store's limits") }
  if max_parcels is some(limit) and fitted.parcels.size > limit {
    panic("the search opens no more lanes than the network allows")
  }

  fitted
}
