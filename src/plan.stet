// Turns the search's drafts into a plan in which every parcel pays for itself.
import parallel
import ./allocation { Allocation, Pack, allocates }
import ./chain { Chain, Lane, Money, Price }
import ./demand { Season }
import ./forecast { Forecast, is_for }
import ./gains { chain_gain, whole_gain }
import ./parcels { Parcel, are_parts_of, earn_their_gains, holds_exactly, makes, promised }
import ./search/draft { Draft }
import ./search/gathering
import ./search/greedy
import ./search/network { Network }

// The parcels are in the order of their `numbers`, which they're given best first when the plan is
// made. `gain` is the whole plan's.
pub type Plan {
  pub readonly chain: ProofOnly<Chain>,
  pub readonly forecasts: ProofOnly<List<Forecast>>,
  pub readonly min_profit: Price,
  pub readonly allocations: List<Allocation>,
  pub readonly parcels: List<Parcel>,
  pub readonly numbers: Map<Lane, Int>,
  pub readonly gain: Money,
}
  // There's one allocation for each of the chain's styles, and it starts from that style's stock.
  claim allocates(@chain, @allocations)
  // The parcels hold just what was booked, and no two go along the same lane.
  claim holds_exactly(@parcels, @allocations)
  claim @parcels.all_distinct(parcel => parcel.lane)
  // A parcel goes only along a lane that has a rate, and is charged that rate.
  claim every parcel in @parcels { @chain.rates.get(parcel.lane) == parcel.rate }
  // A parcel is proposed only when its expected gain exceeds its cost.
  claim every parcel in @parcels { makes(parcel) > 0 }
  // No parcel makes less than the least profit.
  claim every parcel in @parcels { makes(parcel) >= @min_profit.units }
  // The whole plan's gain is exactly what it adds to the chain's forecast.
  claim is_for(@forecasts, @chain) and @gain.units == chain_gain(@forecasts, @allocations)
  // No gain is counted twice: the parcels promise no more than the whole plan is forecast to bring.
  claim promised(@parcels) <= @gain.units
  // No line of a parcel is credited with more than its own pack adds.
  claim earn_their_gains(@parcels, @forecasts, @allocations)

fn allocate(chain: Chain, style: Int, packs: [Pack]) -> Allocation {
  Allocation(chain.styles[style], chain.stores.size, packs) catch e {
    panic("the search proposed a transfer that breaks a rule: {e}")
  }
}

// Drafts make a plan only if every parcel pays and makes the least profit. Parcels to one store can
// undercut each other, and the rest may pay once its worst has gone. So `losing` has only those.
pub type Booking = paying(Plan) | losing(List<Parcel>)

// Works out the drafts' parcels, and leaves just their lanes open.
pub fn book(
  chain: Chain,
  forecasts: [Forecast],
  min_profit: Price,
  drafts: [Draft],
  edit network: Network,
) -> Booking {
  proved require is_for(forecasts, chain)
  claim if result is :paying(plan) {
    identical(plan.chain, chain)
      and identical(plan.forecasts, forecasts)
      and plan.min_profit == min_profit
  }

  allocations =
    parallel.filled_by(chain.styles.size, style => allocate(chain, style, drafts[style].packs()))
  var proposed = parcels.assemble(chain, forecasts, allocations)
  proposed.sort_by(parcel => (-parcel.profit(), parcel.lane.from, parcel.lane.to))
  network.open_only(Set.of(proposed.map(parcel => parcel.lane)))
  losers = proposed.filter(parcel => not parcel.is_worth_sending(min_profit))
  if not losers.is_empty() {
    by_keeper = losers.group_by(parcel => parcel.lane.to)
    return :losing(by_keeper.map((_, rivals) => rivals.last() else panic("a group isn't empty")))
  }

  gain = whole_gain(forecasts, allocations)
  numbers = Map.of_pairs(List.filled_by(proposed.size, at => (proposed[at].lane, at + 1)))
  :paying(Plan {
    chain: proof_only(chain),
    forecasts: proof_only(forecasts),
    min_profit,
    allocations,
    parcels: proposed,
    numbers,
    gain,
  })
}

// A parcel that paid when the search accepted it may not any more, or may pay only as one of a
// pair. This bans such parcels' lanes, and plans their styles again, until every parcel pays and
// makes the least profit. Each turn bans a lane and opens none, so it ends.
fn settle(
  chain: Chain,
  forecasts: [Forecast],
  min_profit: Price,
  edit drafts: [Draft],
  edit network: Network,
) -> Plan {
  proved require is_for(forecasts, chain)
  claim identical(result.chain, chain) and identical(result.forecasts, forecasts)
  claim result.min_profit == min_profit

  loop {
    losers = match book(chain, forecasts, min_profit, drafts, edit network) {
      :paying(plan) => return plan
      :losing(worst) => worst
    }

    var affected = Set<Int>()
    for parcel in losers {
      network.ban(parcel.lane)
      affected.extend(parcel.lines.map(line => line.style))
    }

    drafts.parallel_each((style, edit draft) => {
      if affected.has(style) { draft = greedy.replacement(forecasts, style, network) }
    })
  }
}

// The search commits each style to the first parcel that suits it, before it knows which others
// will go. Now that it does, a fresh start often finds a style better keepers.
pub fn reconsider(forecasts: [Forecast], edit drafts: [Draft], network: Network) {
  drafts.parallel_each((style, edit draft) => {
    fresh = greedy.redraft(forecasts, style, network)
    if fresh.net_worth() > draft.net_worth() { draft = fresh }
  })
}

// Returns the plan without the parcels along these lanes, or these styles' lines in the others. The
// caller has to have held back enough to leave every range presentable and every parcel worth
// sending.
pub fn Plan.without(
  self,
  chain: Chain,
  forecasts: [Forecast],
  lanes: Set<Lane>,
  held: Set<(Lane, Int)>,
) -> Plan {
  proved require identical(@chain, chain), identical(@forecasts, forecasts)
  claim identical(result.chain, chain) and identical(result.forecasts, forecasts)
  claim result.min_profit == @min_profit and identical(result.numbers, @numbers)
  claim every parcel in result.parcels { not lanes.has(parcel.lane) }
  claim are_parts_of(result.parcels, @parcels)

  allocations = parallel.filled_by(chain.styles.size, style => {
    packs = @allocations[style].packs.filter(
      pack => not lanes.has(pack.lane) and not held.has((pack.lane, style))
    )
    allocate(chain, style, packs)
  })

  var left = parcels.assemble(chain, forecasts, allocations)
  left.sort_by(parcel => @number_of(parcel))
  if not left.all(parcel => parcel.is_worth_sending(@min_profit)) {
    panic("a parcel that isn't worth sending is held back")
  }

  prove every parcel in left { parcel.lines.size > 0 }
  prove every style in 0..allocations.size {
    every pack in allocations[style].packs { not lanes.has(pack.lane) }
  }

  prove every style in 0..allocations.size {
    every pack: Pack {
      allocations[style].packs.count_of(pack) <= @allocations[style].packs.count_of(pack)
    }
  }

  prove every parcel in left { not lanes.has(parcel.lane) } by {
    parcels.line_is_booked(left, allocations, parcel, parcel.lines[0])
  }

  prove every parcel in left {
    any original in @parcels { parcels.is_part_of(parcel, original) }
  } by {
    parcels.is_part_of_agreed(left, allocations, @parcels, @allocations, parcel)
  }

  Plan { ..copy self, allocations, parcels: left, gain: whole_gain(forecasts, allocations) }
}

// Returns a draft for each style, from which a search can go on.
pub fn Plan.drafts(self, chain: Chain, forecasts: [Forecast]) -> List<Draft> {
  parallel.filled_by(
    forecasts.size,
    style => Draft.with_packs(forecasts[style], chain, @allocations[style].packs),
  )
}

pub fn Plan.number_of(self, parcel: Parcel) -> Int { @numbers[parcel.lane] }

pub fn Plan.profit(self) -> Money { @parcels.sum(parcel => parcel.profit()) }

pub fn Plan.cost(self) -> Money { @parcels.sum(parcel => parcel.cost()) }

pub fn Plan.whole_profit(self) -> Money { @gain - @cost() }

// Returns what a new parcel has to make more than. Exactly the least profit is enough.
pub fn margin_for(min_profit: Price) -> Money { max(min_profit - Money(0.01), 0) }

// A ban may make other parcels worthwhile, so the search runs again. Few gains are left after this.
const max_passes = 4

// Searches on from drafts in which every parcel is worth sending, and returns the best plan found.
fn complete(
  chain: Chain,
  forecasts: [Forecast],
  max_parcels: Int?,
  min_profit: Price,
  take drafts: List<Draft>,
) -> Plan {
  proved require is_for(forecasts, chain)
  claim identical(result.chain, chain) and identical(result.forecasts, forecasts)
  claim result.min_profit == min_profit

  margin = margin_for(min_profit)
  var network = Network(chain, max_parcels, margin)
  var best = settle(chain, forecasts, min_profit, edit drafts, edit network)  // This bans nothing.
  var best_drafts = copy drafts
  for _ in 0..max_passes {
    if not greedy.improve(edit drafts, forecasts, edit network) { break }
    reconsider(forecasts, edit drafts, network)
    plan = settle(chain, forecasts, min_profit, edit drafts, edit network)
    if plan.whole_profit() > best.whole_profit() { (best, best_drafts) = (plan, copy drafts) }
  }

  // A banned lane may pay with other contents, and the search stops early. So this lifts the bans,
  // and adds what can't make any parcel stop paying.
  network = Network(chain, max_parcels, margin)
  network.open_only(Set.of(best.parcels.map(parcel => parcel.lane)))
  greedy.add_leftovers(edit best_drafts, forecasts, edit network)
  settle(chain, forecasts, min_profit, edit best_drafts, edit network)
}

// The search adds a few parcels at a time, so it can't get going where runs take several, and those
// are dear for what they bring.
pub fn may_have_stalled(chain: Chain, found: Plan) -> Bool {
  tolls = found.parcels.sum(parcel => parcel.rate.per_parcel + found.min_profit)
  found.parcels.is_empty()
    or (tolls >= found.whole_profit().div(3, :down) and gathering.is_scattered(chain))
}

pub fn propose(
  chain: Chain,
  season: Season,
  max_parcels: Int? = none,
  min_profit: Price = 0,
) -> Plan {
  claim identical(result.chain, chain)
  claim identical(result.forecasts, forecast.for_chain(chain, season))
  claim if max_parcels is some(limit) { result.parcels.size <= limit }
  claim result.min_profit == min_profit

  margin = margin_for(min_profit)
  forecasts = forecast.for_chain(chain, season)
  var drafts = forecasts.map(each => Draft(each, chain.stores.size))

  // To the search a margin is one more cost, and it would settle for fewer parcels than could clear
  // it. So it starts from a pass without one, which `settle` thins out.
  if margin > 0 {
    var unhindered = Network(chain, max_parcels)
    _ = greedy.improve(edit drafts, forecasts, edit unhindered)
    reconsider(forecasts, edit drafts, unhindered)
    _ = settle(chain, forecasts, min_profit, edit drafts, edit unhindered)
  }

  var best = complete(chain, forecasts, max_parcels, min_profit, drafts)
  network = Network(chain, max_parcels, margin)
  if may_have_stalled(chain, best) {
    gathered = gathering.gather(forecasts, network, best.whole_profit())

    // Completing it takes as long as the first search, and seldom adds more than a quarter.
    if gathered.profit > best.whole_profit() - best.whole_profit().div(5, :down) {
      rival = complete(chain, forecasts, max_parcels, min_profit, gathered.drafts)
      if rival.whole_profit() > best.whole_profit() { best = rival }
    }
  }

  if best.parcels.size != max_parcels {
    drafts = best.drafts(chain, forecasts)
    if gathering.spread(drafts, forecasts, network, best.whole_profit()) is some(better) {
      best = complete(chain, forecasts, max_parcels, min_profit, better)
    }
  }

  if max_parcels is some(limit) and best.parcels.size > limit {
    panic("the search opens no more lanes than the network allows")
  }

  best
}
