// Adds pairs of parcels that go opposite ways between two stores, where neither would fit alone.
// Prices find longer rings, but where stores have few parcels to balance, trimming may unravel
// them. Like repacking, this moves only lone packs.
import parallel
import ../chain { Lane, Money }
import ../ledger { Flow, Ledger }
import ../search/knapsack { Piece }
import ../search/network { Route }
import ../search/sketch { Sketch }

// A run that could go along a lane.
data Run { style: Int, lane: Lane, piece: Piece }

fn Run.flow(self) -> Flow { Flow { lane: @lane, garments: @piece.garments } }

data Swap { lanes: [Lane; 2], runs: List<Run>, profit: Money }

// Returns the runs that would pay along the lane, with the densest last.
fn runs_along(sketch: Sketch, lane: Lane, route: Route, max_garments: Int) -> List<Run> {
  var runs = List<Run>()
  for style, draft in sketch.drafts {
    piece =
      draft.lone_pack(sketch.forecasts[style], lane.to, route.source(), max_garments) else continue
    if piece.profit > 0 { runs.push(Run { style, lane, piece }) }
  }

  runs.sorted_by(run => run.piece.density())
}

// Picks the parcel that has fewer garments, or else the denser run to add.
fn next_way(waiting: [List<Run>], flows: [Flow]) -> Int? {
  [0, 1]
    .filter(way => not waiting[way].is_empty())
    .min_by(way => (flows[way].garments, -waiting[way][waiting[way].size - 1].piece.density()))
}

// Tries every swap of one run each way. `runs` has those for each of the two routes.
fn best_pair(runs: [List<Run>], routes: [Route], ledger: Ledger) -> Swap? {
  var best: Swap? = none
  for there in runs[0].filter(run => run.piece.profit > routes[0].toll()) {
    for back in runs[1] {
      if back.style == there.style or back.piece.profit <= routes[1].toll() { continue }
      profit = there.piece.profit + back.piece.profit - routes.sum(route => route.toll())
      if profit > (best?.profit else 0) and ledger.added_excess([there.flow(), back.flow()]) == 0 {
        best = Swap { lanes: [there.lane, back.lane], runs: [there, back], profit }
      }
    }
  }

  best
}

// Fills the two parcels in step, and keeps them as they were the last time that they fitted and
// both paid. If they never did, a single pair of runs still may.
fn best_swap(sketch: Sketch, a: Int, b: Int, is_thorough: Bool) -> Swap? {
  network = sketch.network
  lanes = [Lane { from: a, to: b }, Lane { from: b, to: a }]
  routes = [try network.find_route(lanes[0]), try network.find_route(lanes[1])]
  if not network.can_open(routes) { return none }
  spaces = lanes.map(lane => network.ledger.garments_left(lane.from))
  candidates = List.filled_by(2, way => runs_along(sketch, lanes[way], routes[way], spaces[way]))
  var waiting = copy candidates
  var flows = lanes.map(lane => Flow { lane, garments: 0 })
  var profits = routes.map(route => -route.toll())
  var runs = List<Run>(), styles = Set<Int>(), kept = 0, profit: Money = 0
  while next_way(waiting, flows) is some(way) {
    run = waiting[way].pop() else panic("this way has a run")
    if styles.has(run.style) or flows[way].garments + run.piece.garments > spaces[way] { continue }
    flows[way].garments += run.piece.garments
    profits[way] += run.piece.profit
    styles.add(run.style)
    runs.push(run)
    if profits.all(each => each > 0) and network.ledger.added_excess(flows) == 0 {
      (kept, profit) = (runs.size, profits.sum())
    }
  }

  if kept == 0 {
    return if is_thorough { best_pair(candidates, routes, network.ledger) } else { none }
  }

  Swap { lanes, runs: runs[..kept], profit }
}

// Adds swaps, best first. The sketch has to be within the limits, and stays so. `is_thorough`
// misses no swap of one run each, though such thin parcels may take the place of better ones.
pub fn add_swaps(edit sketch: Sketch, is_thorough: Bool = false) {
  limits = sketch.network.ledger.limits
  by_store = parallel.filled_by(limits.size, a => List.filled_by(a, b => b).filter_map(b => {
    if limits[a].room is none and limits[b].room is none { return none }
    ((try best_swap(sketch, a, b, is_thorough)).profit, a, b)
  }))

  for (_, a, b) in by_store.flat_map(each => each).sorted_by(((profit, _, _)) => -profit) {
    swap = best_swap(sketch, a, b, is_thorough) else continue
    for Run { style, lane, .. } in swap.runs {
      source = sketch.network.route(lane).source()
      effect = sketch.effect_of(style, :send(source, lane.to)) else panic("a lone pack can go")
      sketch.revise(style, effect)
    }

    for lane in swap.lanes { sketch.network.open(lane) }
  }
}
