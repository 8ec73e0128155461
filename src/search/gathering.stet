// Searches from the other end, where many parcels would pay though no first few do. Scattered stock
// takes dozens to one hub, and a glut takes dozens from one store. These start with all such
// parcels going, and take away the weakest until the rest pay.
import parallel
import ../chain { Chain, Lane, Money }
import ../forecast { Forecast }
import ./accounts { Accounts }
import ./draft { Draft }
import ./greedy
import ./network { Network }

// Drafts in which every parcel is worth sending, with their lanes and the whole plan's profit.
pub data Gathering { drafts: List<Draft>, lanes: Set<Lane>, profit: Money }

// Returns whether two broken runs of a style would seldom make a range, by trying each with the
// next.
pub fn is_scattered(chain: Chain) -> Bool {
  var pairs = 0, ranges = 0
  for style in chain.styles {
    runs = List
      .filled_by(chain.stores.size, store => style.free_at(store))
      .filter(counts => style.is_broken(counts))
    for at in 1..runs.size {
      joined = List.filled_by(style.items.size, size => runs[at - 1][size] + runs[at][size])
      pairs += 1
      if style.is_presentable(joined) { ranges += 1 }
    }
  }

  ranges * 7 < pairs
}

// Returns what the store would earn from the ranges that it could make of all the broken runs
// within its reach.
fn appetite(blank: [Draft], forecasts: [Forecast], network: Network, store: Int) -> Money {
  var total: Money = 0
  for style, draft in blank {
    if not draft.can_receive(store) { continue }
    sources = network.inbound[store].map(route => route.source())
    counts = draft.pooled(store, sources)
    if forecasts[style].style.is_presentable(counts) {
      total += forecasts[style].worth(store, counts)
    }
  }

  total
}

// Returns the next of these lanes to close, which are weakest first. Those that are left take over
// some of what a closed one held, so it's only a sixth of those that don't pay or are too many, and
// one from each store that sends too many.
fn next_to_close(lanes: [Lane], loser_count: Int, network: Network) -> Set<Lane> {
  too_many = max(loser_count, lanes.size - (network.max_open else lanes.size))
  var closing = Set.of(lanes[..too_many.ceil_div(6)])
  for store, sent in lanes.group_by(lane => lane.from) {
    if network.ledger.limits[store].max_parcels is some(most) and sent.size > most {
      closing.add(sent[0])
    }
  }

  closing
}

// Closes lanes until every parcel is worth sending, and there are no more than may go. It pays no
// heed to garments or room.
pub fn thin_out(take drafts: List<Draft>, forecasts: [Forecast], take open: Network) -> Gathering {
  loop {
    accounts = Accounts(drafts, forecasts, open)
    lanes = accounts.weakest_first()
    closing = next_to_close(lanes, accounts.loser_count(), open)
    if closing.is_empty() {
      fixed_costs = lanes.sum(lane => open.route(lane).rate.per_parcel)
      profit = drafts.sum(draft => draft.profit()) - fixed_costs
      return Gathering { drafts, lanes: Set.of(lanes), profit }
    }

    for lane in closing { open.ban(lane) }
    drafts.parallel_each((style, edit draft) => {
      if draft.sent().any(flow => closing.has(flow.lane)) {
        draft = greedy.replacement(forecasts, style, open)
      }
    })
  }
}

fn gather_along(forecasts: [Forecast], open: Network) -> Gathering {
  drafts = parallel.filled_by(forecasts.size, style => greedy.redraft(forecasts, style, open))
  thin_out(drafts, forecasts, open)
}

// Tries the likeliest hubs one at a time. It then doubles their number for as long as that adds a
// fifth to the profit, or anything at all once that's above `to_beat`.
pub fn gather(forecasts: [Forecast], network: Network, to_beat: Money) -> Gathering {
  blank = forecasts.map(each => Draft(each, network.inbound.size))
  appetites =
    parallel.filled_by(network.inbound.size, store => appetite(blank, forecasts, network, store))
  hubs = List.filled_by(appetites.size, store => store).sorted_by(store => -appetites[store])
  var best = Gathering { drafts: blank, lanes: Set(), profit: 0 }
  for hub in hubs.first_items(4) {
    single = gather_along(forecasts, network.with_only(lane => lane.to == hub))
    if single.profit > best.profit { best = single }
  }

  var count = 1
  while count < hubs.size {
    count *= 2
    added = hubs.first_items(count).filter(hub => not best.lanes.any(lane => lane.to == hub))
    open = network.with_only(lane => best.lanes.has(lane) or added.has(lane.to))
    (before, wider) = (best.profit, gather_along(forecasts, open))
    if wider.profit > before { best = wider }
    needed = if best.profit > to_beat { 0 } else { before.div(5, :down) }
    if best.profit - before <= needed { break }
  }

  best
}

// Returns the drafts with their gluts shared out along any lanes, if they then earn more than
// `to_beat`. That calls for another search, which isn't worth its time for 5% or less.
pub fn spread(
  take drafts: List<Draft>,
  forecasts: [Forecast],
  network: Network,
  to_beat: Money,
) -> List<Draft>? {
  before = drafts.sum(draft => draft.profit())
  outlets = network.with_only(_ => true).outlets()
  drafts.parallel_each((style, edit draft) => draft.share_gluts(forecasts[style], outlets))
  if drafts.sum(draft => draft.profit()) - before <= to_beat.div(20, :down) { return none }
  lanes = Set.of(drafts.flat_map(draft => draft.sent()).map(flow => flow.lane))
  thinned = thin_out(drafts, forecasts, network.with_only(lane => lanes.has(lane)))
  if thinned.profit > to_beat { thinned.drafts } else { none }
}
