// Searches from the other end, where many parcels would pay though no first few do. Scattered stock
// takes dozens to one hub, and a glut takes dozens from one store. These start with all such
// parcels going, and take away the weakest until the rest pay.
import parallel
import ../chain { Chain, Lane, Money }
import ../forecast { Forecast }
import ../plan { Plan }
import ./accounts { Accounts }
import ./brief { Brief }
import ./draft { Draft }
import ./fraction { Fraction }
import ./greedy
import ./network { Network }
import ./sketch { Sketch }

// Stock is scattered if it takes more than this many pairs of broken runs to find one that makes a
// range.
const pairs_per_range = 7

// Returns whether two broken runs of a style would seldom make a range, by trying each with the
// next.
pub fn is_scattered(chain: Chain) -> Bool {
  var pairs = 0, ranges = 0
  for style in chain.styles {
    runs = List
      .filled_by(chain.stores.size, store => style.free_at(store))
      .filter(counts => style.is_broken(counts))
    for at in 1..runs.size {
      joined = List.filled_by(style.items.size, size => runs[at - 1][size] + runs[at][size])
      pairs += 1
      if style.is_presentable(joined) { ranges += 1 }
    }
  }

  ranges * pairs_per_range < pairs
}

// Returns what the store would earn from the ranges that it could make of all the broken runs
// within its reach.
fn appetite(blank: [Draft], forecasts: [Forecast], network: Network, store: Int) -> Money {
  var total: Money = 0
  for style, draft in blank {
    if not draft.can_receive(store) { continue }
    sources = network.inbound[store].map(route => route.source())
    counts = draft.pooled(store, sources)
    if forecasts[style].style.is_presentable(counts) {
      total += forecasts[style].worth(store, counts)
    }
  }

  total
}

// The lanes that are left take over some of what a closed one held, so a turn closes only one for
// each this many that don't pay or are too many.
const bad_lanes_per_closing = 6

// Returns the next of these lanes to close, which are weakest first. That includes one from each
// store that sends too many.
fn next_to_close(lanes: [Lane], loser_count: Int, network: Network) -> Set<Lane> {
  too_many = max(loser_count, lanes.size - (network.max_open else lanes.size))
  var closing = Set.of(lanes[..too_many.ceil_div(bad_lanes_per_closing)])
  for store, sent in lanes.group_by(lane => lane.from) {
    if network.ledger.limits[store].max_parcels is some(most) and sent.size > most {
      closing.add(sent[0])
    }
  }

  closing
}

// Closes lanes until every parcel is worth sending, and there are no more than may go. It pays no
// heed to garments or room.
pub fn thin_out(edit sketch: Sketch) {
  loop {
    accounts = Accounts(sketch)
    closing = next_to_close(accounts.weakest_first(), accounts.loser_count(), sketch.network)
    if closing.is_empty() { break }
    greedy.do_without(edit sketch, closing)
  }

  sketch.open_lanes_in_use()
}

fn gather_along(forecasts: [Forecast], take open: Network) -> Sketch {
  drafts = parallel.filled_by(forecasts.size, style => greedy.redraft(forecasts, style, open))
  var sketch = Sketch(forecasts, drafts, open)
  thin_out(edit sketch)
  sketch
}

// This many of the likeliest hubs are each tried alone.
const lone_hubs = 4

// While a gathering is behind, it's widened only for as long as its profit grows by this much.
const promising_growth = Fraction { one_in: 5 }

// Finds the best single hub, and then doubles their number for as long as that's promising, or adds
// anything at all once the profit is above `to_beat`. The sketch has only the lanes that were tried
// for it, as if the rest had been banned.
pub fn gather(forecasts: [Forecast], network: Network, to_beat: Money) -> Sketch {
  from forecasts

  var best = Sketch.blank(forecasts, network.with_only(_ => false))
  appetites = parallel.filled_by(
    network.inbound.size,
    store => appetite(best.drafts, forecasts, network, store),
  )
  hubs = List.filled_by(appetites.size, store => store).sorted_by(store => -appetites[store])
  for hub in hubs.first_items(lone_hubs) {
    single = gather_along(forecasts, network.with_only(lane => lane.to == hub))
    if single.profit() > best.profit() { best = single }
  }

  var count = 1
  while count < hubs.size {
    count *= 2
    lanes = Set.of(best.network.open_lanes())
    added = hubs.first_items(count).filter(hub => not lanes.any(lane => lane.to == hub))
    open = network.with_only(lane => lanes.has(lane) or added.has(lane.to))
    (before, wider) = (best.profit(), gather_along(forecasts, open))
    after = wider.profit()
    if after > before { best = wider }
    needed = if max(before, after) > to_beat { 0 } else { promising_growth.part_of(before) }
    if after - before <= needed { break }
  }

  best
}

// Sharing out gluts calls for another search, which isn't worth its time for this much or less.
const negligible_spread = Fraction { one_in: 20 }

// Returns the plan with its gluts shared out along any lanes, if it then earns more.
pub fn spread(brief: Brief, found: Plan) -> Sketch? {
  from brief

  var drafts = brief.drafts_of(found)
  (before, to_beat) = (drafts.sum(draft => draft.profit()), found.whole_profit())
  outlets = brief.network().with_only(_ => true).outlets()
  drafts.parallel_each((style, edit draft) => draft.share_gluts(brief.forecasts[style], outlets))
  added = drafts.sum(draft => draft.profit()) - before
  if added <= negligible_spread.part_of(to_beat) { return none }
  var sketch = brief.sketch_of(drafts)
  thin_out(edit sketch)
  if sketch.profit() > to_beat { sketch } else { none }
}
