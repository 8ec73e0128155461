// Shares out a glut, which is a broken run with more of a size than any one keeper could sell. A
// move sends all of a run to one keeper, and for a glut that may be a loss, though many need it.
part of draft

// Ordinary moves can place fewer garments of a size than this.
const least_pile = 4

// Returns the garments that would give `keeper` a presentable range, each with its giver and size.
fn Draft.completion(
  self,
  style: Style,
  givers: [Int],
  outlets: [List<Outlet>],
  keeper: Int,
) -> List<(Source, Int)>? {
  var needed = List<(Source, Int)>()
  for size, item in style.items {
    if not item.is_core or @holdings[keeper].counts[size] > 0 { continue }
    giver = try givers.max_by(store => @holdings[store].counts[size])
    if @holdings[giver].counts[size] == 0 { return none }
    outlet = try outlets[giver].first_where(each => each.to == keeper)
    needed.push((Source { store: giver, handling: outlet.handling }, size))
  }

  needed
}

// Returns the stores that the givers could leave with a presentable range.
fn Draft.takers(self, style: Style, givers: [Int], outlets: [List<Outlet>]) -> List<Int> {
  outlets[givers[0]].map(outlet => outlet.to).filter(store => {
    @can_receive(store)
      and not givers.has(store)
      and @completion(style, givers, outlets, store) is not none
  })
}

// Returns whether the last of some size would be unlikely to sell, whichever taker had them all.
fn Draft.is_glut(self, forecast: Forecast, giver: Int, takers: [Int]) -> Bool {
  for size, count in @holdings[giver].counts {
    if count >= least_pile and takers.all(taker => {
      last = forecast.worth_of_last(taker, size, @holdings[taker].counts[size] + count)
      last * 2 < forecast.style.markdown
    }) {
      return true
    }
  }

  false
}

fn Draft.hand_over(edit self, forecast: Forecast, giver: Source, keeper: Int, size: Int) {
  @holdings[giver.store].counts[size] -= 1
  @deliver(giver, keeper, size, 1)
  @revalue(forecast, keeper)
}

// What one more garment would add along an outlet, and about what its parcel would have to spare.
data Bid { outlet: Outlet, profit: Money, spare: Money }

// A garment goes where it earns most. But all of them have to go, and those that won't sell mustn't
// stop a parcel from paying while another could bear them.
fn outbids(a: Bid, b: Bid) -> Bool { a.rank() > b.rank() }

fn Bid.rank(self) -> (Bool, Money, Money) {
  if @profit > 0 or @spare > 0 { (true, @profit, @spare) } else { (false, 0, @spare) }
}

// `gain` is what the lane's parcel can count on for the garments that it has so far.
fn Draft.bid(self, forecast: Forecast, giver: Int, outlet: Outlet, size: Int, gain: Money) -> Bid {
  packed = @delivery(Lane { from: giver, to: outlet.to })?.counts.sum() else 0
  next = forecast.worth_of_last(outlet.to, size, @holdings[outlet.to].counts[size] + 1)
  profit = next - outlet.handling
  Bid { outlet, profit, spare: gain + profit - outlet.handling * packed - outlet.fixed_cost }
}

// Returns the draft with these broken runs shared out, if the first is a glut.
fn Draft.shared_out(self, forecast: Forecast, givers: [Int], outlets: [List<Outlet>]) -> Draft? {
  style = forecast.style
  takers = @takers(style, givers, outlets)
  if takers.size < 2 or not @is_glut(forecast, givers[0], takers) { return none }

  // There may be too few of some size to go round, so the ranges that add most are completed first.
  var shared = copy self, keepers = Set<Int>()
  for taker in takers.sorted_by(store => {
    @holdings[store].worth - forecast.worth(store, @holdings[store].counts.map(n => max(n, 1)))
  }) {
    needed = shared.completion(style, givers, outlets, taker) else continue
    for (giver, size) in needed { shared.hand_over(forecast, giver, taker, size) }
    shared.holdings[taker].role = :keeps
    keepers.add(taker)
  }

  // Parcels that complete a run together share its gain, though not always equally.
  for giver in givers {
    open = outlets[giver].filter(outlet => keepers.has(outlet.to))
    for size in 0..style.items.size {
      var bids = Heap<Bid>(), bidders = copy open
      while shared.holdings[giver].counts[size] > 0 {
        for outlet in bidders {
          gain = shared.holdings[outlet.to].worth - @holdings[outlet.to].worth
          counted_on = gain.div(2 * givers.size - 1, :down) - @holdings[giver].worth
          bids.push(shared.bid(forecast, giver, outlet, size, counted_on), outbids)
        }

        winner = (try bids.pop(outbids)).outlet
        source = Source { store: giver, handling: winner.handling }
        shared.hand_over(forecast, source, winner.to, size)
        bidders = [winner]
      }
    }

    shared.holdings[giver].role = :gave_up
    shared.revalue(forecast, giver)
  }

  shared
}

// Returns the giver, and then the broken runs that have most of the core sizes that it lacks.
fn Draft.with_partners(self, style: Style, giver: Int) -> List<Int> {
  var givers: List<Int> = [giver]
  for size, item in style.items {
    if not item.is_core or givers.any(store => @holdings[store].counts[size] > 0) { continue }
    partner = @piles().max_by(store => @holdings[store].counts[size]) else continue
    if @holdings[partner].counts[size] > 1 { givers.push(partner) }
  }

  givers
}

// Returns the stores whose broken runs have a pile of some size, with the largest first.
fn Draft.piles(self) -> List<Int> {
  List
    .filled_by(@holdings.size, store => store)
    .filter(
      store => @holdings[store].role is :broken
        and @holdings[store].counts.any(n => n >= least_pile)
    )
    .sorted_by(store => -@holdings[store].counts.sum())
}

// Shares out the giver's run if it's a glut and that pays, by itself or along with other runs.
fn Draft.share_glut(edit self, forecast: Forecast, giver: Int, outlets: [List<Outlet>]) {
  if @holdings[giver].role is not :broken or outlets[giver].size < 2 { return }
  partners = @with_partners(forecast.style, giver)
  choices = List.filled_by(partners.size, at => @shared_out(forecast, partners[..=at], outlets))
  best = choices.filter_map(each => each).max_by(each => each.net_worth()) else return
  if best.net_worth() > @net_worth() { self = best }
}

// Shares out the gluts that are still at home. Smaller moves may have used up the largest one's
// takers, so it also tries that first. `outlets` is by store.
pub fn Draft.share_gluts(edit self, forecast: Forecast, outlets: [List<Outlet>]) {
  for giver in @piles() { @share_glut(forecast, giver, outlets) }

  var fresh = Draft(forecast, @holdings.size)
  largest = fresh.piles().first() else return
  if @holdings[largest].role is :gave_up { return }
  fresh.share_glut(forecast, largest, outlets)
  if fresh.net_worth() > @net_worth() { self = fresh }
}
