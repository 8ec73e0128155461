// Mends what's left of a plan by passing each excess to a store with room, along a path of parcels
// that each change by exactly that many garments. No store on the way gains or loses any, so this
// can't unravel a plan as one cut after another can.
part mend_at_random

import parallel
import random
import ../chain { Lane }
import ../forecast { Forecast }
import ../parcels { Line }
import ./cuts { next_cuts }
import ./menus { Action, Menu }
import ./remainder { Remainder }

// A way to pass garments on to store `to`, by holding them back from a parcel or restoring them to
// it. That parcel's menu is at position `at` of `owner`'s.
data Link { from: Int, to: Int, owner: Int, at: Int, action: Action }

// Returns how many garments are passed along the link, if this many are held back from its parcel.
fn Link.passed(self, held: Int) -> Int { @action.held(held) }

// `menus` has those for the parcels to each store, and `links` has the ways on from each store.
type Mender {
  forecasts: [Forecast],
  links: Frozen<List<List<Link>>>,
  left: Remainder,
  menus: List<Frozen<List<Menu>>>,
  pinned: Set<(Lane, Int)> = Set(),
}

fn Mender.new(forecasts: [Forecast], left: Remainder) -> Mender {
  by_store =
    parallel.filled_by(left.inbound.size, store => menus.for_store(forecasts, left, store, Set()))
  var links = by_store.map(_ => List<Link>())
  for owner, own in by_store {
    for at, menu in own {
      links[owner].push(Link { from: owner, to: menu.lane.from, owner, at, action: :hold_back })
      links[menu.lane.from].push(Link {
        from: menu.lane.from,
        to: owner,
        owner,
        at,
        action: :restore,
      })
    }
  }

  Mender { forecasts, links: Frozen.of(links), left, menus: by_store.map(each => Frozen.of(each)) }
}

fn Mender.menu(self, link: Link) -> read Menu { @menus[link.owner][link.at] }

fn Mender.refresh(edit self, store: Int) {
  @menus[store] = Frozen.of(menus.for_store(@forecasts, @left, store, @pinned))
}

// `merit` is how much the chain's excess falls, for what that disturbs.
data Passage { garments: Int, links: List<Link>, merit: F64 }

// Changing one more parcel is as bad as making a path this much longer.
const links_per_change = 4

// Returns the best way to pass just this many garments from `start`, if one lowers the excess.
fn Mender.best_passage(self, start: Int, garments: Int) -> Passage? {
  relief = min(garments, @left.ledger.excess(start))
  var queue = Heap<(Int, Int)>(), reached = Map<Int, (Int, Link)>()
  var best: Int? = none, merit = 0.0
  queue.push((0, start), (a, b) => a < b)
  while queue.pop((a, b) => a < b) is some((cost, store)) {
    if F64(relief) <= merit * F64(cost) { break }
    if store != start {
      if cost > reached[store].0 { continue }
      fall = relief - max(garments - max(@left.ledger.room_left(store), 0), 0)
      if F64(fall) > merit * F64(cost) { (best, merit) = (store, F64(fall) / F64(cost)) }
    }

    for link in @links[store] {
      parcels = @menu(link).cost(link.action.held(garments)) else continue
      further = cost + 1 + links_per_change * max(parcels, 0)
      if link.to == start or (reached.get(link.to) is some(known) and known.0 <= further) {
        continue
      }

      reached[link.to] = (further, link)
      queue.push((further, link.to), (a, b) => a < b)
    }
  }

  var links = List<Link>(), store = try best
  while store != start {
    links.push(reached[store].1)
    store = reached[store].1.from
  }

  Passage { garments, links, merit }
}

fn excess_of(left: Remainder) -> Int {
  left.ledger.stores_over().sum(store => left.ledger.excess(store))
}

// Passes on some of the store's excess, and returns whether it could. A menu only estimates gains,
// and doesn't know of the others, so a passage is checked before it's taken.
fn Mender.pass_on(edit self, start: Int) -> Bool {
  amounts =
    Set.of(@links[start].flat_map(link => @menu(link).amounts().map(held => link.passed(held))))
  most = @left.ledger.excess(start) + excess_of(@left)
  passages = amounts.keys()
    .filter(garments => 0 < garments <= most)
    .filter_map(garments => @best_passage(start, garments))
  for passage in passages.sorted_by(each => -each.merit) {
    var after = copy @left
    for link in passage.links {
      @menu(link).choose(@forecasts, edit after, link.action.held(passage.garments))
    }

    if not after.losers.is_empty() or excess_of(after) >= excess_of(@left) { continue }
    @left = after
    for link in passage.links { @refresh(link.owner) }
    return true
  }

  false
}

// Cuts the parcels that aren't worth sending, and then passes on all the excess that it can.
fn Mender.descend(edit self) {
  while not @left.losers.is_empty() {
    cut = next_cuts(@forecasts, @left)[0]
    @left.hold(@forecasts, cut.lane, cut.lines)
    @refresh(cut.lane.to)
  }

  while @left.ledger.stores_over().any(store => @pass_on(store)) {}
}

const walks = 4

// Returns a sound remainder, if it finds one. Where paths alone get stuck, it tries random walks.
pub fn mend(forecasts: [Forecast], start: Remainder) -> Remainder? {
  var mender = Mender(forecasts, start)
  mender.descend()
  if mender.left.is_sound() { return mender.left }
  parallel
    .filled_by(walks, seed => wander(mender, seed))
    .filter_map(each => each)
    .min_by(left => left.disturbance)
}
