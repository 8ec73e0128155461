// The lanes that the search may use, and which of them already carry a parcel.
import ../chain { Chain, Lane, Money, Rate }
import ../ledger { Ledger }
import ./draft { Draft, Move, Outlet, Source }

// A lane as its receiver sees it. Once it's open, more styles can join its parcel for no fixed
// cost. A new parcel has to make more than `margin`. `surcharge` is what the search pretends that
// each garment costs besides, for the space that it takes up.
pub data Route { from: Int, rate: Rate, margin: Money, is_open: Bool = false, surcharge: Money = 0 }

pub fn Route.source(self) -> Source {
  Source { store: @from, handling: @rate.per_garment + @surcharge }
}

pub fn Route.fixed_cost(self) -> Money { @rate.per_parcel + @margin }

// Returns what has to be exceeded to start using the route.
pub fn Route.toll(self) -> Money {
  if @is_open { 0 } else { @fixed_cost() }
}

// `inbound` has the routes to each store. No more than `max_open` of them may be open. The ledger
// counts a parcel for each open route.
pub type Network {
  pub readonly inbound: List<List<Route>>,
  open_count: Int = 0,
  pub readonly max_open: Int?,
  pub ledger: Ledger,
}

pub fn Network.new(chain: Chain, max_open: Int? = none, margin: Money = 0) -> Network {
  var inbound = List.filled(chain.stores.size, List<Route>())
  for lane, rate in chain.rates {
    inbound[lane.to].push(Route { from: lane.from, rate, margin })
  }

  Network { inbound, max_open, ledger: Ledger(chain.stores.size) }
}

// Returns whether the route is open, or its sender may send another parcel. Under limits the search
// runs many rounds on a full network, so it's spared the closed routes then too.
pub fn Network.can_use(self, route: Route) -> Bool {
  route.is_open
    or (@ledger.can_send_another(route.from) and not (@ledger.can_overflow and @is_full()))
}

// Returns whether these routes to `keeper`, given by their positions, could all be open at once.
pub fn Network.has_room_for(self, keeper: Int, routes: [Int]) -> Bool {
  if not routes.all(at => @can_use(@inbound[keeper][at])) { return false }
  limit = @max_open else return true
  @open_count + routes.count(at => not @inbound[keeper][at].is_open) <= limit
}

// Returns whether these routes are all closed, and could be opened. Each has its own sender.
pub fn Network.can_open(self, routes: [Route]) -> Bool {
  routes.all(route => not route.is_open and @can_use(route))
    and (@max_open is not some(limit) or @open_count + routes.size <= limit)
}

pub fn Network.is_full(self) -> Bool { @open_count == @max_open }

// Returns whether the stores' limits leave space for the move's garments.
pub fn Network.fits(self, draft: Draft, move: Move) -> Bool {
  not @ledger.can_overflow or @ledger.added_excess(draft.flows(move)) <= 0
}

fn Network.mark(edit self, to: Int, at: Int, is_open: Bool) {
  edit route = @inbound[to][at]
  if route.is_open == is_open { return }
  route.is_open = is_open
  more = if is_open { 1 } else { -1 }
  @open_count += more
  @ledger.add_parcels(Lane { from: route.from, to }, more)
}

fn Network.position(self, lane: Lane) -> Int {
  @inbound[lane.to].find_where(route => route.from == lane.from)
    else panic("the search uses only the network's lanes")
}

pub fn Network.open(edit self, lane: Lane) { @mark(lane.to, @position(lane), true) }

pub fn Network.close(edit self, lane: Lane) { @mark(lane.to, @position(lane), false) }

pub fn Network.find_route(self, lane: Lane) -> Route? {
  @inbound[lane.to].first_where(route => route.from == lane.from)
}

pub fn Network.route(self, lane: Lane) -> Route { @inbound[lane.to][@position(lane)] }

pub fn Network.open_lanes(self) -> List<Lane> {
  var lanes = List<Lane>()
  for to, routes in @inbound {
    for route in routes {
      if route.is_open { lanes.push(Lane { from: route.from, to }) }
    }
  }

  lanes
}

// Returns what the open lanes' parcels cost, apart from their garments.
pub fn Network.cost_of_parcels(self) -> Money {
  @inbound.sum(routes => routes.sum(route => if route.is_open { route.rate.per_parcel } else { 0 }))
}

// Returns the open lanes from each store.
pub fn Network.outlets(self) -> List<List<Outlet>> {
  var outlets = @inbound.map(_ => List<Outlet>())
  for to, routes in @inbound {
    for route in routes {
      if not route.is_open { continue }
      outlets[route.from].push(Outlet {
        to,
        handling: route.source().handling,
        fixed_cost: route.fixed_cost(),
      })
    }
  }

  outlets
}

// Marks these lanes as open, and all others as not.
pub fn Network.open_only(edit self, lanes: Set<Lane>) {
  for to in 0..@inbound.size {
    for at in 0..@inbound[to].size {
      @mark(to, at, lanes.has(Lane { from: @inbound[to][at].from, to }))
    }
  }
}

pub fn Network.ban(edit self, lane: Lane) {
  at = @position(lane)
  @mark(lane.to, at, false)
  @inbound[lane.to].remove(at)
}

// Brings back every lane that was banned, and sets a new margin.
pub fn Network.lift_bans(edit self, chain: Chain, margin: Money) {
  before = replace(edit @inbound, Network(chain, none, margin).inbound)
  for to, routes in before {
    for route in routes {
      if route.is_open {
        @inbound[to][@position(Lane { from: route.from, to })].is_open = true
      }
    }
  }
}

// Returns the open routes, with no limits on their number or on what they carry.
pub fn Network.open_part(self) -> Network {
  inbound = @inbound.map(routes => routes.filter(route => route.is_open))
  Network { inbound, open_count: @open_count, max_open: none, ledger: Ledger(inbound.size) }
}

// Returns just the wanted lanes, all open, even if that's more than may be.
pub fn Network.with_only(self, is_wanted: fn(Lane) -> Bool) -> Network {
  var network = copy self
  for to, routes in @inbound {
    for at, route in routes {
      network.mark(to, at, is_wanted(Lane { from: route.from, to }))
    }
  }

  Network { ..network, inbound: network.open_part().inbound }
}

pub fn Network.set_surcharges(edit self, surcharge: fn(Lane) -> Money) {
  for to, edit routes in @inbound {
    for edit route in routes { route.surcharge = surcharge(Lane { from: route.from, to }) }
  }
}
