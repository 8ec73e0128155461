// The lanes that the search may use, and which of them already carry a parcel.
import ./chain { Chain, Lane, Money, Rate }
import ./draft { Source }

// A lane as its receiver sees it. Once it's open, more styles can join its parcel for no fixed
// cost. A new parcel has to make more than `margin`.
pub data Route { from: Int, rate: Rate, margin: Money, is_open: Bool = false }

pub fn Route.source(self) -> Source { Source { store: @from, handling: @rate.per_garment } }

// Returns what has to be exceeded to start using the route.
pub fn Route.toll(self) -> Money {
  if @is_open { 0 } else { @rate.per_parcel + @margin }
}

// `inbound` has the routes to each store. No more than `max_open` of them may be open.
pub type Network { pub readonly inbound: List<List<Route>>, open_count: Int = 0, max_open: Int? }

pub fn Network.new(chain: Chain, max_open: Int? = none, margin: Money = 0) -> Network {
  var inbound = List.filled(chain.stores.size, List<Route>())
  for lane, rate in chain.rates {
    inbound[lane.to].push(Route { from: lane.from, rate, margin })
  }

  Network { inbound, max_open }
}

// Returns whether these routes to `keeper`, given by their positions, could all be open at once.
pub fn Network.has_room_for(self, keeper: Int, routes: [Int]) -> Bool {
  limit = @max_open else return true
  @open_count + routes.count(at => not @inbound[keeper][at].is_open) <= limit
}

pub fn Network.open(edit self, lane: Lane) {
  edit route = @inbound[lane.to].first_where(each => each.from == lane.from)
    else panic("the search uses only the network's lanes")
  if not route.is_open { @open_count += 1 }
  route.is_open = true
}

// Marks these lanes as open, and all others as not.
pub fn Network.open_only(edit self, lanes: Set<Lane>) {
  @open_count = lanes.size
  for to, edit routes in @inbound {
    for edit route in routes { route.is_open = lanes.has(Lane { from: route.from, to }) }
  }
}

pub fn Network.ban(edit self, lane: Lane) {
  @open_count -= @inbound[lane.to].count(route => route.from == lane.from and route.is_open)
  @inbound[lane.to].retain(route => route.from != lane.from)
}

pub fn Network.open_part(self) -> Network {
  Network { ..self, inbound: @inbound.map(routes => routes.filter(route => route.is_open)) }
}
