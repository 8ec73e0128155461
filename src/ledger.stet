// The search's running account of what each store is asked to do, against its limits.
import ./chain { Lane, max_garments }
import ./limits { Limits, Workload }

// Garments that are put in a lane's parcel, or taken out of it if the number is negative.
pub data Flow { lane: Lane, garments: Int }

// Both lists are by store. `can_overflow` is false if no store has a limit on garments or room,
// which saves the search from asking what fits.
pub type Ledger {
  pub readonly limits: List<Limits>,
  pub readonly workloads: List<Workload>,
  pub readonly can_overflow: Bool = false,
}

// Returns a ledger with no work and no limits.
pub fn Ledger.new(store_count: Size) -> Ledger {
  Ledger {
    limits: List.filled(store_count, Limits {}),
    workloads: List.filled(store_count, Workload {}),
  }
}

pub fn Ledger.set_limits(edit self, limits: [Limits]) {
  @limits = limits
  @can_overflow = limits.any(each => each.max_garments is not none or each.room is not none)
}

pub fn Ledger.add(edit self, flows: [Flow]) {
  for flow in flows {
    @workloads[flow.lane.from].garments_out += flow.garments
    @workloads[flow.lane.to].garments_in += flow.garments
  }
}

pub fn Ledger.remove(edit self, flows: [Flow]) {
  for flow in flows { @add([Flow { ..flow, garments: -flow.garments }]) }
}

// Counts `more` parcels along the lane, which may be negative.
pub fn Ledger.add_parcels(edit self, lane: Lane, more: Int) {
  @workloads[lane.from].parcels_out += more
  @workloads[lane.to].parcels_in += more
}

pub fn Ledger.can_send_another(self, store: Int) -> Bool {
  limit = @limits[store].max_parcels else return true
  @workloads[store].parcels_out < limit
}

pub fn Ledger.sends_too_much(self, store: Int) -> Bool {
  @limits[store].max_garments is some(limit) and @workloads[store].garments_out > limit
}

pub fn Ledger.grows_too_much(self, store: Int) -> Bool {
  @limits[store].room is some(room) and @workloads[store].change() > room
}

pub fn Ledger.stores_over(self) -> List<Int> {
  List.filled_by(@limits.size, store => store).filter(store => @excess(store) > 0)
}

pub fn over(limit: Limits, work: Workload) -> Int {
  max(work.garments_out - (limit.max_garments else work.garments_out), 0)
    + max(work.change() - (limit.room else work.change()), 0)
}

// Returns by how many garments the store is over its limit on them and its room, together.
pub fn Ledger.excess(self, store: Int) -> Int { over(@limits[store], @workloads[store]) }

// Returns how much these flows would add to the chain's excess.
pub fn Ledger.added_excess(self, flows: [Flow]) -> Int { @impact(flows).0 }

// Also returns the store whose excess they would raise most, if there is one.
pub fn Ledger.impact(self, flows: [Flow]) -> (Int, Int?) {
  var added = 0, worst: Int? = none, worst_rise = 0
  for at, flow in flows {
    for store in [flow.lane.from, flow.lane.to] {
      if flows[..at].any(earlier => earlier.lane.from == store or earlier.lane.to == store) {
        continue
      }

      var work = @workloads[store]
      for each in flows[at..] {
        if each.lane.from == store { work.garments_out += each.garments }
        if each.lane.to == store { work.garments_in += each.garments }
      }

      rise = over(@limits[store], work) - @excess(store)
      added += rise
      if rise > worst_rise { (worst, worst_rise) = (store, rise) }
    }
  }

  (added, worst)
}

// Returns how many garments could be taken out of the lane's parcel, and how many more it could
// hold. With no limit, that's all that a chain can have.
pub fn Ledger.leeway(self, lane: Lane) -> (Int, Int) {
  (@room_left(lane.from), min(@garments_left(lane.from), @room_left(lane.to)))
}

pub fn Ledger.garments_left(self, store: Int) -> Int {
  @limits[store].max_garments.map(limit => limit - @workloads[store].garments_out) else max_garments
}

pub fn Ledger.room_left(self, store: Int) -> Int {
  @limits[store].room.map(room => room - @workloads[store].change()) else max_garments
}

// Returns how many garments are sent in all.
pub fn Ledger.garments(self) -> Int { @workloads.sum(work => work.garments_out) }
