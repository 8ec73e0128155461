// What each store can pack and hold, and what a plan asks of it.
import ./parcels { Parcel }

pub type Limit = Int where 0 <= it <= 100_000_000

// One store's limits, where none is no limit. `room` is the most that its stock may grow.
pub data Limits { max_parcels: Limit? = none, max_garments: Limit? = none, room: Limit? = none }

// Allows `slack` more garments and room. A limit beyond Limit's range is none, since no chain has
// that many garments.
pub fn Limits.loosened(self, slack: Int) -> Limits {
  Limits { ..self, max_garments: raised(@max_garments, slack), room: raised(@room, slack) }
}

fn raised(limit: Limit?, slack: Int) -> Limit? { Limit.of((try limit) + slack) }

pub data Workload {
  parcels_out: Int = 0,
  garments_out: Int = 0,
  parcels_in: Int = 0,
  garments_in: Int = 0,
}

// Returns how much the store's stock grows.
pub fn Workload.change(self) -> Int { @garments_in - @garments_out }

pub fn workload_of(parcels: [Parcel], store: Int) -> Workload {
  claim result.parcels_out == parcels.count(parcel => parcel.lane.from == store)
  claim result.garments_out == sent_by(parcels, store)
  claim result.garments_in == received_by(parcels, store)

  Workload {
    parcels_out: parcels.count(parcel => parcel.lane.from == store),
    garments_out: parcels.sum(parcel => if parcel.lane.from == store {
      parcel.garments()
    } else {
      0
    }),
    parcels_in: parcels.count(parcel => parcel.lane.to == store),
    garments_in: parcels.sum(parcel => if parcel.lane.to == store { parcel.garments() } else { 0 }),
  }
}

pub fn Limits.allows(self, work: Workload) -> Bool {
  (@max_parcels is not some(parcels) or work.parcels_out <= parcels)
    and (@max_garments is not some(garments) or work.garments_out <= garments)
    and (@room is not some(room) or work.change() <= room)
}

// `limits` is by store.
pub fn are_kept(limits: [Limits], parcels: [Parcel]) -> Bool {
  claim result == keeps_limits(parcels, limits)

  for store, limit in limits {
    if not limit.allows(workload_of(parcels, store)) { return false }
  }

  true
}

spec fn packed(parcel: Parcel) -> Int {
  parcel.lines.sum(line => line.pack.counts.sum(count => Int(count)))
}

spec fn sent_by(parcels: [Parcel], store: Int) -> Int {
  parcels.sum(parcel => if parcel.lane.from == store { packed(parcel) } else { 0 })
}

spec fn received_by(parcels: [Parcel], store: Int) -> Int {
  parcels.sum(parcel => if parcel.lane.to == store { packed(parcel) } else { 0 })
}

// No store sends more parcels or garments than its limits allow, or grows by more than its room.
pub spec fn keeps_limits(parcels: [Parcel], limits: [Limits]) -> Bool {
  every store, limit in limits {
    (sent, received) = (sent_by(parcels, store), received_by(parcels, store))
    (if limit.max_parcels is some(most) {
      parcels.count(parcel => parcel.lane.from == store) <= most
    })
      and (if limit.max_garments is some(most) { sent <= most })
      and (if limit.room is some(most) { received - sent <= most })
  }
}
