// What each store can pack and hold, and what a plan asks of it.
import ./parcels { Parcel }

pub type Limit = Int where 0 <= it <= 100_000_000

// One store's limits, where none is no limit. `room` is the most that its stock may grow.
pub data Limits { max_parcels: Limit? = none, max_garments: Limit? = none, room: Limit? = none }

pub data Workload {
  parcels_out: Int = 0,
  garments_out: Int = 0,
  parcels_in: Int = 0,
  garments_in: Int = 0,
}

// Returns how much the store's stock grows.
pub fn Workload.change(self) -> Int { @garments_in - @garments_out }

pub fn workload_of(parcels: [Parcel], store: Int) -> Workload {
  Workload {
    parcels_out: parcels.count(parcel => parcel.lane.from == store),
    garments_out: parcels.sum(parcel => if parcel.lane.from == store {
      parcel.garments()
    } else {
      0
    }),
    parcels_in: parcels.count(parcel => parcel.lane.to == store),
    garments_in: parcels.sum(parcel => if parcel.lane.to == store { parcel.garments() } else { 0 }),
  }
}
