// The rules about stock, from the side of the stores that pack and unpack the parcels. These say
// nothing about how the plan was booked, and follow from Plan's and Allocation's claims.
import ../allocation { Pack, received, sent }
import ../parcels { Line, Parcel, copies }
import ../plan { Plan }

// The parcel's packs of this style.
spec fn packs_in(parcel: Parcel, style: Int) -> [Pack] {
  parcel.lines.filter(line => line.style == style).map(line => line.pack)
}

spec fn quantity(parcel: Parcel, style: Int, size: Int) -> Int {
  packs_in(parcel, style).sum(pack => Int(pack.counts.get(size) else 0))
}

spec fn picked(plan: Plan, style: Int, size: Int, store: Int) -> Int {
  plan.parcels.sum(parcel => if parcel.lane.from == store {
    quantity(parcel, style, size)
  } else {
    0
  })
}

spec fn unpacked(plan: Plan, style: Int, size: Int, store: Int) -> Int {
  plan.parcels.sum(parcel => if parcel.lane.to == store {
    quantity(parcel, style, size)
  } else {
    0
  })
}

// A store is never asked for a garment that it lacks or has reserved, and once the parcels have
// arrived, it has just what the plan says.
pub proof fn parcels_keep_the_books(plan: Plan, style: Int, size: Int, store: Int) {
  require 0 <= style < plan.chain.styles.size, 0 <= size < plan.chain.styles[style].items.size
  require 0 <= store < plan.chain.stores.size

  spec stock = plan.chain.styles[style].items[size].stock[store]
  claim picked(plan, style, size, store) <= stock.on_hand - stock.reserved
  claim plan.allocations[style].closing[size][store]
    == stock.on_hand - picked(plan, style, size, store) + unpacked(plan, style, size, store)

  spec carried = plan.parcels.flat_map(parcel => packs_in(parcel, style))
  spec booked = plan.allocations[style].packs
  prove every pack: Pack { carried.count_of(pack) == booked.count_of(pack) } by {
    count_carried(plan.parcels, style, pack)
  }

  prove is_permutation(carried, booked)
  prove sent(carried, store, size) == sent(booked, store, size)
  prove received(carried, store, size) == received(booked, store, size)
  prove every parcel in plan.parcels {
    every pack in packs_in(parcel, style) { pack.lane == parcel.lane }
  }

  prove picked(plan, style, size, store)
    == plan.parcels.sum(parcel => sent(packs_in(parcel, style), store, size))
  prove unpacked(plan, style, size, store)
    == plan.parcels.sum(parcel => received(packs_in(parcel, style), store, size))
  sum_carried(plan.parcels, style, size, store)
  prove picked(plan, style, size, store) == sent(carried, store, size)
  prove unpacked(plan, style, size, store) == received(carried, store, size)
}

proof fn sum_carried(parcels: [Parcel], style: Int, size: Int, store: Int) {
  spec carried = parcels.flat_map(parcel => packs_in(parcel, style))
  claim sent(carried, store, size)
    == parcels.sum(parcel => sent(packs_in(parcel, style), store, size))
  claim received(carried, store, size)
    == parcels.sum(parcel => received(packs_in(parcel, style), store, size))

  if parcels.size > 0 { sum_carried(parcels[..parcels.size - 1], style, size, store) }
}

proof fn count_carried(parcels: [Parcel], style: Int, pack: Pack) {
  claim parcels.flat_map(parcel => packs_in(parcel, style)).count_of(pack)
    == parcels.sum(parcel => copies(parcel.lines, style, pack))
}

// No store both sends and receives the same style.
pub proof fn no_style_goes_both_ways(plan: Plan, outgoing: Parcel, incoming: Parcel) {
  require plan.parcels.has(outgoing), plan.parcels.has(incoming)
  require outgoing.lane.from == incoming.lane.to
  claim every a in outgoing.lines {
    every b in incoming.lines { a.style != b.style }
  }

  // Both parcels' packs were booked, and an Allocation has no store at both ends.
  prove every line in outgoing.lines { plan.allocations[line.style].packs.has(line.pack) } by {
    is_booked(plan, outgoing, line)
  }

  prove every line in incoming.lines { plan.allocations[line.style].packs.has(line.pack) } by {
    is_booked(plan, incoming, line)  // This is the same reason as for the outgoing parcel.
  }
}

proof fn is_booked(plan: Plan, parcel: Parcel, line: Line) {
  require plan.parcels.has(parcel), parcel.lines.has(line)
  claim 0 <= line.style < plan.allocations.size
    and plan.allocations[line.style].packs.has(line.pack)

  prove plan.parcels.sum(each => copies(each.lines, line.style, line.pack)) > 0
}
