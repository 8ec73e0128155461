part of parcels

// No other parcel goes along this one's lane, so it has every copy of a pack that does.
proof fn has_every_copy(parcels: [Parcel], parcel: Parcel, style: Int, pack: Pack) {
  require parcels.all_distinct(each => each.lane), parcels.has(parcel), pack.lane == parcel.lane
  require every each in parcels {
    every line in each.lines { line.pack.lane == each.lane }
  }

  claim parcels.sum(each => copies(each.lines, style, pack)) == copies(parcel.lines, style, pack)

  if parcels.last() is some(last) {
    spec others = parcels[..parcels.size - 1]
    if last != parcel { has_every_copy(others, parcel, style, pack) }
  }
}

pub proof fn line_is_booked(
  parcels: [Parcel],
  allocations: [Allocation],
  parcel: Parcel,
  line: Line,
) {
  require holds_exactly(parcels, allocations), parcels.has(parcel), parcel.lines.has(line)
  claim 0 <= line.style < allocations.size and line.pack.lane == parcel.lane
  claim 0
    < copies(parcel.lines, line.style, line.pack)
    <= allocations[line.style].packs.count_of(line.pack)
}

// A parcel that's made from some of a plan's packs is part of that plan's parcel along its lane.
pub proof fn is_part_of_agreed(
  left: [Parcel],
  kept: [Allocation],
  agreed: [Parcel],
  booked: [Allocation],
  parcel: Parcel,
) {
  require holds_exactly(left, kept), holds_exactly(agreed, booked), kept.size == booked.size
  require agreed.all_distinct(each => each.lane), left.has(parcel), parcel.lines.size > 0
  require every style in 0..kept.size {
    every pack: Pack {
      kept[style].packs.count_of(pack) <= booked[style].packs.count_of(pack)
    }
  }

  claim any original in agreed { is_part_of(parcel, original) }

  // Some agreed parcel carries this one's first pack, so there's one along its lane.
  spec first = parcel.lines[0]
  prove agreed.sum(each => copies(each.lines, first.style, first.pack)) > 0
  if agreed.find_where(each => each.lane == parcel.lane) is some(at) {
    spec original = agreed[at]
    prove every line in parcel.lines {
      copies(parcel.lines, line.style, line.pack) <= copies(original.lines, line.style, line.pack)
    } by {
      line_is_booked(left, kept, parcel, line)
      has_every_copy(agreed, original, line.style, line.pack)
    }
  }
}
