part of gains

// What the packs that go to this store bring together, or 0 if there are none.
pub spec fn brought_to(forecast: Forecast, allocation: Allocation, store: Int) -> Int {
  packs = allocation.packs.filter(pack => pack.lane.to == store)
  if packs.is_empty() { 0 } else { joint_gain(forecast, allocation, store, packs) }
}

spec fn value_from(forecast: Forecast, packs: [Pack], store: Int) -> Int {
  packs.sum(pack => if pack.lane.from == store { value_at_home(forecast, pack) } else { 0 })
}

spec fn value_to(forecast: Forecast, packs: [Pack], store: Int) -> Int {
  packs.sum(pack => if pack.lane.to == store { value_at_home(forecast, pack) } else { 0 })
}

// Each pack's value at home is counted once at its keeper, and covers its part of its sender's
// loss.
pub proof fn keepers_bring_no_more(forecast: Forecast, allocation: Allocation) {
  require identical(forecast.style, allocation.style)

  spec stores = range_list(0, allocation.store_count)
  claim stores.sum(store => brought_to(forecast, allocation, store))
    <= style_gain(forecast, allocation)

  spec packs = allocation.packs
  prove every store in stores {
    brought_to(forecast, allocation, store) + value_to(forecast, packs, store)
      <= change_at(forecast, allocation, store) + value_from(forecast, packs, store)
  } by {
    store_brings_no_more(forecast, allocation, store)
  }

  each_pack_counts_once(forecast, packs, allocation.store_count)
  sum_le(
    stores,
    store => brought_to(forecast, allocation, store) + value_to(forecast, packs, store),
    store => change_at(forecast, allocation, store) + value_from(forecast, packs, store),
  )
}

proof fn each_pack_counts_once(forecast: Forecast, packs: [Pack], store_count: Int) {
  require every pack in packs {
    0 <= pack.lane.from < store_count and 0 <= pack.lane.to < store_count
  }

  spec stores = range_list(0, store_count)
  claim stores.sum(store => value_from(forecast, packs, store))
    == stores.sum(store => value_to(forecast, packs, store))

  if packs.last() is some(last) {
    spec others = packs[..packs.size - 1]
    each_pack_counts_once(forecast, others, store_count)
    sum_differs_at(
      stores,
      last.lane.from,
      store => value_from(forecast, packs, store),
      store => value_from(forecast, others, store),
    )
    sum_differs_at(
      stores,
      last.lane.to,
      store => value_to(forecast, packs, store),
      store => value_to(forecast, others, store),
    )
  }
}

proof fn store_brings_no_more(forecast: Forecast, allocation: Allocation, store: Int) {
  require identical(forecast.style, allocation.style), 0 <= store < allocation.store_count

  spec packs = allocation.packs
  claim brought_to(forecast, allocation, store) + value_to(forecast, packs, store)
    <= change_at(forecast, allocation, store) + value_from(forecast, packs, store)

  // A keeper sends nothing, so both sides are its change in earnings. That leaves the other stores.
  if not packs.any(pack => pack.lane.to == store) {
    prove packs.filter(pack => pack.lane.to == store).is_empty()
    packs_cover_the_loss(forecast, packs, store)
  }
}

// A store that receives nothing loses no more than its packs would each have earned there.
proof fn packs_cover_the_loss(forecast: Forecast, packs: [Pack], store: Int) {
  spec style = forecast.style

  require every pack in packs {
    pack.lane.to != store
      and pack.counts.size == style.items.size
      and not style.has_range(style.unreserved(pack.lane.from))
  }

  require every size in 0..style.items.size {
    sent(packs, store, size) <= style.unreserved(store)[size]
  }

  claim forecast.value(store, style.unreserved(store))
    <= forecast.value(store, unreserved_after(style, packs, store))
      + value_from(forecast, packs, store)

  spec left = unreserved_after(style, packs, store)
  if packs.last() is some(last) {
    spec others = packs[..packs.size - 1]
    spec before = unreserved_after(style, others, store)

    prove every size in 0..style.items.size {
      received(packs, store, size) == 0
        and received(others, store, size) == 0
        and sent(others, store, size) >= 0
    }

    packs_cover_the_loss(forecast, others, store)
    if last.lane.from == store {
      prove not style.has_range(before)
      parts_are_worth_the_whole(forecast, store, before, left, last.counts.map(count => Int(count)))
    } else {
      prove left == before
    }
  }
}
