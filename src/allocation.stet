// The bookkeeping for one style's transfers. The search proposes packs, but a plan can only hold
// them as an Allocation, whose claims are the rules about stock.
import ./chain { Chain, Count, Lane, Stock, Style }

// Garments of one style that travel together, with a count for each size.
pub data Pack { lane: Lane, counts: List<Count> }

pub fn Pack.garments(self) -> Int { @counts.sum(count => Int(count)) }

fn Pack.fits(self, store_count: Int, size_count: Int) -> Bool {
  0 <= @lane.from < store_count and 0 <= @lane.to < store_count and @counts.size == size_count
}

pub spec fn sent(packs: [Pack], store: Int, size: Int) -> Int {
  packs.sum(pack => if pack.lane.from == store { Int(pack.counts.get(size) else 0) } else { 0 })
}

pub spec fn received(packs: [Pack], store: Int, size: Int) -> Int {
  packs.sum(pack => if pack.lane.to == store { Int(pack.counts.get(size) else 0) } else { 0 })
}

// Says that `closing` is what each store has of this size once the packs have arrived.
spec fn is_balanced(stock: [Stock], packs: [Pack], size: Int, closing: [Int]) -> Bool {
  closing.size == stock.size
    and closing.sum() == stock.sum(each => Int(each.on_hand))
    and every store in 0..stock.size {
      closing[store]
        == stock[store].on_hand - sent(packs, store, size) + received(packs, store, size)
    }
}

spec fn leaves_reserved(stock: [Stock], packs: [Pack], size: Int) -> Bool {
  every store in 0..stock.size {
    sent(packs, store, size) <= stock[store].on_hand - stock[store].reserved
  }
}

spec fn is_one_way(packs: [Pack]) -> Bool {
  every a in packs {
    every b in packs { a.lane.from != b.lane.to }
  }
}

// Says that the packs name only stores and sizes that there are.
spec fn is_in_chain(style: Style, store_count: Int, packs: [Pack]) -> Bool {
  style.items.all(item => item.stock.size == store_count) and every pack in packs {
    0 <= pack.lane.from < store_count
      and 0 <= pack.lane.to < store_count
      and pack.counts.size == style.items.size
  }
}

// The store's unreserved garments in each size, once the packs have arrived.
pub spec fn unreserved_after(style: Style, packs: [Pack], store: Int) -> [Int] {
  range_list(0, style.items.size).map(
    size => (style.unreserved(store).get(size) else 0)
      - sent(packs, store, size)
      + received(packs, store, size)
  )
}

// `closing` is what's on hand afterward, by size and then by store.
pub type Allocation {
  pub readonly style: Style,
  pub readonly store_count: Size,
  pub readonly packs: List<Pack>,
  pub readonly closing: List<List<Int>>,
}
  claim is_in_chain(@style, @store_count, @packs)
  // The chain's count of every size stays exactly the same.
  claim @closing.size == @style.items.size
    and every size, item in @style.items { is_balanced(item.stock, @packs, size, @closing[size]) }
  // A store sends only what it has and hasn't reserved.
  claim every size, item in @style.items { leaves_reserved(item.stock, @packs, size) }
  // No store both sends and receives the style.
  claim is_one_way(@packs)
  // Every store that receives the style ends with a presentable range.
  claim every pack in @packs {
    @style.has_range(unreserved_after(@style, @packs, pack.lane.to))
  }
  // A store that has a presentable range sends none of it.
  claim every pack in @packs { not @style.has_range(@style.unreserved(pack.lane.from)) }

// Says that these are the allocations of the chain's styles, in order.
pub spec fn allocates(chain: Chain, allocations: [Allocation]) -> Bool {
  allocations.size == chain.styles.size and every style, allocation in allocations {
    identical(allocation.style, chain.styles[style]) and allocation.store_count == chain.stores.size
  }
}

// No store loses a presentable range.
pub proof fn no_range_is_lost(allocation: Allocation, store: Int) {
  require allocation.style.has_range(allocation.style.unreserved(store))
  claim allocation.style.has_range(unreserved_after(allocation.style, allocation.packs, store))
}

pub type Refusal = no_such_place | not_free | sends_and_receives | gives_up_range | stays_broken

// Moves one size's garments, and returns what each store has on hand afterward.
fn move_size(stock: [Stock], packs: [Pack], size: Int) -> List<Int> {
  claim if succeeds {
    is_balanced(stock, packs, size, result) and leaves_reserved(stock, packs, size)
  }

  var closing = stock.map(each => Int(each.on_hand)), left = stock.map(each => Int(each.free()))
  for at, pack in packs {
    // The books balance after each pack, and `left` is what each store may still send.
    invariant is_balanced(stock, packs[..at], size, closing)
    invariant every store in 0..stock.size {
      left[store] >= 0 and left[store] + sent(packs[..at], store, size) == stock[store].free()
    }

    Lane { from, to } = pack.lane
    if not (0 <= from < stock.size and 0 <= to < stock.size) { fail Refusal.no_such_place }
    count = pack.counts.get(size) else fail Refusal.no_such_place
    if count > left[from] { fail Refusal.not_free }
    left[from] -= count
    closing[from] -= count
    closing[to] += count
  }

  closing
}

fn free_in(style: Style, closing: [List<Int>], store: Int) -> List<Int> {
  List.filled_by(
    closing.size,
    size => closing[size][store] - style.items[size].stock[store].reserved,
  )
}

pub fn Allocation.new(style: Style, store_count: Size, packs: [Pack]) -> Allocation {
  claim if succeeds {
    identical(result.style, style) and result.store_count == store_count and result.packs == packs
  }

  if style.items.any(item => item.stock.size != store_count) { fail Refusal.no_such_place }
  if not packs.all(pack => pack.fits(store_count, style.items.size)) { fail Refusal.no_such_place }
  if packs.any(a => packs.any(b => a.lane.from == b.lane.to)) { fail Refusal.sends_and_receives }
  var closing = List<List<Int>>()
  for size, item in style.items { closing.push(move_size(item.stock, packs, size)) }
  if packs.any(pack => style.is_presentable(style.free_at(pack.lane.from))) {
    fail Refusal.gives_up_range
  }

  if not packs.all(pack => style.is_presentable(free_in(style, closing, pack.lane.to))) {
    fail Refusal.stays_broken
  }

  Allocation { style, store_count, packs, closing }
}

// Returns the store's unreserved garments in each size, once the packs have arrived.
pub fn Allocation.free_at(self, store: Int) -> List<Int> {
  claim result == unreserved_after(@style, @packs, store)

  free_in(@style, @closing, store)
}
