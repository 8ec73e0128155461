// What the merchandisers tell us about the chain. Stores, styles and sizes are referred to by their
// positions in these lists.

pub type Money = Decimal(2)

// These limits are far above any real chain's, and keep the value of its stock within Money's
// range.
pub type Price = Money where 0 <= it <= 100_000_000
pub type Count = Int where 0 <= it <= 100_000
pub const max_garments = 100_000_000

// One store's garments of one style and size. The reserved ones are among those on hand.
pub data Stock { on_hand: Count = 0, reserved: Count = 0 } where reserved <= on_hand

// Returns how many garments may be sold or moved.
pub fn Stock.free(self) -> Count { @on_hand - @reserved }

// One size of a style, with its stock and its recent sales at each store.
pub data Item { size: Text, is_core: Bool, stock: List<Stock>, sold: List<Count> }

// `markdown` is what's lost on a garment that is left for the clearance sale.
pub data Style { name: Text, markdown: Price, items: List<Item> }

// The way from one store to another.
pub data Lane { from: Int, to: Int }

pub data Rate { per_parcel: Price, per_garment: Price }

// Parcels can go only along the lanes that have a rate.
pub data Chain { stores: List<Text>, styles: List<Style>, rates: Map<Lane, Rate> }

// The store's unreserved garments in each size.
pub spec fn Style.unreserved(self, store: Int) -> [Int] {
  @items.map(item => if item.stock.get(store) is some(stock) {
    stock.on_hand - stock.reserved
  } else {
    0
  })
}

pub fn Style.free_at(self, store: Int) -> List<Int> {
  claim result == @unreserved(store)

  @items.map(item => Int(item.stock[store].free()))
}

pub fn Style.sold_at(self, store: Int) -> Int { @items.sum(item => Int(item.sold[store])) }

// A range is presentable if it has a garment in every core size.
pub spec fn Style.has_range(self, counts: [Int]) -> Bool {
  every size, item in @items { not item.is_core or (counts.get(size) else 0) > 0 }
}

pub fn Style.is_presentable(self, counts: [Int]) -> Bool {
  claim result == @has_range(counts)

  for size, item in @items {
    if item.is_core and counts[size] <= 0 { return false }
  }

  true
}

// A run is broken if it has garments, but not a presentable range.
pub fn Style.is_broken(self, counts: [Int]) -> Bool {
  counts.any(count => count > 0) and not @is_presentable(counts)
}

pub fn Chain.broken_runs(self) -> Int {
  var total = 0
  for style in @styles {
    for store in 0..@stores.size {
      if style.is_broken(style.free_at(store)) { total += 1 }
    }
  }

  total
}
