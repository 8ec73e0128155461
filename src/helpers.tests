import random
import ./chain { Chain, Count, Item, Lane, Money, Price, Rate, Stock, Style }
import ./demand { Season }
import ./limits { Limit, Limits }
import ./input/input

pub const month = Season { sales_weeks: 4, weeks_left: 4, broken_pace: 50 }

// This is small enough that a random chain's plan usually keeps some of its parcels.
pub type LeastProfit = Price where it <= 60

// Puts a header above each file's rows.
pub fn files(styles: Str, stock: Str, sales: Str, costs: Str) -> input.Files {
  input.Files {
    styles: "style,price,clearance_price,sizes,core_sizes\n{styles}",
    stock: "store,style,size,on_hand,reserved\n{stock}",
    sales: "store,style,size,sold\n{sales}",
    costs: "from,to,per_parcel,per_garment\n{costs}",
  }
}

// Builds a chain from a line for each store and style, such as "Leeds Tee 3,0,0 1,2,0", which gives
// its stock and then its sales in S, M and L. Every size is a core size, and the markdown is 20.
pub fn chain_of(lines: [Str], costs: Str = "*,*,5,0") -> Chain {
  var styles = Set<Text>(), stock = "", sales = ""
  for line in lines {
    [store, style, on_hand, sold] = line.words().list() else panic("a line has four words")
    styles.add("{style},30,10,S|M|L,S|M|L")
    for at, size in ["S", "M", "L"] {
      stock.add("{store},{style},{size},{on_hand.split(',').list()[at]},0\n")
      sales.add("{store},{style},{size},{sold.split(',').list()[at]}\n")
    }
  }

  input.parse(files(styles.keys().join("\n"), stock, sales, costs)) catch e { panic("{e.message}") }
}

// Leeds's T-shirts need both parcels, and its hats need only York's.
pub const partners: List<Str> = [
  "Leeds Tee 3,0,0 3,0,0",
  "York Tee 0,2,0 0,0,0",
  "Hull Tee 0,0,3 0,0,0",
  "Leeds Hat 3,3,0 3,3,0",
  "York Hat 0,0,1 0,0,0",
]

// A small chain late in its season, in which most runs are broken and many repairs only just pay.
pub fn random_chain(seed: Int, max_stores: Int = 7, max_styles: Int = 4) -> Chain {
  var rng = random.new(seed)
  stores = List.filled_by(rng.between(2, max_stores), store => "store {store}")
  styles = List.filled_by(rng.between(1, max_styles), style => {
    items = List.filled_by(rng.between(2, 5), size => {
      stock = stores.map(_ => {
        on_hand = if rng.chance(0.5) { 0 } else { rng.between(1, 5) }
        Stock { on_hand, reserved: if rng.chance(0.8) { 0 } else { rng.between(0, on_hand) } }
      })

      sold: List<Count> = stores.map(_ => if rng.chance(0.6) { 0 } else { rng.between(1, 4) })
      Item { size: "size {size}", is_core: size == 0 or rng.chance(0.7), stock, sold }
    })

    Style { name: "style {style}", markdown: Money(rng.below(40)), items }
  })

  var rates = Map<Lane, Rate>()
  for from in 0..stores.size {
    for to in 0..stores.size {
      if from == to or rng.chance(0.1) { continue }
      rates[Lane { from, to }] = Rate {
        per_parcel: Money(rng.below(25)),
        per_garment: Money.units(rng.below(3) * 50),
      }
    }
  }

  Chain { stores, styles, rates }
}

fn random_limit(edit rng: random.Rng, chance: F64, most: Int) -> Limit? {
  if rng.chance(chance) { Limit(rng.between(0, most)) } else { none }
}

// Limits that are tight for a random chain. The seed picks which kinds there are, and some chains
// have no room anywhere, so that only exchanges can go.
pub fn random_limits(seed: Int, chain: Chain) -> List<Limits> {
  var rng = random.stream(seed, 1)
  garments = 4 * chain.styles.size
  chain.stores.map(_ => match seed.floor_mod(6) {
    0 => Limits { max_parcels: random_limit(edit rng, 0.8, 2) }
    1 => Limits { max_garments: random_limit(edit rng, 0.8, garments) }
    2 => Limits { room: random_limit(edit rng, 0.8, 6) }
    3 => Limits { room: 0 }
    else => Limits {
      max_parcels: random_limit(edit rng, 0.4, 2),
      max_garments: random_limit(edit rng, 0.5, garments),
      room: random_limit(edit rng, 0.5, 6),
    }
  })
}

// A parcel or a part of one, as far as the limits go.
pub data Load { lane: Lane, garments: Int }

// Loads on one lane share a parcel.
pub fn is_allowed(loads: [Load], limits: [Limits]) -> Bool {
  for store, limit in limits {
    outgoing = loads.filter(load => load.lane.from == store)
    sent = outgoing.sum(load => load.garments)
    received = loads.filter(load => load.lane.to == store).sum(load => load.garments)
    parcels = Set.of(outgoing.map(load => load.lane)).size
    if limit.max_parcels is some(most) and parcels > most { return false }
    if limit.max_garments is some(most) and sent > most { return false }
    if limit.room is some(most) and received - sent > most { return false }
  }

  true
}

pub fn subsets<T: Copy>(items: [T]) -> List<List<T>> {
  var all: List<List<T>> = [[]]
  for item in items { all += all.map(others => others + [item]) }
  all
}

// A chain in which each store has one garment of each style, so that every run takes two parcels.
// They cost about as much as they could gain.
pub fn scattered_chain(seed: Int) -> Chain {
  var rng = random.new(seed), lines = List<Text>()
  (stores, styles) = (rng.between(4, 5), rng.between(2, 3))
  for store in 0..stores {
    for style in 0..styles {
      on_hand = ["1,0,0", "0,1,0", "0,0,1"][rng.below(3)]
      lines.push("store{store} style{style} {on_hand} {rng.below(3)},{rng.below(3)},{rng.below(3)}")
    }
  }

  chain_of(lines.map(line => line[..]), "*,*,{styles * rng.between(2, 6)},0.50")
}

// A few stores whose runs are too large to balance each other easily.
pub fn deep_chain(seed: Int) -> Chain {
  var rng = random.new(seed), lines = List<Text>()
  (stores, styles) = (rng.between(3, 5), rng.between(4, 8))
  for store in 0..stores {
    for style in 0..styles {
      counts = List.filled_by(6, _ => [0, 0, 5, 12][rng.below(4)]).map(count => "{count}")
      lines.push("store{store} style{style} {counts[..3].join(",")} {counts[3..].join(",")}")
    }
  }

  chain_of(lines.map(line => line[..]), "*,*,9.50,0.40")
}

// Little or no room, and at times a limit on parcels or garments too.
pub fn cramped_limits(seed: Int, chain: Chain) -> List<Limits> {
  var rng = random.stream(seed, 1)
  limits = Limits {
    max_parcels: if rng.chance(0.3) { 1 } else { none },
    max_garments: if rng.chance(0.2) { 12 } else { none },
    room: Limit(rng.below(4)),
  }

  chain.stores.map(_ => limits)
}
