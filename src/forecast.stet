// Puts a value on having some garments of a style in a store: the markdowns that are avoided by the
// ones that are expected to sell. Shoppers arrive at random, so their number is a Poisson variable.
part proofs/forecast

import parallel
import ./chain { Chain, Money, Price, Style }
import ./demand { Demand, Season }

// The nth garment of one size, which sells if at least n shoppers come. The chance of exactly n is
// kept as a logarithm, since it would underflow for a busy store. `cents` is what it earns.
data Garment { n: F64, chance: F64, log_exactly: F64, cents: Size }

// Returns the start of the series, from which `next` gives the first garment.
fn Garment.zeroth(shoppers: F64, markdown: Price) -> Garment {
  Garment { n: 0.0, chance: 1.0, log_exactly: -shoppers, cents: markdown.units }
}

// The chance only falls, so the upper limit changes nothing. It lets a proof know that a garment
// earns no more than the one before, without following the floats.
fn Garment.next(self, shoppers: F64, markdown: Price) -> Garment {
  n = @n + 1.0
  chance = @chance - @log_exactly.exp()
  cents = (chance * F64(markdown.units)).round().to_int_clamped(0, @cents)
  Garment { n, chance, log_exactly: @log_exactly + (shoppers / n).ln(), cents }
}

spec fn nth_garment(shoppers: F64, markdown: Price, n: Int) -> Garment {
  if n <= 0 { return Garment.zeroth(shoppers, markdown) }
  nth_garment(shoppers, markdown, n - 1).next(shoppers, markdown)
}

// What this many garments of one size earn, in cents.
spec fn earned(shoppers: F64, markdown: Price, count: Int) -> Int {
  if count <= 0 { return 0 }
  earned(shoppers, markdown, count - 1) + nth_garment(shoppers, markdown, count).cents
}

// What the first n garments of one size earn, for each n from 0. The list ends where more garments
// would earn nothing, or where the chain has no more.
type Curve { earnings: List<Money> }

spec fn Curve.cents_at(self, count: Int) -> Int {
  (@earnings.get(min(count, @earnings.size - 1)) else 0).units
}

fn Curve.new(shoppers: F64, markdown: Price, max_count: Int) -> Curve {
  claim result.cents_at(max_count) == earned(shoppers, markdown, max_count)

  var earnings: List<Money> = [0], garment = Garment.zeroth(shoppers, markdown)
  for n in 0..max_count {
    // The list has what the first n garments earn, and `garment` is the last of those.
    invariant earnings.size == n + 1 and earnings[n].units == earned(shoppers, markdown, n)
    invariant identical(garment, nth_garment(shoppers, markdown, n))

    garment = garment.next(shoppers, markdown)
    if garment.chance.is_nan() { panic("a number of shoppers is finite, and isn't negative") }
    if garment.cents == 0 {
      proof nothing_more_is_earned(shoppers, markdown, n, max_count)
      break
    }

    earnings.push(earnings[n] + Money.units(garment.cents))
  }

  Curve { earnings }
}

fn Curve.at(self, count: Int) -> Money { @earnings[min(count, @earnings.size - 1)] }

// One style's forecast. Both lists are by store, and then by size.
pub type Forecast {
  pub readonly style: Style,
  presentable: List<List<Curve>>,
  broken_shoppers: List<List<F64>>,
}

pub fn Forecast.new(style: Style, demand: Demand, season: Season) -> Forecast {
  claim identical(result.style, style)

  in_chain = style.items.map(item => item.stock.sum(stock => Int(stock.free())))
  Forecast {
    style,
    presentable: demand.by_store.map(sizes => {
      List.filled_by(sizes.size, size => Curve(sizes[size], style.markdown, in_chain[size]))
    }),
    broken_shoppers: demand.by_store.map(sizes => sizes.map(all => all * season.broken_factor())),
  }
}

// Returns what this many garments of one size earn as part of a presentable range.
pub fn Forecast.worth_in_range(self, store: Int, size: Int, count: Int) -> Money {
  @presentable[store][size].at(count)
}

// Returns what the last of this many garments adds to that.
pub fn Forecast.worth_of_last(self, store: Int, size: Int, count: Int) -> Money {
  @worth_in_range(store, size, count) - @worth_in_range(store, size, count - 1)
}

spec fn Forecast.size_value(self, store: Int, size: Int, count: Int, has_range: Bool) -> Int {
  if has_range {
    curves = @presentable.get(store) else return 0
    curve = curves.get(size) else return 0
    return curve.cents_at(count)
  }

  by_size = @broken_shoppers.get(store) else return 0
  earned(by_size.get(size) else 0.0, @style.markdown, count)
}

// This is `worth` for claims, in cents.
pub spec fn Forecast.value(self, store: Int, counts: [Int]) -> Int {
  range_list(0, counts.size)
    .sum(size => @size_value(store, size, counts[size], @style.has_range(counts)))
}

// Returns what a store earns with these unreserved garments in each size.
pub fn Forecast.worth(self, store: Int, counts: [Int]) -> Money {
  claim result.units == @value(store, counts)

  is_presentable = @style.is_presentable(counts)
  var total: Money = 0
  for size, count in counts {
    invariant total.units
      == range_list(0, size).sum(each => @size_value(store, each, counts[each], is_presentable))

    total += if is_presentable {
      @worth_in_range(store, size, count)
    } else {
      Curve(@broken_shoppers[store][size], @style.markdown, count).at(count)
    }
  }

  total
}

// Splitting a broken run in two never lowers what its garments are worth at one store.
pub proof fn parts_are_worth_the_whole(
  forecast: Forecast,
  store: Int,
  whole: [Int],
  a: [Int],
  b: [Int],
) {
  require a.size == whole.size, b.size == whole.size, not forecast.style.has_range(whole)
  require every size, count in whole {
    a[size] >= 0 and b[size] >= 0 and a[size] + b[size] == count
  }

  claim forecast.value(store, whole) <= forecast.value(store, a) + forecast.value(store, b)

  prove every size in 0..whole.size {
    forecast.size_value(store, size, whole[size], false)
      <= forecast.size_value(store, size, a[size], false)
        + forecast.size_value(store, size, b[size], false)
  } by {
    if forecast.broken_shoppers.get(store) is some(by_size) {
      parts_earn_the_whole(by_size.get(size) else 0.0, forecast.style.markdown, a[size], b[size])
    }
  }
}

pub spec fn is_for(forecasts: [Forecast], chain: Chain) -> Bool {
  forecasts.size == chain.styles.size
    and every at, forecast in forecasts { identical(forecast.style, chain.styles[at]) }
}

// Returns a forecast for each style.
pub fn for_chain(chain: Chain, season: Season) -> List<Forecast> {
  claim is_for(result, chain)

  demands = demand.estimate(chain, season)
  parallel.filled_by(
    chain.styles.size,
    style => Forecast(chain.styles[style], demands[style], season),
  )
}
