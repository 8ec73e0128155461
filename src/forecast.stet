// Puts a value on having some garments of a style in a store: the markdowns that are avoided by the
// ones that are expected to sell. Shoppers arrive at random, so their number is a Poisson variable.
import parallel
import ./chain { Chain, Money, Price, Style }
import ./demand { Demand, Season }

// What the first n garments of one size earn, for each n from 0. The list ends where more garments
// would earn nothing, or where the chain has no more.
type Curve { earnings: List<Money> }

fn Curve.new(shoppers: F64, markdown: Price, max_count: Int) -> Curve {
  var earnings: List<Money> = [0]
  if shoppers == 0.0 { return Curve { earnings } }

  // The nth garment sells if at least n shoppers come. The chance of exactly n - 1 is kept as a
  // logarithm, since it would underflow for a busy store.
  var chance = 1.0, log_exactly = -shoppers
  for n in 1..=max_count {
    chance -= log_exactly.exp()
    log_exactly += (shoppers / F64(n)).ln()
    cents = (chance * F64(markdown.units)).round().to_int() else panic("a chance is at most 1")
    if cents <= 0 { break }
    earnings.push(earnings[n - 1] + Money.units(cents))
  }

  Curve { earnings }
}

fn Curve.at(self, count: Int) -> Money { @earnings[min(count, @earnings.size - 1)] }

// One style's forecast. Both lists are by store, and then by size.
pub type Forecast {
  pub readonly style: Style,
  presentable: List<List<Curve>>,
  broken_shoppers: List<List<F64>>,
}

pub fn Forecast.new(style: Style, demand: Demand, season: Season) -> Forecast {
  in_chain = style.items.map(item => item.stock.sum(stock => Int(stock.free())))
  Forecast {
    style,
    presentable: demand.by_store.map(sizes => {
      List.filled_by(sizes.size, size => Curve(sizes[size], style.markdown, in_chain[size]))
    }),
    broken_shoppers: demand.by_store.map(sizes => sizes.map(all => all * season.broken_factor())),
  }
}

// Returns what this many garments of one size earn as part of a presentable range.
pub fn Forecast.worth_in_range(self, store: Int, size: Int, count: Int) -> Money {
  @presentable[store][size].at(count)
}

// Returns what the last of this many garments adds to that.
pub fn Forecast.worth_of_last(self, store: Int, size: Int, count: Int) -> Money {
  @worth_in_range(store, size, count) - @worth_in_range(store, size, count - 1)
}

// Returns what a store earns with these unreserved garments in each size.
pub fn Forecast.worth(self, store: Int, counts: [Int]) -> Money {
  is_presentable = @style.is_presentable(counts)
  var total: Money = 0
  for size, count in counts {
    total += if is_presentable {
      @worth_in_range(store, size, count)
    } else {
      Curve(@broken_shoppers[store][size], @style.markdown, count).at(count)
    }
  }

  total
}

// Returns a forecast for each style.
pub fn for_chain(chain: Chain, season: Season) -> List<Forecast> {
  demands = demand.estimate(chain, season)
  parallel.filled_by(
    chain.styles.size,
    style => Forecast(chain.styles[style], demands[style], season),
  )
}
