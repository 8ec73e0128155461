// A slow, plain version of the forecast, for tests to compare with. It calls none of the program's
// own functions, so that a slip in one of those can't be in both.
import ./chain { Chain, Money, Style }
import ./demand { Season }

pub fn has_core_sizes(style: Style, counts: [Int]) -> Bool {
  List
    .filled_by(counts.size, size => counts[size] > 0 or not style.items[size].is_core)
    .all(ok => ok)
}

// One size of a style at one store, over the sales period.
data Shelf { style: Int, store: Int, size: Int, sold: F64, exposure: F64 }

fn shelves_of(chain: Chain, season: Season) -> List<Shelf> {
  var shelves = List<Shelf>()
  for at, style in chain.styles {
    for store in 0..chain.stores.size {
      had = style.items.map(
        item => Int(item.stock[store].on_hand) - item.stock[store].reserved + item.sold[store]
      )
      percent = if has_core_sizes(style, had) { 100 } else { Int(season.broken_pace) }
      for size, item in style.items {
        exposure = if had[size] == 0 { 0.0 } else { F64(percent) / 100.0 }
        shelves.push(Shelf { style: at, store, size, sold: F64(item.sold[store]), exposure })
      }
    }
  }

  shelves
}

// Compares these shelves' sales with those expected at `pace`, with two more sales on each side.
fn against(shelves: [Shelf], pace: fn(Shelf) -> F64) -> F64 {
  (shelves.sum(shelf => shelf.sold) + 2.0)
    / (shelves.sum(shelf => shelf.exposure * pace(shelf)) + 2.0)
}

// Returns what an ordinary store with a presentable range sells of this size.
fn typical(shelves: [Shelf], style: Int, size: Int) -> F64 {
  of_style = shelves.filter(shelf => shelf.style == style)
  if of_style.all(shelf => shelf.sold == 0.0) { return 0.0 }
  average = of_style.sum(shelf => shelf.sold) / of_style.sum(shelf => shelf.exposure)
  average * against(of_style.filter(shelf => shelf.size == size), _ => average)
}

// Returns the shoppers who are still expected, by style, store and size.
pub fn shoppers(chain: Chain, season: Season) -> List<List<List<F64>>> {
  shelves = shelves_of(chain, season)
  List.filled_by(chain.styles.size, style => List.filled_by(chain.stores.size, store => {
    here = shelves.filter(shelf => shelf.store == store)
    strength = against(here, shelf => typical(shelves, shelf.style, shelf.size))
    appeal = against(
      here.filter(shelf => shelf.style == style),
      shelf => typical(shelves, style, shelf.size) * strength,
    )
    List.filled_by(chain.styles[style].items.size, size => {
      weekly = typical(shelves, style, size) * strength * appeal / F64(season.sales_weeks)
      weekly * F64(season.weeks_left)
    })
  }))
}

// Returns the chance that exactly this many shoppers come, when `mean` are expected.
fn chance_of(mean: F64, shoppers: Int) -> F64 {
  var chance = (-mean).exp()
  for n in 1..=shoppers { chance *= mean / F64(n) }
  chance
}

// `shoppers` is by style, store and size.
pub data Market { chain: Chain, season: Season, shoppers: List<List<List<F64>>> }

pub fn Market.new(chain: Chain, season: Season) -> Market {
  Market { chain, season, shoppers: shoppers(chain, season) }
}

// Each garment earns the markdown times its chance of selling, to the nearest cent.
pub fn Market.worth(self, style: Int, store: Int, counts: [Int]) -> Money {
  is_whole = has_core_sizes(@chain.styles[style], counts)
  pace = if is_whole { 1.0 } else { F64(@season.broken_pace) / 100.0 }
  var total: Money = 0
  for size, count in counts {
    mean = @shoppers[style][store][size] * pace
    for place in 1..=count {
      unsold = List.filled_by(place, came => chance_of(mean, came)).sum()
      cents = (1.0 - unsold) * F64(@chain.styles[style].markdown.units)
      total += Money.units(cents.round().to_int() else panic("a chance is at most 1"))
    }
  }

  total
}
