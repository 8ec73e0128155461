// Estimates how many garments each store could still sell, if it had a presentable range.
//
// Raw sales would mislead, since a store can't sell a size that it lacks, and sells the others more
// slowly too. So sales are always compared with the chance that there was to make them.
import ./chain { Chain, Style }

pub type Weeks = Int where 1 <= it <= 52
pub type Percent = Int where 1 <= it <= 100

// `broken_pace` is how fast a broken run sells, compared with a presentable one.
pub data Season { sales_weeks: Weeks, weeks_left: Weeks, broken_pace: Percent }

pub fn Season.broken_factor(self) -> F64 { F64(@broken_pace) / 100.0 }

// A style's expected shoppers at each store, for each size.
pub data Demand { by_store: List<List<F64>> }

// How many sales' worth of belief there is that a size or a store is ordinary.
const prior_sales = 2.0

// Returns sold / expected, pulled toward 1 so that a sale or two can't make a star or a flop.
fn performance(sold: Int, expected: F64) -> F64 {
  (F64(sold) + prior_sales) / (expected + prior_sales)
}

// Returns the store's chance to sell each size: 1 in a presentable range, less in a broken run, and
// 0 if it was missing. A size that sold is taken to have been there for the whole period.
fn exposures(style: Style, store: Int, season: Season) -> List<F64> {
  offered = style.items.map(item => item.stock[store].free() + item.sold[store])
  pace = if style.is_presentable(offered) { 1.0 } else { season.broken_factor() }
  offered.map(count => if count > 0 { pace } else { 0.0 })
}

// A style's sales period. `typical` is what an ordinary store with every size would have sold of
// each, and `expected` is what it would have sold in all with the sizes that each store had.
data History { typical: List<F64>, expected: List<F64> }

fn history_of(style: Style, store_count: Int, season: Season) -> History {
  by_store = List.filled_by(store_count, store => exposures(style, store, season))
  sold = style.items.sum(item => item.sold.sum())
  average = if sold == 0 { 0.0 } else { F64(sold) / by_store.sum(sizes => sizes.sum()) }
  typical = List.filled_by(style.items.size, size => {
    exposure = by_store.sum(sizes => sizes[size])
    average * performance(style.items[size].sold.sum(), average * exposure)
  })

  expected =
    by_store.map(sizes => List.filled_by(sizes.size, size => sizes[size] * typical[size]).sum())
  History { typical, expected }
}

// Returns the demand for each style.
pub fn estimate(chain: Chain, season: Season) -> List<Demand> {
  histories = chain.styles.map(style => history_of(style, chain.stores.size, season))

  // How a store sells everything else is the best guide to a style that it had little of.
  strengths = List.filled_by(
    chain.stores.size,
    store => performance(
      chain.styles.sum(style => style.sold_at(store)),
      histories.sum(history => history.expected[store]),
    ),
  )

  periods_left = F64(season.weeks_left) / F64(season.sales_weeks)
  List.filled_by(chain.styles.size, style => {
    history = histories[style]
    by_store = List.filled_by(chain.stores.size, store => {
      strength = strengths[store]
      appeal = performance(chain.styles[style].sold_at(store), history.expected[store] * strength)
      history.typical.map(sales => sales * strength * appeal * periods_left)
    })

    Demand { by_store }
  })
}
