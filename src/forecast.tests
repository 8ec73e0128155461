import ./helpers { chain_of, month, random_chain }
import ./model { Market }

test "each further garment earns the markdown times its chance of selling" {
  // With 2 shoppers expected, at least 1, 2 and 3 come with chances 0.8647, 0.5940 and 0.3233.
  expect Curve(2.0, 100, 3).earnings == [0, 86.47, 145.87, 178.20]
}

test "with no shoppers or no markdown, nothing is earned" {
  expect Curve(0.0, 100, 5).at(5) == 0
  expect Curve(2.0, 0, 5).at(5) == 0
}

test "with plenty of stock every shopper buys, even in a very busy store" {
  shoppers = each(1, 30, 5000)
  expect (Curve(F64(shoppers), 100, 100_000).at(100_000) - Money(shoppers) * 100).abs() < 0.50
}

test "a broken run sells at the slower pace" {
  forecast = for_chain(chain_of(["Leeds Tee 5,5,5 2,2,2"]), month)[0]

  // One garment sells with chance 1 - exp(-2) in a range, and 1 - exp(-1) in a broken run.
  expect forecast.worth(0, [1, 1, 1]) == Money(17.29) * 3
  expect forecast.worth(0, [1, 0, 1]) == Money(12.64) * 2
}

test "a store's own stock, or all of the chain's, is worth what a plain version says" (
  seed: Int,
  season: Season,
) {
  chain = random_chain(seed)
  market = Market(chain, season)
  for at, forecast in for_chain(chain, season) {
    in_chain = forecast.style.items.map(item => item.stock.sum(stock => Int(stock.free())))
    for store in 0..chain.stores.size {
      for counts in [forecast.style.free_at(store), in_chain] {
        expect forecast.worth(store, counts) == market.worth(at, store, counts)
      }
    }
  }
}
