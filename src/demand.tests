import ./helpers { chain_of, month, random_chain }
import ./model

// Returns the demand for the first style.
fn shoppers(lines: [Str], season: Season = month) -> List<List<F64>> {
  estimate(chain_of(lines), season)[0].by_store
}

test "a store with every size goes on at the same pace" {
  lines: List<Str> = ["Leeds Tee 5,5,5 4,4,4"]
  expect shoppers(lines) == [[4.0, 4.0, 4.0]]
  expect shoppers(lines, Season { ..month, weeks_left: 10 }) == [[10.0, 10.0, 10.0]]
}

test "a broken run's sales show demand for the missing sizes too" {
  // York sold half as many smalls as Leeds, which is just what its broken run would explain.
  expect shoppers(["Leeds Tee 5,5,5 4,4,4", "York Tee 5,0,0 2,0,0"])[1] == [4.0, 4.0, 4.0]
}

test "sizes follow the chain's sales" {
  [small, medium, large] = shoppers(["Leeds Tee 5,5,5 10,40,20", "York Tee 5,0,0 5,0,0"])[1]
    else panic("there are three sizes")
  expect small < large < medium
}

test "a store that sells other styles well is expected to sell this one well" {
  by_store = shoppers([
    "Leeds Tee 5,0,0 1,0,0",
    "York Tee 5,0,0 1,0,0",
    "Leeds Hat 5,5,5 1,1,1",
    "York Hat 5,5,5 9,9,9",
  ])

  expect by_store[0][0] < by_store[1][0]
}

test "a style that sold nowhere has no demand" {
  expect shoppers(["Leeds Tee 5,0,0 0,0,0", "York Tee 0,0,0 0,0,0"])
    == [[0.0, 0.0, 0.0], [0.0, 0.0, 0.0]]
}

fn is_close(found: [F64], expected: [F64]) -> Bool {
  found.size == expected.size
    and List.filled_by(found.size, at => (found[at] - expected[at]).abs()).all(gap => gap < 1e-9)
}

// The next three tests' figures were worked out by hand.
test "unlike sizes are each pulled toward the style's average" {
  // The average is 6, so a size that sold n is expected to sell 6 * (n + 2) / (6 + 2).
  expect is_close(shoppers(["Leeds Tee 5,5,5 2,10,6"])[0], [3.0, 9.0, 6.0])
}

test "unlike stores are each pulled toward the chain in two steps" {
  // An ordinary store sells 4 of each size, so 12 in all. Leeds's strength is 21 / 14 and York's is
  // 7 / 14. That leads us to expect 18 and 6, so the style's appeal is 21 / 20 and 7 / 8.
  by_store = shoppers(["Leeds Tee 5,5,5 7,6,6", "York Tee 5,5,5 1,2,2"])
  expect is_close(by_store[0], [6.3, 6.3, 6.3])
  expect is_close(by_store[1], [1.75, 1.75, 1.75])
}

test "a broken run, a sold-out size and a second style all count" {
  chain = chain_of([
    "Leeds Tee 5,0,5 1,8,3",
    "York Tee 5,0,0 1,0,0",
    "Leeds Hat 5,5,5 1,1,1",
    "York Hat 5,5,5 3,3,3",
  ])

  // Leeds had every size of Tee, and York a quarter of a chance to sell smalls. So the average is
  // 13 / 3.25 = 4, and the sizes' typical sales are 4 * 4 / 7, 4 * 10 / 6 and 4 * 5 / 6. Each Hat's
  // is 2. York would be expected to sell 4 / 7 of a Tee and 6 Hats, and it sold 10 garments.
  strength = 12.0 / (4.0 / 7.0 + 6.0 + 2.0)  // 1.4
  tee_appeal = 3.0 / (4.0 / 7.0 * strength + 2.0)
  hat_appeal = 11.0 / (6.0 * strength + 2.0)
  [tee, hat] = estimate(chain, Season { sales_weeks: 4, weeks_left: 6, broken_pace: 25 })
    else panic("there are two styles")
  expect is_close(
    tee.by_store[1],
    [16.0 / 7.0, 20.0 / 3.0, 10.0 / 3.0].map(sales => sales * strength * tee_appeal * 1.5),
  )
  expect is_close(hat.by_store[1], List.filled(3, 2.0 * strength * hat_appeal * 1.5))
}

test "the estimate agrees with a plain version" (seed: Int, season: Season) {
  chain = random_chain(seed)
  found = estimate(chain, season)
  for style, by_store in model.shoppers(chain, season) {
    for store, expected in by_store { expect is_close(found[style].by_store[store], expected) }
  }
}
