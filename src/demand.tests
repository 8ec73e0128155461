import ./helpers { chain_of, month }

// Returns the demand for the first style.
fn shoppers(lines: [Str], season: Season = month) -> List<List<F64>> {
  estimate(chain_of(lines), season)[0].by_store
}

test "a store with every size goes on at the same pace" {
  lines: List<Str> = ["Leeds Tee 5,5,5 4,4,4"]
  expect shoppers(lines) == [[4.0, 4.0, 4.0]]
  expect shoppers(lines, Season { ..month, weeks_left: 10 }) == [[10.0, 10.0, 10.0]]
}

test "a broken run's sales show demand for the missing sizes too" {
  // York sold half as many smalls as Leeds, which is just what its broken run would explain.
  expect shoppers(["Leeds Tee 5,5,5 4,4,4", "York Tee 5,0,0 2,0,0"])[1] == [4.0, 4.0, 4.0]
}

test "sizes follow the chain's sales" {
  [small, medium, large] = shoppers(["Leeds Tee 5,5,5 10,40,20", "York Tee 5,0,0 5,0,0"])[1]
    else panic("there are three sizes")
  expect small < large < medium
}

test "a store that sells other styles well is expected to sell this one well" {
  by_store = shoppers([
    "Leeds Tee 5,0,0 1,0,0",
    "York Tee 5,0,0 1,0,0",
    "Leeds Hat 5,5,5 1,1,1",
    "York Hat 5,5,5 9,9,9",
  ])

  expect by_store[0][0] < by_store[1][0]
}

test "a style that sold nowhere has no demand" {
  expect shoppers(["Leeds Tee 5,0,0 0,0,0", "York Tee 0,0,0 0,0,0"])
    == [[0.0, 0.0, 0.0], [0.0, 0.0, 0.0]]
}
