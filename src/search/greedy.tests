import ../forecast
import ../helpers { chain_of, month }
import ../limits { Limits }

// Returns a line for each pack that the search proposes.
fn proposals(lines: [Str], costs: Str = "*,*,5,0", limits: [Limits] = []) -> List<Text> {
  chain = chain_of(lines, costs)
  forecasts = forecast.for_chain(chain, month)
  var sketch = Sketch.blank(forecasts, Network(chain))
  if not limits.is_empty() { sketch.network.ledger.set_limits(limits) }
  _ = improve(edit sketch)

  var found = List<Text>()
  for style, draft in sketch.drafts {
    for pack in draft.packs() {
      from = chain.stores[pack.lane.from]
      found.push("{chain.styles[style].name} {from} > {chain.stores[pack.lane.to]} {pack.counts}")
    }
  }

  found
}

test "the store that sells faster keeps the style" {
  expect proposals(["Leeds Tee 2,2,0 1,0,0", "York Tee 0,0,2 0,0,4"])
    == ["Tee Leeds > York [2, 2, 0]"]
}

test "the slower store keeps it if parcels can go only that way" {
  expect proposals(["Leeds Tee 2,2,0 1,1,0", "York Tee 0,0,2 0,0,2"], "York,Leeds,5,0")
    == ["Tee York > Leeds [0, 0, 2]"]
}

test "two styles pay for a parcel that neither could alone" {
  // Each repair gains 13.95.
  lines: List<Str> = [
    "Leeds Tee 1,1,0 1,1,0",
    "York Tee 0,0,1 0,0,1",
    "Leeds Hat 1,1,0 1,1,0",
    "York Hat 0,0,1 0,0,1",
  ]
  expect proposals(lines[..2], "*,*,20,0.01") == []
  expect proposals(lines, "*,*,20,0.01")
    == ["Tee York > Leeds [0, 0, 1]", "Hat York > Leeds [0, 0, 1]"]
}

test "a parcel that would only break even isn't proposed" {
  lines: List<Str> = ["Leeds Tee 1,1,0 1,1,0", "York Tee 0,0,1 0,0,1"]
  expect proposals(lines, "*,*,13.95,0") == []
  expect proposals(lines, "*,*,13.94,0").size == 1
}

test "two parcels complete a run that neither could alone" {
  expect proposals(["Leeds Tee 2,0,0 1,0,0", "York Tee 0,2,0 0,3,0", "Hull Tee 0,0,2 0,0,1"])
    == ["Tee Leeds > York [2, 0, 0]", "Tee Hull > York [0, 0, 2]"]
}

test "two styles pay for a pair of parcels that neither could alone" {
  // Each repair gains 13.95.
  lines: List<Str> = [
    "Leeds Tee 1,0,0 1,0,0",
    "York Tee 0,1,0 0,1,0",
    "Hull Tee 0,0,1 0,0,1",
    "Leeds Hat 0,1,0 0,1,0",
    "York Hat 0,0,1 0,0,1",
    "Hull Hat 1,0,0 1,0,0",
  ]

  expect proposals(lines[..3], "*,*,10,0") == []
  expect proposals(lines, "*,*,10,0").size == 4
}

test "nothing moves if the chain has run out of a core size" {
  expect proposals(["Leeds Tee 4,0,0 0,0,0", "York Tee 0,2,0 9,9,9"], "*,*,0,0") == []
}

test "a pile of one size is split between the stores that lack it" {
  expect proposals(
    ["Leeds Tee 8,0,0 0,0,0", "York Tee 0,4,4 0,2,2", "Hull Tee 0,4,4 0,2,2"],
    "Leeds,*,5,0",
  ) == ["Tee Leeds > York [4, 0, 0]", "Tee Leeds > Hull [4, 0, 0]"]
}

test "two piles are both split to complete a second range" {
  lines: List<Str> = [
    "Leeds Tee 8,0,0 0,0,0",
    "Bath Tee 0,8,0 0,0,0",
    "York Tee 0,0,4 0,0,3",
    "Hull Tee 0,0,4 0,0,3",
  ]
  expect proposals(lines, "*,York,5,0\n*,Hull,5,0") == [
    "Tee Leeds > York [4, 0, 0]",
    "Tee Leeds > Hull [4, 0, 0]",
    "Tee Bath > York [0, 4, 0]",
    "Tee Bath > Hull [0, 4, 0]",
  ]
}

test "the last garment of a core size isn't taken from one keeper for another" {
  expect proposals(
    ["Leeds Tee 1,0,0 0,0,0", "York Tee 0,4,4 0,2,2", "Hull Tee 0,4,4 0,2,2"],
    "Leeds,*,5,0",
  ) == ["Tee Leeds > York [1, 0, 0]"]
}

test "the slower store keeps the style if the other's run wouldn't fit a limit" {
  limits: List<Limits> = each(
    [Limits { max_parcels: 0 }, Limits {}],
    [Limits { max_garments: 3 }, Limits {}],
    [Limits {}, Limits { room: 3 }],
  )
  expect proposals(["Leeds Tee 2,2,0 1,1,0", "York Tee 0,0,2 0,0,4"], limits: limits)
    == ["Tee York > Leeds [0, 0, 2]"]
}

test "exactly the limit is allowed" {
  limits: List<Limits> = [Limits { max_parcels: 1, max_garments: 4 }, Limits { room: 4 }]
  expect proposals(["Leeds Tee 2,2,0 1,1,0", "York Tee 0,0,2 0,0,4"], limits: limits)
    == ["Tee Leeds > York [2, 2, 0]"]
}

test "a pile isn't split between more stores than its sender may send to" {
  expect proposals(
    ["Leeds Tee 8,0,0 0,0,0", "York Tee 0,4,4 0,2,2", "Hull Tee 0,4,4 0,2,2"],
    "Leeds,*,5,0",
    [Limits { max_parcels: 1 }, Limits {}, Limits {}],
  ) == ["Tee Leeds > York [8, 0, 0]"]
}
