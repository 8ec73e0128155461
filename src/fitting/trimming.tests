import ../allocation { Allocation }
import ../chain { Chain }
import ../forecast
import ../helpers { chain_of, month, random_chain, random_limits }
import ../limits { Limits }
import ../search/draft { Draft }
import ../search/greedy
import ../search/network { Network }

// Searches with no limits, and then trims to these.
fn trimmed(chain: Chain, limits: [Limits]) -> List<Draft> {
  forecasts = forecast.for_chain(chain, month)
  var sketch = Sketch.blank(forecasts, Network(chain))
  _ = greedy.improve(edit sketch)
  sketch.network.ledger.set_limits(limits)
  trim_to_limits(edit sketch)
  sketch.drafts
}

fn routes_of(drafts: [Draft]) -> List<List<(Int, Int)>> {
  drafts.map(draft => draft.packs().map(pack => (pack.lane.from, pack.lane.to)))
}

test "the style that earns least for each garment is the one to stay at home" {
  chain = chain_of(
    [
      "Leeds Tee 2,0,0 0,0,0",
      "York Tee 0,1,1 0,1,1",
      "Leeds Hat 2,0,0 0,0,0",
      "York Hat 0,4,4 0,3,3",
    ],
    "Leeds,York,1,0",
  )
  expect routes_of(trimmed(chain, [Limits {}, Limits { room: 4 }])) == [[(0, 1)], [(0, 1)]]
  expect routes_of(trimmed(chain, [Limits {}, Limits { room: 3 }])) == [[], [(0, 1)]]
  expect routes_of(trimmed(chain, [Limits { max_garments: 2 }, Limits {}])) == [[], [(0, 1)]]
}

test "a store that counted on a pack to make room gives up what it received" {
  chain = chain_of(
    [
      "Leeds Tee 2,0,0 0,0,0",
      "York Tee 0,4,4 0,3,3",
      "York Hat 2,0,0 0,0,0",
      "Hull Hat 0,4,4 0,3,3",
    ],
    "Leeds,York,1,0\nYork,Hull,1,0",
  )
  full = Limits { room: 0 }
  expect routes_of(trimmed(chain, [full, full, Limits {}])) == [[(0, 1)], [(1, 2)]]
  expect routes_of(trimmed(chain, [full, full, full])) == [[], []]
}

test "whatever the limits, trimming ends within them and keeps the rules" (seed: Int) {
  chain = random_chain(seed, max_styles: 12)
  limits = random_limits(seed, chain)
  drafts = trimmed(chain, limits)
  for style, draft in drafts {
    _ = Allocation(chain.styles[style], chain.stores.size, draft.packs())
  }

  packs = drafts.flat_map(draft => draft.packs())
  for store, limit in limits {
    sent = packs.filter(pack => pack.lane.from == store).sum(pack => pack.garments())
    received = packs.filter(pack => pack.lane.to == store).sum(pack => pack.garments())
    if limit.max_garments is some(most) { expect sent <= most }
    if limit.room is some(most) { expect received - sent <= most }
  }
}

test "stores with no room keep a ring of parcels that balances, and lose the pack that doesn't" {
  lines: List<Str> = [
    "Leeds Tee 2,0,0 0,0,0",
    "York Tee 0,4,4 0,3,3",
    "York Hat 2,0,0 0,0,0",
    "Hull Hat 0,4,4 0,3,3",
    "Hull Cap 2,0,0 0,0,0",
    "Leeds Cap 0,4,4 0,3,3",
    "Leeds Top 1,0,0 0,0,0",
    "York Top 0,4,4 0,3,3",
    "York Bag 1,0,0 0,0,0",
    "Hull Bag 0,4,4 0,3,3",
  ]
  chain = chain_of(lines, "Leeds,York,1,0\nYork,Hull,1,0\nHull,Leeds,1,0")

  // Hull is over. Keeping the bags at York only moves that, until the tops stay at Leeds too.
  expect routes_of(trimmed(chain, List.filled(3, Limits { room: 0 })))
    == [[(0, 1)], [(1, 2)], [(2, 0)], [], []]
}
