import ../forecast
import ../helpers { chain_of, month }
import ../limits { Limits }
import ../search/network { Network }

// Returns each style's packs, once swaps have been added to a blank plan.
fn swapped(limits: Limits, costs: Str = "*,*,5,0", max_parcels: Int? = none) -> List<List<Flow>> {
  lines: List<Str> = [
    "Leeds Tee 2,0,0 0,0,0",
    "York Tee 0,4,4 0,3,3",
    "York Hat 2,0,0 0,0,0",
    "Leeds Hat 0,4,4 0,3,3",
    "Leeds Cap 3,0,0 0,0,0",
    "York Cap 0,2,2 0,1,1",
  ]
  chain = chain_of(lines, costs)
  forecasts = forecast.for_chain(chain, month)
  var sketch = Sketch.blank(forecasts, Network(chain, max_parcels))
  sketch.network.ledger.set_limits([limits, limits])
  add_swaps(edit sketch)
  sketch.drafts.map(draft => draft.sent())
}

fn from(store: Int, garments: Int) -> List<Flow> {
  [Flow { lane: Lane { from: store, to: 1 - store }, garments }]
}

test "two stores swap as much as they have room for" {
  expect swapped(Limits { room: each(0, 2) }) == [from(0, 2), from(1, 2), []]
  expect swapped(Limits { room: 3 }) == [from(0, 2), from(1, 2), from(0, 3)]
  expect swapped(Limits { room: 3, max_garments: 4 }) == [from(0, 2), from(1, 2), []]
}

test "there's no swap unless both parcels may go, and each pays" {
  nothing: List<List<Flow>> = [[], [], []]
  expect swapped(Limits { room: 0, max_parcels: 0 }) == nothing
  expect swapped(Limits { room: 0 }, max_parcels: 1) == nothing
  expect swapped(Limits { room: 0 }, each("Leeds,York,5,0", "*,*,5,0\nYork,Leeds,500,0")) == nothing
}
