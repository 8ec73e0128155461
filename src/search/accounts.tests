import ../allocation { Allocation }
import ../chain { Chain }
import ../forecast
import ../helpers { month, random_chain }
import ../parcels
import ./draft { Draft }
import ./greedy

// Returns each parcel's garments and profit, as a plan would book them.
fn booked(chain: Chain, drafts: [Draft]) -> Map<Lane, (Int, Money)> {
  allocations = List.filled_by(
    drafts.size,
    at => Allocation(chain.styles[at], chain.stores.size, drafts[at].packs()),
  )
  proposed = parcels.assemble(chain, forecast.for_chain(chain, month), allocations)
  Map.of(proposed, parcel => (parcel.lane, (parcel.garments(), parcel.profit())))
}

fn Accounts.figures(self) -> Map<Lane, (Int, Money)> {
  Map.of(@lanes_in_use().keys(), lane => (lane, (@by_lane[lane].garments, @by_lane[lane].surplus)))
}

test "the accounts agree with the booked parcels, to the cent, as packs are taken out" (seed: Int) {
  chain = random_chain(seed)
  forecasts = forecast.for_chain(chain, month)
  var sketch = Sketch.blank(forecasts, Network(chain))
  _ = greedy.improve(edit sketch)
  var accounts = Accounts(sketch)
  for lane in sketch.network.open_lanes() {
    expect accounts.figures() == booked(chain, sketch.drafts)
    for style in sketch.styles() {
      effect = sketch.drafts[style].removal(forecasts[style], lane) else continue
      accounts.enter(sketch.credits_for(style, effect))
      sketch.revise(style, effect)
    }
  }

  expect accounts.figures().is_empty()
}
