import ../forecast
import ../helpers { month, random_chain }
import ../limits { workload_of }
import ./brief { Brief }
import ./gathering
import ./greedy

// Every parcel has to be worth sending.
fn expect_as_booked(brief: Brief, sketch: Sketch) {
  :paying(booked) = brief.book(sketch.drafts) else panic("the losers have been thinned out")
  expect sketch.profit() == booked.whole_profit()
  for store, work in sketch.network.ledger.workloads {
    expect work == workload_of(booked.parcels, store)
  }
}

test "however a sketch is changed, its ledger and profit are those of the plan that it books" (
  seed: Int,
) {
  chain = random_chain(seed)
  forecasts = forecast.for_chain(chain, month)
  brief = Brief(chain, forecasts, none, 0)
  var sketch = brief.blank_sketch()
  _ = greedy.improve(edit sketch)
  greedy.reconsider(edit sketch, sketch.styles(), sketch.network.open_part())
  gathering.thin_out(edit sketch)
  expect_as_booked(brief, sketch)

  lane = sketch.network.open_lanes().first() else return
  sketch.empty(lane)
  expect sketch.drafts.all(draft => draft.packs().all(pack => pack.lane != lane))
  gathering.thin_out(edit sketch)
  expect_as_booked(brief, sketch)
  expect_as_booked(brief, brief.sketch_of(sketch.drafts))
}
