import ./forecast
import ./helpers { chain_of, month }

// Sends all that each giver has, of every style, to store 0.
fn send_to_first(chain: Chain, givers: [Int]) -> List<Parcel> {
  allocations = chain.styles.map(style => {
    packs = givers.map(from => Pack {
      lane: Lane { from, to: 0 },
      counts: style.items.map(item => item.stock[from].free()),
    })

    Allocation(style, chain.stores.size, packs)
  })

  assemble(chain, forecast.for_chain(chain, month), allocations)
}

// In these tests every store can expect 2 shoppers for each size. So a lone garment is worth 17.29
// in a presentable range, and 12.64 in a broken run.
test "styles share a parcel and its fixed cost" {
  chain = chain_of(
    [
      "Leeds Tee 1,1,0 1,1,0",
      "York Tee 0,0,1 0,0,1",
      "Leeds Hat 0,1,1 0,1,1",
      "York Hat 1,0,0 1,0,0",
    ],
    costs: "*,*,5,0.25",
  )

  [parcel] = send_to_first(chain, [1]) else panic("there's one lane")
  expect parcel.lines.map(line => line.gain) == [13.95, 13.95]
  expect (parcel.gain(), parcel.cost(), parcel.profit()) == (27.90, 5.50, 22.40)
}

test "parcels that complete a run together share its gain" {
  chain = chain_of(["Leeds Tee 1,0,0 1,0,0", "York Tee 0,1,0 0,1,0", "Hull Tee 0,0,1 0,0,1"])
  expect send_to_first(chain, [1, 2]).map(parcel => parcel.gain()) == [6.97, 6.98]
}

test "a parcel gets no credit for a run that another would complete anyway" {
  chain = chain_of(["Leeds Tee 1,1,0 1,1,0", "York Tee 0,0,1 0,0,1", "Hull Tee 0,0,1 0,0,1"])

  // A second large is worth 11.88 in Leeds, which is less than at home.
  expect send_to_first(chain, [1, 2]).map(parcel => parcel.gain()) == [-0.76, -0.76]
}
