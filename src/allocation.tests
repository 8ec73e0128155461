import ./helpers { chain_of }
import ./input/input

// Store 0 has five smalls, of which two are reserved. Store 1 has four larges, and store 2 nothing.
fn tee() -> Style {
  stock = "Leeds,Tee,S,5,2\nYork,Tee,L,4,0\nHull,Tee,L,0,0"
  chain = input.parse(helpers.files("Tee,30,10,S|L,S|L", stock, "", "")) catch e {
    panic("{e.message}")
  }

  chain.styles[0]
}

fn pack(from: Int, to: Int, smalls: Count, larges: Count) -> Pack {
  Pack { lane: Lane { from, to }, counts: [smalls, larges] }
}

test "moves garments, and leaves the reserved ones" {
  allocation = Allocation(tee(), 3, [pack(0, 2, 3, 0), pack(1, 2, 0, 4)])
  expect allocation.closing == [[2, 0, 3], [0, 0, 4]]
  expect allocation.free_at(0) == [0, 0]
  expect allocation.free_at(2) == [3, 4]
}

test "refuses to move a reserved garment, even over two packs" {
  expect Allocation(tee(), 3, [pack(0, 1, 4, 0)]) fails :not_free
  expect Allocation(tee(), 3, [pack(0, 1, 2, 0), pack(0, 2, 2, 0)]) fails :not_free
}

test "refuses a store that sends and receives, even in different sizes" {
  expect Allocation(tee(), 3, [pack(0, 1, 1, 0), pack(1, 2, 0, 1)]) fails :sends_and_receives
  expect Allocation(tee(), 3, [pack(0, 0, 1, 0)]) fails :sends_and_receives
}

test "refuses a store or a size that doesn't exist" {
  expect Allocation(tee(), 3, [pack(0, 3, 1, 0)]) fails :no_such_place
  expect Allocation(tee(), 3, [Pack { ..pack(0, 1, 1, 0), counts: [1, 0, 1] }]) fails :no_such_place
  expect Allocation(tee(), 4, []) fails :no_such_place
}

test "refuses to leave a receiver's run broken, even if a reserved garment would complete it" {
  expect Allocation(tee(), 3, [pack(0, 2, 3, 0)]) fails :stays_broken

  var style = tee()
  style.items[0].stock[0] = Stock { on_hand: 5, reserved: 5 }
  expect Allocation(style, 3, [pack(1, 0, 0, 4)]) fails :stays_broken
  expect Allocation(tee(), 3, [pack(1, 0, 0, 4)]) succeeds
}

test "refuses to take from a presentable range, even garments that it could spare" {
  style = chain_of(["Leeds Tee 1,1,2 0,0,0", "York Tee 1,1,0 0,0,0"]).styles[0]
  larges: Count = each(1, 2)
  packs = [Pack { lane: Lane { from: 0, to: 1 }, counts: [0, 0, larges] }]
  expect Allocation(style, 2, packs) fails :gives_up_range
}
