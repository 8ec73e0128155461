test "the cut falls on the packs that gain" { expect share_out([60, 40, -10], 40) == [30, 20, -10] }

test "claims may add up to more than a Money can hold" {
  whole = Money(10_000_000_000_000_000)
  expect share_out(List.filled(100, whole), whole) == List.filled(100, whole.div(100, :down))
}
