type Store = Int where 0 <= it < 3
type Garments = Int where -9 <= it <= 9
type Small = Int where 0 <= it <= 9

fn flows_of(drawn: [(Store, Store, Garments)]) -> List<Flow> {
  drawn
    .filter(((from, to, _)) => from != to)
    .map(((from, to, garments)) => Flow { lane: Lane { from, to }, garments })
}

fn Ledger.total(self) -> Int { @excess(0) + @excess(1) + @excess(2) }

test "the excess that flows would add is what adding them does" (
  most: Small,
  room: Small,
  earlier: List<(Store, Store, Garments)>,
  later: List<(Store, Store, Garments)>,
) {
  var ledger = Ledger(3)
  ledger.set_limits([
    Limits { max_garments: most },
    Limits { room },
    Limits { max_garments: most, room },
  ])
  ledger.add(flows_of(earlier))
  foreseen = ledger.total() + ledger.added_excess(flows_of(later))
  ledger.add(flows_of(later))
  expect ledger.total() == foreseen
}
