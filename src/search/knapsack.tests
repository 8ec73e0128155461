fn piece(garments: Int, profit: Money) -> Piece { Piece { garments, profit, is_in: false } }

test "two pieces that fill the space beat a denser one that wastes it" {
  pieces: List<Piece> = [piece(6, 66), piece(5, 50), piece(5, 50)]
  expect repacked(pieces, 0, 10).map(each => each.is_in) == [false, true, true]
}

type Garments = Int where 1 <= it <= 9
type Cents = Int where -20 <= it <= 100
type Slack = Int where 0 <= it <= 25

test "no other choice earns more" (
  drawn: List<(Garments, Cents, Bool)>,
  below: Slack,
  above: Slack,
) {
  pieces = drawn.first_items(9)
    .map(((garments, cents, is_in)) => Piece { garments, profit: Money.units(cents), is_in })
  (least, most) = (garments_in(pieces) - below, garments_in(pieces) + above)
  chosen = repacked(pieces, least, most)
  expect least <= garments_in(chosen) <= most

  for code in 0..Int(2).pow(pieces.size) {
    other = positions(pieces).filter(at => code / Int(2).pow(at) % 2 == 1).map(at => pieces[at])
    if least <= other.sum(each => Int(each.garments)) <= most {
      expect other.sum(each => each.profit) <= profit_in(chosen)
    }
  }
}

test "it gives up on too many combinations, within one piece of the best" {
  pieces =
    List.filled_by(300, at => 2 * (100_000 + at * at * at % 9973)).map(n => piece(n, Money(n)))
  expect 29_800_000 < garments_in(repacked(pieces, 0, 30_000_001)) <= 30_000_001
}
