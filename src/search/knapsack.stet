// Chooses the packs that earn most in a parcel's space.
import ../chain { Money }

// A pack that could be in the parcel, and whether it is.
pub data Piece { garments: Int where it > 0, profit: Money, is_in: Bool }

pub fn Piece.density(self) -> F64 { F64(@profit.units) / F64(@garments) }

pub fn garments_in(pieces: [Piece]) -> Int {
  pieces.sum(piece => if piece.is_in { Int(piece.garments) } else { 0 })
}

pub fn profit_in(pieces: [Piece]) -> Money {
  pieces.sum(piece => if piece.is_in { piece.profit } else { 0 })
}

fn positions(pieces: [Piece]) -> List<Int> { List.filled_by(pieces.size, at => at) }

// Adds the pieces that still fit and pay, best first.
fn topped_up(take pieces: List<Piece>, most: Int) -> List<Piece> {
  var space = most - garments_in(pieces)
  for at in positions(pieces).sorted_by(each => -pieces[each].profit) {
    edit piece = pieces[at]
    if piece.is_in or piece.profit <= 0 or piece.garments > space { continue }
    piece.is_in = true
    space -= piece.garments
  }

  pieces
}

// The densest pieces, up to the first that doesn't fit or pay. `price` is what that one shows a
// garment's space to be worth, and `ranks` says how far each piece is from it in order of density.
data Filling { pieces: List<Piece>, price: F64, ranks: List<Int> }

fn densest(pieces: [Piece], most: Int) -> Filling {
  order = positions(pieces).sorted_by(at => -pieces[at].density())
  var taken = 0, space = most, price = 0.0
  for at in order {
    if pieces[at].profit <= 0 or pieces[at].garments > space {
      price = max(pieces[at].density(), 0.0)
      break
    }

    taken += 1
    space -= pieces[at].garments
  }

  var filling = Filling { pieces, price, ranks: positions(pieces) }
  for rank, at in order {
    filling.pieces[at].is_in = rank < taken
    filling.ranks[at] = (rank - taken).abs()
  }

  filling
}

// The densest filling, with the pieces at `flips` put in or taken out.
data Variant { flips: List<Int>, profit: Money }

// Many large pieces of nearly one density have too many combinations to try. The best of this many
// is then within one piece of the best of all.
const max_variants = 200_000

// Returns the pieces with those in that earn most, and have from `least` to `most` garments. The
// given ones have to have that many, and stay if there are none better.
pub fn repacked(pieces: [Piece], least: Int, most: Int) -> List<Piece> {
  var best = topped_up(pieces, most), best_profit = profit_in(best)
  Filling { pieces: base, price, ranks } = densest(pieces, most)

  // No choice earns more than its profit with its unused space sold at `price`. Each flip lowers
  // that ceiling by the piece's regret, so only a few flips are worth trying.
  regrets = pieces.map(piece => (F64(piece.profit.units) - price * F64(piece.garments)).abs())
  var by_garments =
    Map.of_pairs([(garments_in(base), Variant { flips: [], profit: profit_in(base) })])
  if garments_in(base) >= least and profit_in(base) > best_profit {
    (best, best_profit) = (base, profit_in(base))
  }

  var tried = 0
  for at in positions(pieces).sorted_by(each => (regrets[each], ranks[each])) {
    hopeful = by_garments.filter((garments, variant) => {
      F64((variant.profit - best_profit).units) + price * F64(most - garments) - regrets[at] > 0.5
    })

    tried += hopeful.size
    if hopeful.is_empty() or tried > max_variants { break }
    sign = if base[at].is_in { -1 } else { 1 }
    for before, variant in hopeful {
      (garments, profit) =
        (before + sign * base[at].garments, variant.profit + base[at].profit * sign)
      if by_garments.get(garments) is some(rival) and rival.profit >= profit { continue }
      flips = variant.flips + [at]
      if least <= garments <= most and profit > best_profit {
        (best, best_profit) = (base, profit)
        for flip in flips { best[flip].is_in = not base[flip].is_in }
      }

      by_garments[garments] = Variant { flips, profit }
    }
  }

  best
}
