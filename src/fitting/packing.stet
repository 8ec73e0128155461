// Makes the most of the space in each parcel, and adds the parcels that still fit and pay.
//
// It moves only lone packs: whole runs between two stores that no other pack of the style involves.
// Those can't change what any other pack gains, so every parcel that paid still does.
import parallel
import ../chain { Lane, Money }
import ../search/draft { Revision }
import ../search/knapsack { Piece, garments_in, profit_in }
import ../search/sketch { Sketch }

// Better contents for the parcel on one of `keeper`'s routes, which is given by its position.
data Repacking { keeper: Int, route: Int, revisions: List<(Int, Revision)>, profit: Money }

fn best_repacking(sketch: Sketch, keeper: Int, at: Int) -> Repacking? {
  Sketch { forecasts, drafts, network } = sketch
  if not network.has_room_for(keeper, [at]) { return none }
  route = network.inbound[keeper][at]
  (spare, space) = network.ledger.leeway(Lane { from: route.from, to: keeper })
  var styles = List<Int>(), pieces = List<Piece>()
  for style, draft in drafts {
    max_garments: Int? = if route.is_open { none } else { space }
    pieces.push(
      draft.lone_pack(forecasts[style], keeper, route.source(), max_garments) else continue
    )
    styles.push(style)
  }

  packed = garments_in(pieces)
  chosen = knapsack.repacked(pieces, packed - spare, packed + space)
  profit = profit_in(chosen) - profit_in(pieces) - route.toll()
  if profit <= 0 { return none }

  var revisions = List<(Int, Revision)>()
  for each, piece in chosen {
    if piece.is_in == pieces[each].is_in { continue }
    revisions.push(
      (
        styles[each],
        if piece.is_in { :send(route.source(), keeper) } else { :withdraw(route.from) },
      )
    )
  }

  Repacking { keeper, route: at, revisions, profit }
}

// Repacks parcels, best first, until none can be bettered. One that grows makes room at its sender,
// so this may take several rounds. The sketch has to be within the limits, and stays so.
pub fn repack(edit sketch: Sketch) {
  loop {
    by_keeper = parallel.filled_by(sketch.network.inbound.size, keeper => {
      List
        .filled_by(sketch.network.inbound[keeper].size, at => at)
        .filter_map(at => best_repacking(sketch, keeper, at))
    })

    found = by_keeper.flat_map(each => each).sorted_by(each => -each.profit)
    if found.is_empty() { return }
    for stale in found {
      repacking = best_repacking(sketch, stale.keeper, stale.route) else continue
      for (style, revision) in repacking.revisions {
        effect = sketch.effect_of(style, revision) else panic("a lone pack can go or stay")
        sketch.revise(style, effect)
      }

      from = sketch.network.inbound[stale.keeper][stale.route].from
      sketch.network.open(Lane { from, to: stale.keeper })
    }
  }
}
