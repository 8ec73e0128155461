// Mends what's left of a plan by holding back more, a cut at a time. It follows several remainders
// at once, since one cut can call for others.
import parallel
import ../forecast { Forecast }
import ./cuts { next_cuts }
import ./remainder { Disturbance, Remainder }

// An excess is passed back from sender to sender until it comes to one with room. This guesses how
// many more garments that will hold back, by giving each store the nearest room that's left.
fn garments_to_pass_back(left: Remainder) -> Int {
  var room = List.filled_by(left.ledger.limits.size, store => max(left.ledger.room_left(store), 0))
  var total = 0
  for store in left.ledger.stores_over() {
    var excess = left.ledger.excess(store), holders: List<Int> = [store], seen = Set.of([store])
    while excess > 0 and not holders.is_empty() {
      total += excess
      holders =
        holders.flat_map(holder => left.senders_to(holder)).filter(sender => seen.add(sender))
      for holder in holders {
        kept = min(excess, room[holder])
        room[holder] -= kept
        excess -= kept
      }
    }
  }

  total
}

// By trial, another parcel changes for each this many garments that are passed back.
const garments_per_change = 4

// Guesses how a remainder will compare once its faults have been mended. Each fault is likely to
// change another parcel.
fn outlook(left: Remainder) -> (Int, Disturbance) {
  changes = left.disturbance.parcels + left.faults()
  (garments_per_change * changes + garments_to_pass_back(left), left.disturbance)
}

// The last few faults are the hardest to mend, and following many remainders through many faults
// would be slow. So past `few_faults`, fewer are followed in proportion.
const max_breadth = 50
const few_faults = 10

fn breadth(faults: Int) -> Int { max(max_breadth * few_faults / max(faults, few_faults), 1) }

// Returns the most promising remainders that one more cut leads to.
fn next_remainders(forecasts: [Forecast], unsound: [Remainder]) -> List<Remainder> {
  trials = parallel
    .filled_by(unsound.size, at => next_cuts(forecasts, unsound[at]).map(cut => (at, cut)))
    .flat_map(each => each)
  var ranked = parallel.filled_by(trials.size, trial => {
    (at, cut) = trials[trial]
    var left = copy unsound[at]
    left.hold(forecasts, cut.lane, cut.lines)
    (outlook(left), left)
  })

  ranked.sort_by(each => each.0)
  ranked.dedup_by(each => each.0)  // The same cuts can be made in several orders.
  (_, first) = ranked.first() else return []
  ranked.first_items(breadth(first.faults())).map(each => each.1)
}

// Returns the least disturbed sound remainder that it finds, unless `best` is no worse. Each cut
// holds back a line, and a plan with none is sound, so this ends.
pub fn mend(forecasts: [Forecast], take start: Remainder, take best: Remainder?) -> Remainder {
  var candidates: List<Remainder> = [start]
  while not candidates.is_empty() {
    for left in candidates {
      if left.is_sound() and left.is_better(best) { best = left }
    }

    candidates = next_remainders(forecasts, candidates.filter(left => left.is_better(best)))
  }

  best else panic("a plan with no parcels is sound")
}
