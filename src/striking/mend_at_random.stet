// Where no path can carry what's left of an excess, this changes parcels at random until one can,
// by simulated annealing. It then goes on for a while, to find a way that disturbs less.
part of mend_by_paths

// Returns by how many garments the store is over its room, or else falls short of what it was to
// hold. Room that's left unused is a fault only while some other store is over.
fn Mender.imbalance(self, store: Int) -> Int {
  ledger = @left.ledger
  if ledger.limits[store].room is none { return 0 }
  held_back = @links[store].sum(link => link.passed(@menu(link).held()))
  ledger.excess(store) + max(min(held_back, ledger.room_left(store)), 0)
}

// Holds back one of the lane's lines, even if others rely on it. Returns the lines that it chose.
fn Mender.hold_any(edit self, lane: Lane, edit rng: random.Rng) -> List<Line> {
  going = @left.parcels_to(lane.to).first_where(parcel => parcel.lane == lane)?.lines else return []
  lines: List<Line> = [going[rng.below(going.size)]]
  @left.hold(@forecasts, lane, lines)
  lines
}

// Restores one or all of the lane's lines, at times with the rest of their runs, which they may
// need. Returns the lane's lines that it chose.
fn Mender.restore_any(edit self, lane: Lane, is_all: Bool, edit rng: random.Rng) -> List<Line> {
  held = @left.held_from(lane.to)
  own = held.filter(line => line.pack.lane == lane)
  if own.is_empty() { return [] }
  lines: List<Line> = if is_all { own } else { [own[rng.below(own.size)]] }
  runs = held.filter(line => lines.any(each => each.style == line.style))
  @left.restore(@forecasts, if rng.chance(0.5) { runs } else { lines })
  lines
}

// Moves garments out of a store that's over, or into one that falls short. If none is over, it
// tries to spare a parcel.
fn Mender.change_any(edit self, weights: [F64], edit rng: random.Rng) -> List<Line> {
  if @left.is_sound() {
    changed = @menus.flat_map(own => own.filter(menu => menu.held() > 0).map(menu => menu.lane))
    lane = rng.choice(changed) else return []
    return @restore_any(lane, rng.chance(0.5), edit rng)
  }

  odds = List.filled_by(weights.size, at => weights[at] * F64(@imbalance(at)).sqrt() * rng.float())
  store = odds.find_max_by(each => each) else panic("a store is over")
  link = rng.choice(@links[store]) else return []
  lane = @menu(link).lane
  if (@left.ledger.excess(store) > 0) == (lane.to == store) {
    @hold_any(lane, edit rng)
  } else {
    @restore_any(lane, false, edit rng)
  }
}

// The lines that change are pinned, or the next path would simply change them back.
fn Mender.jolt(edit self, weights: [F64], edit rng: random.Rng) {
  lines = @change_any(weights, edit rng)
  before = replace(edit @pinned, Set.of(lines.map(line => (line.pack.lane, line.style))))
  for store in Set.of((before.keys() + @pinned.keys()).map(((lane, _)) => lane.to)) {
    @refresh(store)
  }
}

// Holding back this many typical lines is as bad as changing a parcel.
const lines_per_change = 4.0

// Less is better. `pack` is the garments of a typical line.
fn Mender.strain(self, weights: [F64], pack: F64) -> F64 {
  var total =
    F64(@left.disturbance.parcels) + F64(@left.disturbance.garments) / pack / lines_per_change
  if @left.is_sound() { return total }
  for store, weight in weights {
    packs = F64(@imbalance(store)) / pack
    total += weight * (packs + packs.sqrt())
  }

  total
}

const jolts_per_line = 2
const max_jolts = 1000

// A jolt is often kept if it adds about this much strain.
const temperature = 0.7

// What a store's imbalance weighs at first, and at the least.
const least_weight = 2.0

// Once there's a sound remainder, it stops after this many jolts that find none better.
const patience = 200

// Returns the least disturbed sound remainder that it meets. A store weighs more for as long as
// it's out of balance, since one that's hard to mend may need a change that's worse for all the
// others.
fn wander(start: Mender, seed: Int) -> Remainder? {
  lines = start.left.inbound.sum(parcels => parcels.sum(parcel => parcel.agreed.lines.size))
  garments = start.left.inbound.sum(parcels => parcels.sum(parcel => parcel.agreed.garments()))
  pack = F64(garments) / F64(lines)
  var mender = copy start, weights = start.links.map(_ => least_weight), rng = random.new(seed)
  var best: Remainder? = none, found_at = 0
  for turn in 0..min(jolts_per_line * lines, max_jolts) {
    if best is not none and turn > found_at + patience { break }
    var jolted = copy mender
    jolted.jolt(weights, edit rng)
    jolted.descend()
    if jolted.left.is_sound() and jolted.left.is_better(best) {
      (best, found_at) = (copy jolted.left, turn)
    }

    rise = jolted.strain(weights, pack) - mender.strain(weights, pack)
    if rise <= 0.0 or rng.chance((-rise / temperature).exp()) { mender = jolted }
    is_sound = mender.left.is_sound()
    for store, edit weight in weights {
      is_at_fault = not is_sound and mender.imbalance(store) > 0
      weight = if is_at_fault { weight * 1.03 } else { max(weight * 0.99, least_weight) }
    }
  }

  best
}
