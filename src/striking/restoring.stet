// Puts back the lines that mending has held back for nothing.
import ../chain { Lane }
import ../forecast { Forecast }
import ../ledger { Flow }
import ./remainder { Remainder }

// Returns the remainder with some of the store's held lines restored, if any can be. They're tried
// by the parcel, by the style and singly, since they may pay or complete a run only together.
fn with_more(forecasts: [Forecast], left: Remainder, store: Int) -> Remainder? {
  held = left.held_from(store)
  by_parcel = held.group_by(line => line.pack.lane).values()
  by_style = held.group_by(line => line.style).values()
  for lines in (by_parcel + by_style).filter(group => group.size > 1) + held.map(line => [line]) {
    var fuller = copy left
    fuller.restore(forecasts, lines)
    if fuller.is_sound() and fuller.disturbance < left.disturbance { return fuller }
  }

  none
}

// Returns the least disturbed remainder in which the store and another swap one more line each, if
// there is one. Neither line may have room without the other.
fn with_swap(forecasts: [Forecast], left: Remainder, store: Int) -> Remainder? {
  var best: Remainder? = none
  held = left.held_from(store)
  for lane, inward in held.group_by(line => line.pack.lane) {
    back = Lane { from: store, to: lane.from }
    for there in left.held_from(back.to).filter(line => line.pack.lane == back) {
      for here in inward {
        flows =
          [here, there].map(line => Flow { lane: line.pack.lane, garments: line.pack.garments() })
        if left.ledger.added_excess(flows) > 0 { continue }
        var fuller = copy left
        fuller.restore(forecasts, [here])
        fuller.restore(forecasts, [there])
        if fuller.is_sound() and fuller.disturbance < (best?.disturbance else left.disturbance) {
          best = fuller
        }
      }
    }
  }

  best
}

// A later cut can make an earlier one needless, so this puts back whatever breaks no rule.
pub fn restore_needless(forecasts: [Forecast], edit left: Remainder) {
  loop {
    before = left.disturbance
    for store in 0..left.ledger.limits.size {
      while with_more(forecasts, left, store) is some(fuller) { left = fuller }
      while with_swap(forecasts, left, store) is some(fuller) { left = fuller }
    }

    if left.disturbance == before { return }
  }
}
