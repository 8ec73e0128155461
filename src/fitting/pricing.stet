// Puts a price on each store's scarce space, so that the search spends it where it earns most. A
// store may be over its limits meanwhile, which lets it find parcels that make room for each other.
import parallel
import ../chain { Chain, Lane, Money, Price, max_garments }
import ../ledger { Ledger }
import ../limits { Limit }
import ../search/greedy
import ../search/sketch { Sketch }
import ./trimming

// A price for each garment, in cents. `base` follows the strain slowly, and the price runs ahead of
// it while there is some, which keeps it from swinging.
data Charge { base: F64 = 0.0, price: Price = 0 }

// How much of a strain is added to the base, and how much the price runs ahead by.
const base_pace = 0.15
const price_lead = 0.3

// A price is a guide for the search, and is held to the range of a real cost so that its sums fit.
const max_price_cents = 10_000_000_000

fn Charge.adjust(edit self, strain: F64) {
  @base = max(@base + base_pace * strain, 0.0)
  @price = Money.units((@base + price_lead * strain).to_int_clamped(0, max_price_cents))
}

// What it costs each store to send a garment, and to hold one more. `scale` is what a garment
// earns.
type Charges { sending: List<Charge>, holding: List<Charge>, scale: F64 }

// This keeps a garment or two from swinging a quiet store's price.
const damping_garments = 4

// Returns how far `used` is over or under a limit, from -1 to 1. `volume` is all that counts toward
// it.
fn strain(used: Int, limit: Limit, volume: Int) -> F64 {
  F64(used - limit) / F64(volume + limit + damping_garments)
}

fn Charges.adjust(edit self, ledger: Ledger) {
  for store, limits in ledger.limits {
    work = ledger.workloads[store]
    if limits.max_garments is some(limit) {
      @sending[store].adjust(@scale * strain(work.garments_out, limit, work.garments_out))
    }

    if limits.room is some(room) {
      @holding[store].adjust(
        @scale * strain(work.change(), room, work.garments_out + work.garments_in)
      )
    }
  }
}

// This is negative where the sender needs the room more than the receiver does.
fn Charges.surcharge(self, lane: Lane) -> Money {
  @sending[lane.from].price + @holding[lane.to].price - @holding[lane.from].price
}

fn reprice(chain: Chain, edit sketch: Sketch, styles: [Int], surcharge: fn(Lane) -> Money) {
  sketch.set_handling(styles, lane => chain.rates[lane].per_garment + surcharge(lane))
}

// If every style answered the same prices, they'd all crowd into the same stores.
const batches = 4

// Plans each style again with the parcels that are going, and adjusts the charges as it goes.
fn redraft_all(chain: Chain, edit sketch: Sketch, edit charges: Charges) {
  var open = sketch.network.open_part()
  all = sketch.styles()
  for batch in 0..batches {
    styles = all[batch * all.size / batches..(batch + 1) * all.size / batches]
    charges.adjust(sketch.network.ledger)
    open.set_surcharges(lane => charges.surcharge(lane))
    reprice(chain, edit sketch, styles, lane => charges.surcharge(lane))
    greedy.reconsider(edit sketch, styles, open)
  }
}

// Returns what the lane's parcel adds at today's prices, beyond its fixed cost.
fn worth_of(sketch: Sketch, lane: Lane) -> Money {
  var worth = -sketch.network.route(lane).fixed_cost()
  for style, draft in sketch.drafts {
    if draft.removal(sketch.forecasts[style], lane) is some(effect) { worth -= effect.profit }
  }

  worth
}

// A chain that has no parcel to spare replaces one in this many at each turn.
const lanes_per_replacement = 4

// Closes the lanes that aren't worth their space. If a store or the chain has no parcel to spare,
// it closes its worst too. The search may then find better ones.
fn close_weak_lanes(edit sketch: Sketch) {
  ranked = parallel.map(sketch.network.open_lanes(), lane => (worth_of(sketch, lane), lane))
  to_replace = if sketch.network.is_full() {
    ranked.size.ceil_div(lanes_per_replacement)
  } else {
    0
  }

  for rank, (worth, lane) in ranked.sorted_by(((worth, _)) => worth) {
    // A lane that was weak may have taken over from one that has just closed.
    is_weak = worth <= 0 and worth_of(sketch, lane) <= 0
    if is_weak or rank < to_replace or not sketch.network.ledger.can_send_another(lane.from) {
      sketch.empty(lane)
      sketch.network.close(lane)
    }
  }
}

// Runs a round of the search in which each store may pass its garments and its room by `slack`.
fn overshoot(edit sketch: Sketch, slack: Int) -> Money {
  limits = copy sketch.network.ledger.limits
  sketch.network.ledger.set_limits(limits.map(each => each.loosened(slack)))
  added = greedy.run_round(edit sketch)
  sketch.network.ledger.set_limits(limits)
  added
}

const redrafts_per_turn = 2

// A store may overshoot by a few garments, and by one more for each eight that a typical store
// sends. That leaves space for a new parcel, but not for every sender to choose the same store.
const least_slack = 3
const garments_per_slack = 8

// Fills a blank sketch so that it comes close to the limits, though some stores will still be over.
pub fn negotiate(chain: Chain, edit sketch: Sketch, turns: Int) {
  earned = overshoot(edit sketch, max_garments + 1)
  if earned == 0 { return }
  free = chain.stores.map(_ => Charge {})
  scale = F64(earned.units) / F64(sketch.network.ledger.garments())
  var charges = Charges { sending: free, holding: free, scale }
  for turn in 0..turns {
    for _ in 0..redrafts_per_turn { redraft_all(chain, edit sketch, edit charges) }
    sketch.network.set_surcharges(lane => charges.surcharge(lane))
    reprice(chain, edit sketch, sketch.styles(), lane => charges.surcharge(lane))
    _ = trimming.drop_losers(edit sketch)
    if turn < turns - 1 { close_weak_lanes(edit sketch) }
    typical = sketch.network.ledger.garments() / chain.stores.size
    _ = overshoot(edit sketch, least_slack + typical / garments_per_slack)
  }

  sketch.network.set_surcharges(_ => 0)
  reprice(chain, edit sketch, sketch.styles(), _ => 0)
}
