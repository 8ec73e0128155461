// What a search has been asked for, and the way from there to a sketch and on to a plan.
import parallel
import ../chain { Chain, Money, Price }
import ../forecast { Forecast, is_for }
import ../limits { Limits }
import ../plan { Booking, Plan }
import ./draft { Draft }
import ./network { Network }
import ./sketch { Sketch }

// `forecasts` is by style, and `limits` by store.
pub type Brief {
  pub readonly chain: read Chain,
  pub readonly forecasts: [Forecast],
  pub readonly limits: List<Limits>,
  pub readonly max_parcels: Int?,
  pub readonly min_profit: Price,
}
  claim is_for(@forecasts, @chain)

// Returns a brief with no limits on the stores.
pub fn Brief.new(
  chain: Chain,
  forecasts: [Forecast],
  max_parcels: Int?,
  min_profit: Price,
) -> Brief {
  proved require is_for(forecasts, chain)
  claim identical(result.chain, chain) and identical(result.forecasts, forecasts)
  claim result.min_profit == min_profit

  Brief { chain, forecasts, limits: chain.stores.map(_ => Limits {}), max_parcels, min_profit }
}

pub fn Brief.with_limits(self, limits: [Limits]) -> Brief {
  from self
  claim identical(result.chain, @chain) and identical(result.forecasts, @forecasts)
  claim result.min_profit == @min_profit

  Brief { ..self, limits }
}

pub spec fn Brief.is_met_by(self, made: Plan) -> Bool {
  identical(made.chain, @chain)
    and identical(made.forecasts, @forecasts)
    and made.min_profit == @min_profit
}

// Returns what a new parcel has to make more than. Exactly the least profit is enough.
pub fn Brief.margin(self) -> Money { max(@min_profit - Money(0.01), 0) }

// Returns every lane that has a rate, with none open.
pub fn Brief.network(self) -> Network {
  var network = Network(@chain, @max_parcels, @margin())
  network.ledger.set_limits(@limits)
  network
}

pub fn Brief.blank_sketch(self) -> Sketch { Sketch.blank(@forecasts, @network()) }

pub fn Brief.sketch_of(self, take drafts: List<Draft>) -> Sketch {
  var sketch = Sketch(@forecasts, drafts, @network())
  sketch.open_lanes_in_use()
  sketch
}

// Returns a draft for each style of the plan, from which a search can go on.
pub fn Brief.drafts_of(self, made: Plan) -> List<Draft> {
  parallel.filled_by(
    @forecasts.size,
    style => Draft.with_packs(@forecasts[style], @chain, made.allocations[style].packs),
  )
}

// A lane that was banned may pay with other contents, so this allows them all again.
pub fn Brief.lift_bans(self, edit sketch: Sketch) { sketch.network.lift_bans(@chain, @margin()) }

pub fn Brief.book(self, drafts: [Draft]) -> Booking {
  claim if result is :paying(booked) { @is_met_by(booked) }

  plan.book(@chain, @forecasts, @min_profit, parallel.map(drafts, draft => draft.packs()))
}
