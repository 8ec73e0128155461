// Sizes up a chain and its limits, from the plan without them. That decides which strategies are
// tried, and how much time each gets.
import ../chain { Chain, Money }
import ../ledger
import ../limits
import ../plan { Plan }
import ../search/brief { Brief }

pub data Survey {
  garments: Int,         // how many the plan without limits sends
  pack_size: Int,        // the mean number in one of its packs
  likely_profit: Money,  // what it might earn, if it were cut down evenly to the limits
  effort: Int,           // about how many steps one search takes
  price_turns: Int,      // how many turns the prices get to settle
  is_lumpy: Bool,        // a few large packs are much of the plan
  is_cramped: Bool,      // some store has little room for packs of that size
}

// Packs with fewer garments than this can be fitted closely by trimming alone.
const large_pack = 8

// Trimming passes garments on one at a time, so with larger packs than this it can take minutes.
const huge_pack = 5000

// Where a few large packs are much of the plan, prices say little about what's possible. But such a
// chain can afford to be searched much harder, if its stores times its styles and the effort of one
// search are within these.
const max_lumpy_runs = 120
const max_lumpy_effort = 1_000_000

// Where there's no room for a pack, each that's trimmed puts another store over, and much of a plan
// may be lost that way. With few packs to choose from, it takes room for this many to be safe.
const ample_lumpy_packs = 3

// `unlimited` passes some limit, so it has a parcel.
pub fn Survey.new(brief: Brief, unlimited: Plan) -> Survey {
  chain = brief.chain
  garments = unlimited.parcels.sum(parcel => parcel.garments())
  pack_size = garments / unlimited.parcels.sum(parcel => parcel.lines.size)
  effort = effort_to_search(chain)
  is_lumpy = pack_size >= large_pack
    and chain.stores.size * chain.styles.size <= max_lumpy_runs
    and effort <= max_lumpy_effort
  ample_room = pack_size * (if is_lumpy { ample_lumpy_packs } else { 1 })
  Survey {
    garments,
    pack_size,
    likely_profit: likely_profit(brief, unlimited),
    effort,
    price_turns: affordable_turns(chain.stores.size, unlimited.parcels.size),
    is_lumpy,
    is_cramped: brief.limits.any(each => each.room is some(room) and room < ample_room),
  }
}

pub fn Survey.has_large_packs(self) -> Bool { @pack_size >= large_pack }

pub fn Survey.is_too_slow_to_repeat(self) -> Bool { @pack_size > huge_pack and @is_cramped }

fn likely_profit(brief: Brief, unlimited: Plan) -> Money {
  var parcels = 0, garments = 0, excess = 0
  for store, limit in brief.limits {
    work = limits.workload_of(unlimited.parcels, store)
    parcels += min(work.parcels_out, limit.max_parcels else work.parcels_out)
    garments += work.garments_out
    excess += ledger.over(limit, work)
  }

  unlimited.whole_profit()
      .mul_div(parcels * (garments - excess), unlimited.parcels.size * garments, :down)
    else panic("a share of a profit is no larger than it")
}

// Each store weighs each other's sizes, and valuing a size takes a step for each garment.
fn effort_to_search(chain: Chain) -> Int {
  chain.stores.size * chain.styles.sum(
    style => style.items.sum(item => item.stock.sum(stock => 1 + Int(stock.free())))
  )
}

// A run with limits may take three times as long as one without. That one is quick where there are
// few stores or each has few parcels, so each extra turn for the prices takes more of both.
const min_turns = 2
const max_extra_turns = 4
const stores_per_extra_turn = 5
const parcels_each_per_extra_turn = 2

fn affordable_turns(store_count: Int, parcel_count: Int) -> Int {
  by_stores = store_count / stores_per_extra_turn
  by_parcels = parcel_count / store_count / parcels_each_per_extra_turn
  min_turns + min(min(by_stores, by_parcels), max_extra_turns)
}
