// Writes a plan out for the people and the systems that will act on it. Parcels are numbered from
// 1, in the plan's order.
import unicode
import ./chain { Chain }
import ./plan { Plan }

fn broken_runs_after(chain: Chain, plan: Plan) -> Int {
  plan.allocations.sum(allocation => {
    List
      .filled_by(chain.stores.size, store => allocation.free_at(store))
      .count(counts => allocation.style.is_broken(counts))
  })
}

fn parcel_table(chain: Chain, plan: Plan) -> Text {
  var rows: List<List<Text>> = [
    ["Parcel", "From", "To", "Styles", "Garments", "Gain", "Cost", "Profit"],
  ]
  for at, parcel in plan.parcels {
    rows.push([
      "{at + 1}",
      chain.stores[parcel.lane.from],
      chain.stores[parcel.lane.to],
      "{parcel.lines.size}",
      "{parcel.garments()}",
      "{parcel.gain()}",
      "{parcel.cost()}",
      "{parcel.profit()}",
    ])
  }

  rows.push([
    "Total",
    "",
    "",
    "",
    "{plan.parcels.sum(parcel => parcel.garments())}",
    "{plan.parcels.sum(parcel => parcel.gain())}",
    "{plan.parcels.sum(parcel => parcel.cost())}",
    "{plan.parcels.sum(parcel => parcel.profit())}",
  ])

  unicode.format_table(rows, [:right, :left, :left, :right, :right, :right, :right, :right])
}

// Returns what the command prints.
pub fn summary(chain: Chain, plan: Plan) -> Text {
  before = chain.broken_runs()
  if plan.parcels.is_empty() {
    return "Found no parcel that would pay for itself.\nBroken runs: {before}\n"
  }

  "{parcel_table(chain, plan)}\nBroken runs: {before} before, {broken_runs_after(chain, plan)} after\n"
}
