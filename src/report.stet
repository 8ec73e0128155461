// The summary of a plan that is shown in the terminal.
import unicode
import ./chain { Chain, Money }
import ./parcels { Parcel }
import ./plan { Plan }

fn broken_runs_after(chain: Chain, plan: Plan) -> Int {
  plan.allocations.sum(allocation => {
    List
      .filled_by(chain.stores.size, store => allocation.free_at(store))
      .count(counts => allocation.style.is_broken(counts))
  })
}

// Returns a parcel's row, for the summary and for parcels.csv.
pub fn parcel_cells(chain: Chain, number: Int, parcel: Parcel) -> List<Text> {
  [
    "{number}",
    chain.stores[parcel.lane.from],
    chain.stores[parcel.lane.to],
    "{parcel.lines.size}",
    "{parcel.garments()}",
    "{parcel.gain()}",
    "{parcel.cost()}",
    "{parcel.profit()}",
  ]
}

fn parcel_table(chain: Chain, plan: Plan) -> Text {
  var rows: List<List<Text>> = [
    ["Parcel", "From", "To", "Styles", "Garments", "Gain", "Cost", "Profit"],
  ]
  for parcel in plan.parcels {
    rows.push(parcel_cells(chain, plan.number_of(parcel), parcel))
  }

  rows.push([
    "Total",
    "",
    "",
    "",
    "{plan.parcels.sum(parcel => parcel.garments())}",
    "{plan.parcels.sum(parcel => parcel.gain())}",
    "{plan.parcels.sum(parcel => parcel.cost())}",
    "{plan.parcels.sum(parcel => parcel.profit())}",
  ])

  unicode.format_table(rows, [:right, :left, :left, :right, :right, :right, :right, :right])
}

fn whole_plan_line(plan: Plan) -> Text {
  "Whole plan: gain {plan.gain}, cost {plan.cost()}, profit {plan.whole_profit()}"
}

fn comparison_line(label: Str, profit: Money?) -> Text {
  if profit is some(amount) { "{label}: profit {amount}\n" } else { "" }
}

// Returns what the command prints. There's a `profit_before_striking` if it was given parcels to
// strike, and a `profit_without_limits` if it was given limits.
pub fn summary(
  chain: Chain,
  plan: Plan,
  profit_before_striking: Money?,
  profit_without_limits: Money?,
) -> Text {
  proved require identical(plan.chain, chain)

  before = chain.broken_runs()
  comparison = comparison_line("Before striking", profit_before_striking)
    + comparison_line("Without limits", profit_without_limits)

  if plan.parcels.is_empty() {
    if profit_before_striking is not none {
      return "No parcel is left.\n{comparison}Broken runs: {before}\n"
    }

    scope = if profit_without_limits is none { "" } else { " within the limits" }
    aim = if plan.min_profit > 0 {
      "make a profit of {plan.min_profit} or more"
    } else {
      "pay for itself"
    }

    return "Found no parcel that would {aim}{scope}.\n{comparison}Broken runs: {before}\n"
  }

  """
    {parcel_table(chain, plan)}
    {whole_plan_line(plan)}
    {comparison}Broken runs: {before} before, {broken_runs_after(chain, plan)} after

    """
}
