// The files of a plan's folder.
import csv
import printf
import unicode
import ./chain { Chain, Style }
import ./limits { Limit, Limits, workload_of }
import ./parcels { Parcel }
import ./plan { Plan }
import ./report

pub data Document { name: Text, text: Text }

pub const pick_list_folder = "pick-lists"

// Without this mark, Excel shows accented letters wrongly.
const byte_order_mark = "\u{feff}"

fn parcel_sheet(chain: Chain, plan: Plan) -> Text {
  var sheet = csv.Writer.for_people(',', [:general, :words, :words])
  sheet.write_row(["parcel", "from", "to", "styles", "garments", "expected_gain", "cost", "profit"])
  for parcel in plan.parcels {
    sheet.write_row(report.parcel_cells(chain, plan.number_of(parcel), parcel))
  }

  "{byte_order_mark}{sheet.take_text()}"
}

// The writer would quote every cell of a row that has a negative change, so it's given only names.
fn name_cell(name: Str) -> Text {
  var sheet = csv.Writer.for_people(',', [:words])
  sheet.write_row([name])
  sheet.take_text().trim_suffix("\r\n")
}

fn limit_cell(limit: Limit?) -> Text {
  if limit is some(number) { "{number}" } else { "" }
}

fn workload_sheet(chain: Chain, plan: Plan, limits: [Limits]) -> Text {
  var sheet = "store,parcels_out,garments_out,parcels_in,garments_in,change,"
    + "max_parcels,max_garments,room\r\n"
  for store, name in chain.stores {
    work = workload_of(plan.parcels, store)
    Limits { max_parcels, max_garments, room } = limits[store]
    sheet.add("{name_cell(name)},{work.parcels_out},{work.garments_out},")
    sheet.add("{work.parcels_in},{work.garments_in},{work.change()},")
    sheet.add("{limit_cell(max_parcels)},{limit_cell(max_garments)},{limit_cell(room)}\r\n")
  }

  "{byte_order_mark}{sheet}"
}

// Returns a run such as "size S: 2, L: 1". Without the word, a spreadsheet may take it for a time.
fn describe_run(style: Style, counts: [Int]) -> Text {
  var held = List<Text>()
  for size, count in counts {
    if count > 0 { held.push("{style.items[size].size}: {count}") }
  }

  if held.is_empty() { "" } else { "size {held.join(", ")}" }
}

fn decision_sheet(chain: Chain, plan: Plan) -> Text {
  var sheet = csv.Writer.for_people(',', List.filled(5, csv.ColumnFormat.words))
  sheet.write_row(["style", "store", "decision", "before", "after"])
  for allocation in plan.allocations {
    style = allocation.style
    for store, name in chain.stores {
      before = style.free_at(store)
      decision = if allocation.packs.any(pack => pack.lane.from == store) {
        "give up"
      } else if style.is_presentable(allocation.free_at(store)) {
        "keep"
      } else if style.is_broken(before) {
        "stays broken"
      } else {
        continue
      }

      after = allocation.free_at(store)
      sheet.write_row([
        style.name,
        name,
        decision,
        describe_run(style, before),
        describe_run(style, after),
      ])
    }
  }

  "{byte_order_mark}{sheet.take_text()}"
}

// One line of a pick list. `reserved` is how many the sender has to leave behind.
data Pick { style: Text, size: Text, quantity: Int, reserved: Int }

fn picks_for(chain: Chain, parcel: Parcel) -> List<Pick> {
  var picks = List<Pick>()
  for line in parcel.lines {
    style = chain.styles[line.style]
    for size, item in style.items {
      quantity = line.pack.counts[size]
      reserved = item.stock[parcel.lane.from].reserved
      if quantity > 0 {
        picks.push(Pick { style: style.name, size: item.size, quantity, reserved })
      }
    }
  }

  picks
}

fn pick_table(chain: Chain, plan: Plan) -> Text {
  var sheet = csv.Writer.for_programs(',', line_ending: :lf)
  sheet.write_row(["parcel", "from", "to", "style", "size", "quantity"])
  for parcel in plan.parcels {
    number = plan.number_of(parcel)
    (from, to) = (chain.stores[parcel.lane.from], chain.stores[parcel.lane.to])
    for pick in picks_for(chain, parcel) {
      sheet.write_row(["{number}", from, to, pick.style, pick.size, "{pick.quantity}"])
    }
  }

  sheet.take_text()
}

// Returns what stock.csv should say once every parcel has arrived.
fn closing_stock_table(chain: Chain, plan: Plan) -> Text {
  var sheet = csv.Writer.for_programs(',', line_ending: :lf)
  sheet.write_row(["store", "style", "size", "on_hand", "reserved"])
  for store, name in chain.stores {
    var has_row = false
    for allocation in plan.allocations {
      for size, item in allocation.style.items {
        on_hand = allocation.closing[size][store]
        stock = item.stock[store]
        if on_hand == 0 and stock.on_hand == 0 { continue }
        sheet.write_row([name, allocation.style.name, item.size, "{on_hand}", "{stock.reserved}"])
        has_row = true
      }
    }

    // A store is known only by its rows in stock.csv.
    if not has_row {
      sheet.write_row([name, chain.styles[0].name, chain.styles[0].items[0].size, "0", "0"])
    }
  }

  sheet.take_text()
}

// Returns a store's name in a form that is short, and safe in a file's name on any system.
fn slug(name: Str) -> Text {
  var safe = ""
  for letter in name.first_bytes(40).chars {
    safe.push_char(if unicode.is_letter(letter) or letter.is_digit() { letter } else { '-' })
  }

  safe
}

fn pick_list(chain: Chain, number: Int, parcel: Parcel) -> Document {
  (from, to) = (chain.stores[parcel.lane.from], chain.stores[parcel.lane.to])
  var rows: List<List<Text>> = [["", "Style", "Size", "Pick"]]
  for pick in picks_for(chain, parcel) {
    note = if pick.reserved > 0 { "leave the {pick.reserved} reserved" } else { "" }
    rows.push(["[ ]", pick.style, pick.size, "{pick.quantity}", note])
  }

  text = """
    Parcel {number}
    From: {printf.replace_control_chars(from)}
    To:   {printf.replace_control_chars(to)}

    {unicode.format_table(rows, [:left, :left, :left, :right])}
    {parcel.garments().with_noun("garment", "garments")}. Never send one that a customer has reserved.
    Expected gain {parcel.gain()}, cost {parcel.cost()}

    """
  Document { name: "{pick_list_folder}/{slug(from)}_to_{slug(to)}_{number}.txt", text }
}

// `limits` is by store.
pub fn for_plan(chain: Chain, plan: Plan, limits: [Limits]) -> List<Document> {
  proved require identical(plan.chain, chain)

  var documents: List<Document> = [
    Document { name: "parcels.csv", text: parcel_sheet(chain, plan) },
    Document { name: "decisions.csv", text: decision_sheet(chain, plan) },
    Document { name: "workload.csv", text: workload_sheet(chain, plan, limits) },
    Document { name: "picks.csv", text: pick_table(chain, plan) },
    Document { name: "stock-after.csv", text: closing_stock_table(chain, plan) },
  ]

  for parcel in plan.parcels {
    documents.push(pick_list(chain, plan.number_of(parcel), parcel))
  }

  documents
}
