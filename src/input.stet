// Turns the merchandisers' CSV files into a Chain and its limits. A row that can't be trusted is
// refused, since a plan that's built on a typo would send real garments to the wrong place.
import csv
import unicode
import ./chain { Chain, Count, Item, Lane, Price, Rate, Stock, Style, max_garments }
import ./limits { Limit, Limits }

// The text of each input file.
pub data Files { styles: Text, stock: Text, sales: Text, costs: Text }

pub data Invalid { file: Text, message: Text }

type Name = Text where not it.is_blank(), "can't be blank"

data StyleRow { style: Name, price: Price, clearance_price: Price, sizes: Name, core_sizes: Name }
data StockRow { store: Name, style: Name, size: Name, on_hand: Count, reserved: Count }
data SaleRow { store: Name, style: Name, size: Name, sold: NetSales }
data CostRow { from: Name, to: Name, per_parcel: Price?, per_garment: Price? }
data LimitRow { store: Name, max_parcels: Limit?, max_garments: Limit?, room: Limit? }

// Returns are negative.
type NetSales = Int where -100_000 <= it <= 100_000

// In costs.csv and the limits, this stands for every store.
const any_store = "*"

StyleRow is csv.Csv
StockRow is csv.Csv
SaleRow is csv.Csv
CostRow is csv.Csv
LimitRow is csv.Csv

const cell_options = csv.RecordOptions { trim_cells: true }

// An option's amount, which has the form and limits of a cost in costs.csv. It's read as a cell,
// since the command line would take forms that a cell doesn't, such as 1e2.
pub data Amount { price: Price }
data AmountRow { price: Price }

AmountRow is csv.Csv

pub Amount is Shown {
  fn text(self) -> Text { @price.text() }
}

pub Amount is FromText {
  misfit = "must be a number from 0 to 100,000,000, with at most 2 decimal places"

  fn read(text: Str) -> Amount? {
    var sheet = csv.Writer.for_programs(',')
    sheet.write_row(["price"])
    sheet.write_row([text])
    rows = csv.decode<AmountRow>(sheet.take_text(), ',', cell_options) catch _ { return none }
    rows.first().map(row => Amount { price: row.price })
  }
}

// An option's parcel numbers, without leading zeros. They stay as text because one that's too large
// for an Int is still just a parcel that the plan doesn't have.
pub data ParcelNumbers { numerals: List<Text> }

pub ParcelNumbers is Shown {
  fn text(self) -> Text { @numerals.join(",") }
}

pub ParcelNumbers is FromText {
  misfit = "must be whole numbers from 1, separated by commas"

  fn read(text: Str) -> ParcelNumbers? {
    var numerals = List<Text>()
    for part in text.split(',') {
      numeral = part[part.bytes.skip(0, "0")..]
      if numeral.is_empty() or not numeral.bytes.all(byte => byte.is_digit()) { return none }
      numerals.push(numeral)
    }

    ParcelNumbers { numerals }
  }
}

pub data NoSuchParcel { numeral: Text }

// Returns all of the numbers that were given, or fails with the lowest that's above `parcel_count`.
pub fn parcel_numbers(given: [ParcelNumbers], parcel_count: Int) -> Set<Int> {
  var numbers = Set<Int>()
  for numeral in given.flat_map(each => each.numerals).sorted_by(each => (each.size, each[..])) {
    number = numeral.to_int() else fail NoSuchParcel { numeral }
    if number > parcel_count { fail NoSuchParcel { numeral } }
    _ = numbers.add(number)
  }

  numbers
}

// What's wrong with the row that is being read.
type BadRow { message: Text }

fn each_row<Row: csv.Csv + Owned>(file: Str, text: Str, handle: fn(Row) fails BadRow) {
  var line = 1
  {
    var reader = csv.named_reader(text, ',')
    reader.rename_columns(name => name.trim().lower_ascii())
    for column in csv.column_names<Row>() {
      if not reader.names.has(column) { fail BadRow { message: "there's no column \"{column}\"" } }
    }

    while reader.next() {
      line = reader.line

      // Spreadsheets often export rows of empty cells below the data.
      if reader.row.all(cell => cell.is_blank()) { continue }
      handle(reader.decode<Row>(cell_options))
    }
  } catch e {
    message = match e {
      BadRow(problem) => "{problem.message}, on line {line}"
      csv.ParseError(problem) => "{problem}"
      csv.RecordError(problem) => "{problem}"
    }

    fail Invalid { file, message }
  }
}

// How each name of one kind was first typed. Another way to type it mustn't count as a new name.
type Spellings { kind: Text, by_key: Map<Text, Text> = Map() }

fn Spellings.add(edit self, name: Str) {
  first = @by_key.get_or_insert(unicode.name_key(name), name)
  if first != name {
    fail BadRow { message: "{@kind} \"{name}\" looks like \"{first}\", but isn't typed the same" }
  }
}

// Reads a list such as "S|M|L".
fn parse_sizes(cell: Str) -> List<Text> {
  var sizes = List<Text>(), spellings = Spellings { kind: "size" }
  for written in cell.split('|') {
    size = written.trim()
    if size.is_empty() { fail BadRow { message: "\"{cell}\" has a blank size" } }
    if sizes.has(size) {
      fail BadRow { message: "\"{cell}\" has size \"{size}\" twice" }
    }

    spellings.add(size)
    sizes.push(size)
  }

  sizes
}

fn parse_style(row: StyleRow) -> Style {
  markdown = Price.of(row.price - row.clearance_price)
    else fail BadRow { message: "the clearance price is above the price" }
  sizes = parse_sizes(row.sizes)
  core_sizes = parse_sizes(row.core_sizes)
  if core_sizes.first_where(size => not sizes.has(size)) is some(stray) {
    fail BadRow { message: "core size \"{stray}\" isn't one of the style's sizes" }
  }

  items = sizes.map(size => Item { size, is_core: core_sizes.has(size), stock: [], sold: [] })
  Style { name: row.style, markdown, items }
}

// A chain that is being read, with the position of each name in it.
type Builder {
  chain: Chain = Chain { stores: [], styles: [], rates: Map() },
  store_positions: Map<Text, Int> = Map(),
  store_spellings: Spellings = Spellings { kind: "store" },
  style_positions: Map<Text, Int> = Map(),
}

fn Builder.find_item(self, style_name: Str, size_name: Str) -> (Int, Int) {
  style = @style_positions.get(style_name)
    else fail BadRow { message: "style \"{style_name}\" isn't in styles.csv" }
  size = @chain.styles[style].items.find_where(item => item.size == size_name)
    else fail BadRow { message: "style \"{style_name}\" has no size \"{size_name}\" in styles.csv" }
  (style, size)
}

fn unknown_store(name: Str) -> BadRow { BadRow { message: "store \"{name}\" isn't in stock.csv" } }

fn Builder.find_store(self, name: Str) -> Int {
  @store_positions.get(name) else fail unknown_store(name)
}

fn Builder.find_or_add_store(edit self, name: Str) -> Int {
  if @store_positions.get(name) is some(known) { return known }
  if name == any_store {
    fail BadRow { message: "a store can't be named {any_store}" }
  }

  @store_spellings.add(name)
  store = @chain.stores.size
  @store_positions[name] = store
  @chain.stores.push(name)
  for edit style in @chain.styles {
    for edit item in style.items {
      item.stock.push(Stock {})
      item.sold.push(0)
    }
  }

  store
}

fn Builder.read_styles(edit self, text: Str) {
  var spellings = Spellings { kind: "style" }
  each_row<StyleRow>("styles.csv", text, row => {
    spellings.add(row.style)
    if @style_positions.has(row.style) {
      fail BadRow { message: "style \"{row.style}\" is listed twice" }
    }

    @style_positions[row.style] = @chain.styles.size
    @chain.styles.push(parse_style(row))
  })
}

fn Builder.read_stock(edit self, text: Str) {
  var seen = Set<(Int, Int, Int)>(), garments = 0
  each_row<StockRow>("stock.csv", text, row => {
    (style, size) = @find_item(row.style, row.size)
    store = @find_or_add_store(row.store)
    if seen.has((store, style, size)) {
      fail BadRow { message: "this store, style and size are listed twice" }
    }

    if row.reserved > row.on_hand { fail BadRow { message: "more is reserved than is on hand" } }
    garments += row.on_hand
    if garments > max_garments {
      fail BadRow { message: "the chain has more than {max_garments.with_commas()} garments" }
    }

    seen.add((store, style, size))
    @chain.styles[style].items[size].stock[store] = Stock {
      on_hand: row.on_hand,
      reserved: row.reserved,
    }
  })
}

// Rows for the same store, style and size are added up, so the file may have one for each day.
fn Builder.read_sales(edit self, text: Str) {
  var totals = Map<(Int, Int, Int), NetSales>()
  each_row<SaleRow>("sales.csv", text, row => {
    (style, size) = @find_item(row.style, row.size)
    edit total = totals.get_or_insert((@find_store(row.store), style, size), 0)
    total = NetSales.of(total + row.sold)
      else fail BadRow { message: "this store's sales or returns of this size pass 100,000" }
  })

  for (store, style, size), total in totals {
    // More returns than sales show no demand, rather than a negative one.
    @chain.styles[style].items[size].sold[store] = max(total, 0)
  }
}

// A row of costs.csv either gives a rate or says that no parcel may go that way.
type Tariff = open(Rate) | closed

fn parse_tariff(row: CostRow) -> Tariff {
  match (row.per_parcel, row.per_garment) {
    (some(per_parcel), some(per_garment)) => :open(Rate { per_parcel, per_garment })
    (none, none) => :closed
    else => fail BadRow { message: "give both costs, or neither to forbid these parcels" }
  }
}

fn dearer(a: Tariff, b: Tariff) -> Tariff {
  (:open(first), :open(second)) = (a, b) else return :closed
  :open(Rate {
    per_parcel: max(first.per_parcel, second.per_parcel),
    per_garment: max(first.per_garment, second.per_garment),
  })
}

// The most exact row applies. A key of none stands for every store.
fn tariff_for(tariffs: Map<(Int?, Int?), Tariff>, lane: Lane) -> Tariff {
  claim follows(if result is :open(rate) { rate } else { none }, rows_for(tariffs, lane))

  if tariffs.get((lane.from, lane.to)) is some(exact) { return exact }
  match (tariffs.get((lane.from, none)), tariffs.get((none, lane.to))) {
    (some(outward), some(inward)) => dearer(outward, inward)
    (some(only), none) | (none, some(only)) => only
    (none, none) => tariffs.get((none, none)) else :closed
  }
}

// The rows that apply to a lane: its own, or else those for either of its stores, or else `*,*`.
spec fn rows_for(tariffs: Map<(Int?, Int?), Tariff>, lane: Lane) -> [Tariff] {
  if tariffs.get((lane.from, lane.to)) is some(exact) { return [exact] }
  match (tariffs.get((lane.from, none)), tariffs.get((none, lane.to)), tariffs.get((none, none))) {
    (some(outward), some(inward), _) => [outward, inward]
    (some(only), none, _) | (none, some(only), _) | (none, none, some(only)) => [only]
    (none, none, none) => []
  }
}

// There's a rate just if some row applies and none forbids it. Each cost is the rows' highest.
spec fn follows(rate: Rate?, rows: [Tariff]) -> Bool {
  charged = rate else return rows.is_empty() or rows.has(:closed)
  rows.all(
    row => row is :open(given)
      and given.per_parcel <= charged.per_parcel
      and given.per_garment <= charged.per_garment
  )
    and rows.any(row => row is :open(given) and given.per_parcel == charged.per_parcel)
    and rows.any(row => row is :open(given) and given.per_garment == charged.per_garment)
}

fn rates_for(tariffs: Map<(Int?, Int?), Tariff>, store_count: Size) -> Map<Lane, Rate> {
  claim every lane: Lane {
    if 0 <= lane.from < store_count and 0 <= lane.to < store_count and lane.from != lane.to {
      follows(result.get(lane), rows_for(tariffs, lane))
    } else {
      not result.has(lane)
    }
  }

  var rates = Map<Lane, Rate>()
  for from in 0..store_count {
    for to in 0..store_count {
      invariant has_rates_before(rates, tariffs, store_count, from, to)

      lane = Lane { from, to }
      if from != to and tariff_for(tariffs, lane) is :open(rate) { rates[lane] = rate }
    }
  }

  rates
}

// Says that the lanes before this one are done, and that no other has a rate.
spec fn has_rates_before(
  rates: Map<Lane, Rate>,
  tariffs: Map<(Int?, Int?), Tariff>,
  store_count: Int,
  from: Int,
  to: Int,
) -> Bool {
  every lane: Lane {
    is_done = 0 <= lane.from
      and 0 <= lane.to < store_count
      and (lane.from < from or (lane.from == from and lane.to < to))
    if is_done and lane.from != lane.to {
      follows(rates.get(lane), rows_for(tariffs, lane))
    } else {
      not rates.has(lane)
    }
  }
}

fn Builder.find_lane_end(self, name: Str) -> Int? {
  if name == any_store { none } else { @find_store(name) }
}

fn Builder.read_costs(edit self, text: Str) {
  var tariffs = Map<(Int?, Int?), Tariff>()
  each_row<CostRow>("costs.csv", text, row => {
    ends = (@find_lane_end(row.from), @find_lane_end(row.to))
    if tariffs.has(ends) {
      fail BadRow { message: "this pair of stores is listed twice" }
    }

    tariffs[ends] = parse_tariff(row)
  })

  @chain.rates = rates_for(tariffs, @chain.stores.size)
}

pub fn parse(files: Files) -> Chain {
  var builder = Builder {}
  builder.read_styles(files.styles)
  builder.read_stock(files.stock)
  builder.read_sales(files.sales)
  builder.read_costs(files.costs)
  builder.chain
}

// Returns each store's limits. `file` is the name to report a mistake under.
pub fn parse_limits(chain: Chain, file: Str, text: Str) -> List<Limits> {
  claim if succeeds { result.size == chain.stores.size }

  var rows = Map<Text, Limits>()
  each_row<LimitRow>(file, text, row => {
    if row.store != any_store and not chain.stores.has(row.store) { fail unknown_store(row.store) }
    if rows.has(row.store) {
      fail BadRow { message: "store \"{row.store}\" is listed twice" }
    }

    rows[row.store] = Limits {
      max_parcels: row.max_parcels,
      max_garments: row.max_garments,
      room: row.room,
    }
  })

  chain.stores.map(store => rows.get(store) else rows.get(any_store) else Limits {})
}
