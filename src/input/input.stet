// Turns the merchandisers' CSV files into a Chain and its limits. A row that can't be trusted is
// refused, since a plan that's built on a typo would send real garments to the wrong place.
import csv
import unicode
import ../chain { Chain, Count, Item, Price, Rate, Stock, Style, max_garments }
import ../limits { Limit, Limits }
import ./tariffs { Tariff, rates_for }

// The text of each input file.
pub data Files { styles: Text, stock: Text, sales: Text, costs: Text }

pub data Invalid { file: Text, message: Text }

type Name = Text where not it.is_blank(), "can't be blank"

data StyleRow { style: Name, price: Price, clearance_price: Price, sizes: Name, core_sizes: Name }
data StockRow { store: Name, style: Name, size: Name, on_hand: Count, reserved: Count }
data SaleRow { store: Name, style: Name, size: Name, sold: NetSales }
data CostRow { from: Name, to: Name, per_parcel: Price?, per_garment: Price? }
data LimitRow { store: Name, max_parcels: Limit?, max_garments: Limit?, room: Limit? }

// Returns are negative.
type NetSales = Int where -100_000 <= it <= 100_000

// In costs.csv and the limits, this stands for every store.
const any_store = "*"

StyleRow is csv.Csv
StockRow is csv.Csv
SaleRow is csv.Csv
CostRow is csv.Csv
LimitRow is csv.Csv

pub const cell_options = csv.RecordOptions { trim_cells: true }

// What's wrong with the row that is being read.
type BadRow { message: Text }

fn each_row<Row: csv.Csv + Owned>(file: Str, text: Str, handle: fn(Row) fails BadRow) {
  var line = 1
  {
    var reader = csv.named_reader(text, ',')
    reader.rename_columns(name => name.trim().lower_ascii())
    for column in csv.column_names<Row>() {
      if not reader.names.has(column) { fail BadRow { message: "there's no column \"{column}\"" } }
    }

    while reader.next() {
      line = reader.line

      // Spreadsheets often export rows of empty cells below the data.
      if reader.row.all(cell => cell.is_blank()) { continue }
      handle(reader.decode<Row>(cell_options))
    }
  } catch e {
    message = match e {
      BadRow(problem) => "{problem.message}, on line {line}"
      csv.ParseError(problem) => "{problem}"
      csv.RecordError(problem) => "{problem}"
    }

    fail Invalid { file, message }
  }
}

// How each name of one kind was first typed. Another way to type it mustn't count as a new name.
type Spellings { kind: Text, by_key: Map<Text, Text> = Map() }

fn Spellings.add(edit self, name: Str) {
  first = @by_key.get_or_insert(unicode.name_key(name), name)
  if first != name {
    fail BadRow { message: "{@kind} \"{name}\" looks like \"{first}\", but isn't typed the same" }
  }
}

// Reads a list such as "S|M|L".
fn parse_sizes(cell: Str) -> List<Text> {
  var sizes = List<Text>(), spellings = Spellings { kind: "size" }
  for written in cell.split('|') {
    size = written.trim()
    if size.is_empty() { fail BadRow { message: "\"{cell}\" has a blank size" } }
    if sizes.has(size) {
      fail BadRow { message: "\"{cell}\" has size \"{size}\" twice" }
    }

    spellings.add(size)
    sizes.push(size)
  }

  sizes
}

fn parse_style(row: StyleRow) -> Style {
  markdown = Price.of(row.price - row.clearance_price)
    else fail BadRow { message: "the clearance price is above the price" }
  sizes = parse_sizes(row.sizes)
  core_sizes = parse_sizes(row.core_sizes)
  if core_sizes.first_where(size => not sizes.has(size)) is some(stray) {
    fail BadRow { message: "core size \"{stray}\" isn't one of the style's sizes" }
  }

  items = sizes.map(size => Item { size, is_core: core_sizes.has(size), stock: [], sold: [] })
  Style { name: row.style, markdown, items }
}

// A chain that is being read, with the position of each name in it.
type Builder {
  chain: Chain = Chain { stores: [], styles: [], rates: Map() },
  store_positions: Map<Text, Int> = Map(),
  store_spellings: Spellings = Spellings { kind: "store" },
  style_positions: Map<Text, Int> = Map(),
}

fn Builder.find_item(self, style_name: Str, size_name: Str) -> (Int, Int) {
  style = @style_positions.get(style_name)
    else fail BadRow { message: "style \"{style_name}\" isn't in styles.csv" }
  size = @chain.styles[style].items.find_where(item => item.size == size_name)
    else fail BadRow { message: "style \"{style_name}\" has no size \"{size_name}\" in styles.csv" }
  (style, size)
}

fn unknown_store(name: Str) -> BadRow { BadRow { message: "store \"{name}\" isn't in stock.csv" } }

fn Builder.find_store(self, name: Str) -> Int {
  @store_positions.get(name) else fail unknown_store(name)
}

fn Builder.find_or_add_store(edit self, name: Str) -> Int {
  if @store_positions.get(name) is some(known) { return known }
  if name == any_store {
    fail BadRow { message: "a store can't be named {any_store}" }
  }

  @store_spellings.add(name)
  store = @chain.stores.size
  @store_positions[name] = store
  @chain.stores.push(name)
  for edit style in @chain.styles {
    for edit item in style.items {
      item.stock.push(Stock {})
      item.sold.push(0)
    }
  }

  store
}

fn Builder.read_styles(edit self, text: Str) {
  var spellings = Spellings { kind: "style" }
  each_row<StyleRow>("styles.csv", text, row => {
    spellings.add(row.style)
    if @style_positions.has(row.style) {
      fail BadRow { message: "style \"{row.style}\" is listed twice" }
    }

    @style_positions[row.style] = @chain.styles.size
    @chain.styles.push(parse_style(row))
  })
}

fn Builder.read_stock(edit self, text: Str) {
  var seen = Set<(Int, Int, Int)>(), garments = 0
  each_row<StockRow>("stock.csv", text, row => {
    (style, size) = @find_item(row.style, row.size)
    store = @find_or_add_store(row.store)
    if seen.has((store, style, size)) {
      fail BadRow { message: "this store, style and size are listed twice" }
    }

    if row.reserved > row.on_hand { fail BadRow { message: "more is reserved than is on hand" } }
    garments += row.on_hand
    if garments > max_garments {
      fail BadRow { message: "the chain has more than {max_garments.with_commas()} garments" }
    }

    seen.add((store, style, size))
    @chain.styles[style].items[size].stock[store] = Stock {
      on_hand: row.on_hand,
      reserved: row.reserved,
    }
  })
}

// Rows for the same store, style and size are added up, so the file may have one for each day.
fn Builder.read_sales(edit self, text: Str) {
  var totals = Map<(Int, Int, Int), NetSales>()
  each_row<SaleRow>("sales.csv", text, row => {
    (style, size) = @find_item(row.style, row.size)
    edit total = totals.get_or_insert((@find_store(row.store), style, size), 0)
    total = NetSales.of(total + row.sold)
      else fail BadRow { message: "this store's sales or returns of this size pass 100,000" }
  })

  for (store, style, size), total in totals {
    // More returns than sales show no demand, rather than a negative one.
    @chain.styles[style].items[size].sold[store] = max(total, 0)
  }
}

fn parse_tariff(row: CostRow) -> Tariff {
  match (row.per_parcel, row.per_garment) {
    (some(per_parcel), some(per_garment)) => :open(Rate { per_parcel, per_garment })
    (none, none) => :closed
    else => fail BadRow { message: "give both costs, or neither to forbid these parcels" }
  }
}

fn Builder.find_lane_end(self, name: Str) -> Int? {
  if name == any_store { none } else { @find_store(name) }
}

fn Builder.read_costs(edit self, text: Str) {
  var tariffs = Map<(Int?, Int?), Tariff>()
  each_row<CostRow>("costs.csv", text, row => {
    ends = (@find_lane_end(row.from), @find_lane_end(row.to))
    if tariffs.has(ends) {
      fail BadRow { message: "this pair of stores is listed twice" }
    }

    tariffs[ends] = parse_tariff(row)
  })

  @chain.rates = rates_for(tariffs, @chain.stores.size)
}

pub fn parse(files: Files) -> Chain {
  var builder = Builder {}
  builder.read_styles(files.styles)
  builder.read_stock(files.stock)
  builder.read_sales(files.sales)
  builder.read_costs(files.costs)
  builder.chain
}

// Returns each store's limits. `file` is the name to report a mistake under.
pub fn parse_limits(chain: Chain, file: Str, text: Str) -> List<Limits> {
  claim if succeeds { result.size == chain.stores.size }

  var rows = Map<Text, Limits>()
  each_row<LimitRow>(file, text, row => {
    if row.store != any_store and not chain.stores.has(row.store) { fail unknown_store(row.store) }
    if rows.has(row.store) {
      fail BadRow { message: "store \"{row.store}\" is listed twice" }
    }

    rows[row.store] = Limits {
      max_parcels: row.max_parcels,
      max_garments: row.max_garments,
      room: row.room,
    }
  })

  chain.stores.map(store => rows.get(store) else rows.get(any_store) else Limits {})
}
