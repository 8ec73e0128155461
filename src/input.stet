// Turns the merchandisers' CSV files into a Chain. A row that can't be trusted is refused, since a
// plan that's built on a typo would send real garments to the wrong place.
import csv
import ./chain { Chain, Count, Item, Price, Stock, Style, max_garments }

// The text of each input file.
pub data Files { styles: Text, stock: Text }

pub data Invalid { file: Text, message: Text }

type Name = Text where not it.is_blank(), "can't be blank"

data StyleRow { style: Name, price: Price, clearance_price: Price, sizes: Name, core_sizes: Name }
data StockRow { store: Name, style: Name, size: Name, on_hand: Count, reserved: Count }

StyleRow is csv.Csv
StockRow is csv.Csv

// What's wrong with the row that is being read.
type BadRow { message: Text }

fn each_row<Row: csv.Csv + Owned>(file: Str, text: Str, handle: fn(Row) fails BadRow) {
  var line = 1
  {
    var reader = csv.named_reader(text, ',')
    reader.rename_columns(name => name.trim().lower_ascii())
    for column in csv.column_names<Row>() {
      if not reader.names.has(column) { fail BadRow { message: "there's no column \"{column}\"" } }
    }

    while reader.next() {
      line = reader.line

      // Spreadsheets often export rows of empty cells below the data.
      if reader.row.all(cell => cell.is_blank()) { continue }
      handle(reader.decode<Row>(csv.RecordOptions { trim_cells: true }))
    }
  } catch e {
    message = match e {
      BadRow(problem) => "{problem.message}, on line {line}"
      csv.ParseError(problem) => "{problem}"
      csv.RecordError(problem) => "{problem}"
    }

    fail Invalid { file, message }
  }
}

// Reads a list such as "S|M|L".
fn parse_sizes(cell: Str) -> List<Text> {
  var sizes = List<Text>()
  for written in cell.split('|') {
    size = written.trim()
    if size.is_empty() { fail BadRow { message: "\"{cell}\" has a blank size" } }
    if sizes.has(size) {
      fail BadRow { message: "\"{cell}\" has size \"{size}\" twice" }
    }

    sizes.push(size)
  }

  sizes
}

fn parse_style(row: StyleRow) -> Style {
  markdown = Price.of(row.price - row.clearance_price)
    else fail BadRow { message: "the clearance price is above the price" }
  sizes = parse_sizes(row.sizes)
  core_sizes = parse_sizes(row.core_sizes)
  if core_sizes.first_where(size => not sizes.has(size)) is some(stray) {
    fail BadRow { message: "core size \"{stray}\" isn't one of the style's sizes" }
  }

  items = sizes.map(size => Item { size, is_core: core_sizes.has(size), stock: [] })
  Style { name: row.style, markdown, items }
}

// A chain that is being read, with the position of each name in it.
type Builder {
  chain: Chain = Chain { stores: [], styles: [] },
  store_positions: Map<Text, Int> = Map(),
  style_positions: Map<Text, Int> = Map(),
}

fn Builder.find_item(self, style_name: Str, size_name: Str) -> (Int, Int) {
  style = @style_positions.get(style_name)
    else fail BadRow { message: "style \"{style_name}\" isn't in styles.csv" }
  size = @chain.styles[style].items.find_where(item => item.size == size_name)
    else fail BadRow { message: "style \"{style_name}\" has no size \"{size_name}\" in styles.csv" }
  (style, size)
}

fn Builder.find_or_add_store(edit self, name: Str) -> Int {
  if @store_positions.get(name) is some(known) { return known }
  store = @chain.stores.size
  @store_positions[name] = store
  @chain.stores.push(name)
  for edit style in @chain.styles {
    for edit item in style.items { item.stock.push(Stock {}) }
  }

  store
}

fn Builder.read_styles(edit self, text: Str) {
  each_row<StyleRow>("styles.csv", text, row => {
    if @style_positions.has(row.style) {
      fail BadRow { message: "style \"{row.style}\" is listed twice" }
    }

    @style_positions[row.style] = @chain.styles.size
    @chain.styles.push(parse_style(row))
  })
}

fn Builder.read_stock(edit self, text: Str) {
  var seen = Set<(Int, Int, Int)>(), garments = 0
  each_row<StockRow>("stock.csv", text, row => {
    (style, size) = @find_item(row.style, row.size)
    store = @find_or_add_store(row.store)
    if seen.has((store, style, size)) {
      fail BadRow { message: "this store, style and size are listed twice" }
    }

    if row.reserved > row.on_hand { fail BadRow { message: "more is reserved than is on hand" } }
    garments += row.on_hand
    if garments > max_garments {
      fail BadRow { message: "the chain has more than {max_garments.with_commas()} garments" }
    }

    seen.add((store, style, size))
    @chain.styles[style].items[size].stock[store] = Stock {
      on_hand: row.on_hand,
      reserved: row.reserved,
    }
  })
}

pub fn parse(files: Files) -> Chain {
  var builder = Builder {}
  builder.read_styles(files.styles)
  builder.read_stock(files.stock)
  builder.chain
}
