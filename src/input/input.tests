import ../chain { Lane }
import ../helpers
import ./arguments { Amount }

fn files(
  styles: Str = "Tee,30,10,S|M|L,S|M",
  stock: Str = "Leeds,Tee,S,3,1\nYork,Tee,M,2,0",
  sales: Str = "",
  costs: Str = "",
) -> Files {
  helpers.files(styles, stock, sales, costs)
}

fn refusal(given: Files) -> Text {
  _ = parse(given) catch e { return "{e.file}: {e.message}" }
  "accepted"
}

test "reads styles and stock" {
  chain = parse(files())
  expect chain.stores == ["Leeds", "York"]
  expect chain.styles[0].markdown == 20
  expect chain.styles[0].items.map(item => item.is_core) == [true, true, false]
  expect chain.styles[0].free_at(0) == [2, 0, 0]
  expect chain.styles[0].free_at(1) == [0, 2, 0]
}

test "a reserved garment doesn't complete a range" {
  expect parse(files(stock: "Leeds,Tee,S,1,0\nLeeds,Tee,M,1,0")).broken_runs() == 0
  expect parse(files(stock: "Leeds,Tee,S,1,0\nLeeds,Tee,M,1,1")).broken_runs() == 1
}

test "reads a spreadsheet's export" {
  stock = "\u{feff}Size, Store ,Note,Style,Reserved,On_Hand\r\nS , Leeds,new,Tee,1,3\r\n,,,,,\r\n"
  expect parse(Files { ..files(), stock }) == parse(files(stock: "Leeds,Tee,S,3,1"))
}

test "refuses a bad style" {
  expect refusal(files(styles: "Tee,30,31,S,S"))
    == "styles.csv: the clearance price is above the price, on line 2"
  expect refusal(files(styles: "Tee,30,10,S|M,L"))
    == `styles.csv: core size "L" isn't one of the style's sizes, on line 2`
  expect refusal(files(styles: "Tee,30,10,S|S,S"))
    == `styles.csv: "S|S" has size "S" twice, on line 2`
  expect refusal(files(styles: "Tee,30,10,S|,S")) == `styles.csv: "S|" has a blank size, on line 2`
  expect refusal(files(styles: "Tee,30,10,S,S\nTee,30,10,S,S"))
    == `styles.csv: style "Tee" is listed twice, on line 3`
  expect refusal(files(styles: "Tee,30.001,10,S,S"))
    == "styles.csv: price: must be a number with at most 2 decimal places, on line 2"
}

test "refuses bad stock" {
  expect refusal(files(stock: "Leeds,Tee,S,1,2"))
    == "stock.csv: more is reserved than is on hand, on line 2"
  expect refusal(files(stock: "Leeds,Hat,S,1,0"))
    == `stock.csv: style "Hat" isn't in styles.csv, on line 2`
  expect refusal(files(stock: "Leeds,Tee,s,1,0"))
    == `stock.csv: style "Tee" has no size "s" in styles.csv, on line 2`
  expect refusal(files(stock: "Leeds,Tee,S,1,0\nLeeds,Tee,S,1,0"))
    == "stock.csv: this store, style and size are listed twice, on line 3"
  expect refusal(Files { ..files(), stock: "store,style,size,on_hand\n" })
    == `stock.csv: there's no column "reserved", on line 1`
  expect refusal(files(stock: "Leeds,Tee,S,-1,0"))
    == "stock.csv: on_hand: must be 0 to 100000, on line 2"
  expect refusal(files(stock: "Leeds,Tee,S,1"))
    == "stock.csv: a row has a different number of cells than the header, on line 2"
  expect refusal(files(stock: ",Tee,S,1,0")) == "stock.csv: store: can't be blank, on line 2"
  expect refusal(files(stock: "Leeds,Tee,S,1,"))
    == "stock.csv: reserved: is empty, but must be a whole number, on line 2"
}

test "refuses a store that is written in two ways" {
  york = each("york", "York\u{a0}")
  expect refusal(files(stock: "York,Tee,S,3,0\n{york},Tee,M,2,0"))
    == "stock.csv: store \"{york}\" looks like \"York\", but isn't typed the same, on line 3"
}

// Those with the same number are ways to type one name.
const spellings: List<(Int, Text)> = [
  (1, "Málaga"),
  (1, "MÁLAGA"),
  (1, "Ma\u{301}laga"),
  (1, "Málaga\u{a0}"),
  (1, "\u{3000}málaga"),
  (2, "Malaga"),
  (3, "Málaga 2"),
]

test "two stores, styles or sizes are accepted just if they aren't one name typed in two ways" {
  ((first_group, a), (second_group, b)) = (each(spellings), each(spellings))
  if a == b { return }
  given = each(
    files(stock: "{a},Tee,S,1,0\n{b},Tee,M,1,0"),
    files(styles: "{a},30,10,S,S\n{b},30,10,S,S", stock: ""),
    files(styles: "Tee,30,10,{a}|{b},{a}", stock: ""),
  )
  expect (refusal(given) == "accepted") == (first_group != second_group)
}

test "refuses more garments than the totals can hold" {
  rows = List.filled_by(1001, store => "store {store},Tee,S,100000,0")
  expect refusal(files(stock: rows[..1000].join("\n"))) == "accepted"
  expect refusal(files(stock: rows.join("\n")))
    == "stock.csv: the chain has more than 100,000,000 garments, on line 1002"
}

test "adds up sales and returns" {
  chain = parse(files(sales: "Leeds,Tee,S,-1\nLeeds,Tee,S,4\nYork,Tee,S,-2\nYork,Tee,L,1"))
  expect chain.styles[0].items.map(item => item.sold) == [[3, 0], [0, 0], [0, 1]]
}

test "refuses bad sales" {
  expect refusal(files(sales: "Leds,Tee,S,1"))
    == `sales.csv: store "Leds" isn't in stock.csv, on line 2`
  expect refusal(files(sales: "Leeds,Tee,S,100000\nLeeds,Tee,S,1"))
    == "sales.csv: this store's sales or returns of this size pass 100,000, on line 3"
}

fn leeds_to_york(costs: Str) -> Rate? {
  parse(files(costs: costs)).rates.get(Lane { from: 0, to: 1 })
}

test "the most exact cost applies" {
  expect leeds_to_york("*,*,5,1") == Rate { per_parcel: 5, per_garment: 1 }
  expect leeds_to_york("*,York,4,0\n*,*,5,1") == Rate { per_parcel: 4, per_garment: 0 }
  expect leeds_to_york("Leeds,*,3,0\n*,*,5,1") == Rate { per_parcel: 3, per_garment: 0 }
  expect leeds_to_york("Leeds,York,2,0\n*,York,,") == Rate { per_parcel: 2, per_garment: 0 }
}

test "the dearer applies when both stores have a row of their own" {
  expect leeds_to_york("Leeds,*,3,2\n*,York,4,0") == Rate { per_parcel: 4, per_garment: 2 }
  expect leeds_to_york("Leeds,*,3,2\n*,York,,") is none
}

test "a lane with no cost can't be used" {
  expect leeds_to_york("York,Leeds,5,0") is none
  expect leeds_to_york("*,*,5,0\nLeeds,York,,") is none
}

test "refuses bad costs" {
  expect refusal(files(costs: "*,Yrok,5,0"))
    == `costs.csv: store "Yrok" isn't in stock.csv, on line 2`
  expect refusal(files(costs: "*,*,5,0\n*,*,6,0"))
    == "costs.csv: this pair of stores is listed twice, on line 3"
  expect refusal(files(costs: "*,*,5,"))
    == "costs.csv: give both costs, or neither to forbid these parcels, on line 2"
  expect refusal(files(stock: "*,Tee,S,1,0")) == "stock.csv: a store can't be named *, on line 2"
}

type NumberPart = Int where 0 <= it < 12

test "an option's amount is read just as a cost is" (parts: List<NumberPart>) {
  pieces: List<Str> = ["0", "5", "25", "100000000", ".", ".", "+", "-", "e", "E", ",", " "]
  text = parts.first_items(4).map(part => pieces[part]).join("")
  cost: Price? = (leeds_to_york("*,*,\"{text}\",0")?.per_parcel) catch _ { none }
  expect Amount.read(text)?.price == cost
}

const limits_heading = "store,max_parcels,max_garments,room\n"

// Returns the limits of Leeds and York.
fn limits_of(rows: Str) -> List<Limits> {
  parse_limits(parse(files()), "caps.csv", "{limits_heading}{rows}")
}

test "a store's own limits replace those for every store, blanks included" {
  usual = Limits { max_parcels: 1, max_garments: 100_000_000, room: 0 }
  expect limits_of("*,1,100000000,0") == [usual, usual]
  expect limits_of("*,1,100000000,0\nYork,,7,") == [usual, Limits { max_garments: 7 }]
  expect limits_of("Leeds,,,\n*,1,100000000,0") == [Limits {}, usual]
}

test "a store with no row has no limits" {
  expect limits_of("") == [Limits {}, Limits {}]
  expect limits_of("York,0,,") == [Limits {}, Limits { max_parcels: 0 }]
}

test "reads limits from a spreadsheet's export" {
  text = "\u{feff}Room, Store ,Note,Max_Garments,Max_Parcels\r\n 3 , York,new, ,1\r\n,,,,\r\n"
  expect parse_limits(parse(files()), "caps.csv", text) == limits_of("York,1,,3")
}

test "refuses bad limits" {
  (rows, message) = each([
    ("Yrok,,,10", `store "Yrok" isn't in stock.csv, on line 2`),
    ("York,1,,\nYork,1,,", `store "York" is listed twice, on line 3`),
    ("*,1,,\n*,,,", `store "*" is listed twice, on line 3`),
    (",1,,", "store: can't be blank, on line 2"),
    ("York,-1,,", "max_parcels: must be 0 to 100000000, on line 2"),
    ("York,,100000001,", "max_garments: must be 0 to 100000000, on line 2"),
    ("York,,,1.5", "room: must be a whole number, on line 2"),
  ])
  expect limits_of(rows) fails Invalid { file: "caps.csv", message }
}

test "refuses limits that lack a column, though its cells could all be blank" {
  expect parse_limits(
    parse(files()),
    "caps.csv",
    "store,max_parcels,max_garments\n",
  ) fails Invalid { file: "caps.csv", message: `there's no column "room", on line 1` }
}
