const styles_header = "style,price,clearance_price,sizes,core_sizes\n"
const stock_header = "store,style,size,on_hand,reserved\n"

fn files(
  styles: Str = "Tee,30,10,S|M|L,S|M",
  stock: Str = "Leeds,Tee,S,3,1\nYork,Tee,M,2,0",
) -> Files {
  Files { styles: "{styles_header}{styles}", stock: "{stock_header}{stock}" }
}

fn refusal(given: Files) -> Text {
  _ = parse(given) catch e { return "{e.file}: {e.message}" }
  "accepted"
}

test "reads styles and stock" {
  chain = parse(files())
  expect chain.stores == ["Leeds", "York"]
  expect chain.styles[0].markdown == 20
  expect chain.styles[0].items.map(item => item.is_core) == [true, true, false]
  expect chain.styles[0].free_at(0) == [2, 0, 0]
  expect chain.styles[0].free_at(1) == [0, 2, 0]
}

test "a reserved garment doesn't complete a range" {
  expect parse(files(stock: "Leeds,Tee,S,1,0\nLeeds,Tee,M,1,0")).broken_runs() == 0
  expect parse(files(stock: "Leeds,Tee,S,1,0\nLeeds,Tee,M,1,1")).broken_runs() == 1
}

test "reads a spreadsheet's export" {
  stock = "\u{feff}Size, Store ,Note,Style,Reserved,On_Hand\r\nS , Leeds,new,Tee,1,3\r\n,,,,,\r\n"
  expect parse(Files { ..files(), stock }) == parse(files(stock: "Leeds,Tee,S,3,1"))
}

test "refuses a bad style" {
  expect refusal(files(styles: "Tee,30,31,S,S"))
    == "styles.csv: the clearance price is above the price, on line 2"
  expect refusal(files(styles: "Tee,30,10,S|M,L"))
    == `styles.csv: core size "L" isn't one of the style's sizes, on line 2`
  expect refusal(files(styles: "Tee,30,10,S|S,S"))
    == `styles.csv: "S|S" has size "S" twice, on line 2`
  expect refusal(files(styles: "Tee,30,10,S|,S")) == `styles.csv: "S|" has a blank size, on line 2`
  expect refusal(files(styles: "Tee,30,10,S,S\nTee,30,10,S,S"))
    == `styles.csv: style "Tee" is listed twice, on line 3`
  expect refusal(files(styles: "Tee,30.001,10,S,S"))
    == "styles.csv: price: must be a number with at most 2 decimal places, on line 2"
}

test "refuses bad stock" {
  expect refusal(files(stock: "Leeds,Tee,S,1,2"))
    == "stock.csv: more is reserved than is on hand, on line 2"
  expect refusal(files(stock: "Leeds,Hat,S,1,0"))
    == `stock.csv: style "Hat" isn't in styles.csv, on line 2`
  expect refusal(files(stock: "Leeds,Tee,s,1,0"))
    == `stock.csv: style "Tee" has no size "s" in styles.csv, on line 2`
  expect refusal(files(stock: "Leeds,Tee,S,1,0\nLeeds,Tee,S,1,0"))
    == "stock.csv: this store, style and size are listed twice, on line 3"
  expect refusal(Files { ..files(), stock: "store,style,size,on_hand\n" })
    == `stock.csv: there's no column "reserved", on line 1`
  expect refusal(files(stock: "Leeds,Tee,S,-1,0"))
    == "stock.csv: on_hand: must be 0 to 100000, on line 2"
  expect refusal(files(stock: "Leeds,Tee,S,1"))
    == "stock.csv: a row has a different number of cells than the header, on line 2"
  expect refusal(files(stock: ",Tee,S,1,0")) == "stock.csv: store: can't be blank, on line 2"
  expect refusal(files(stock: "Leeds,Tee,S,1,"))
    == "stock.csv: reserved: is empty, but must be a whole number, on line 2"
}

test "refuses more garments than the totals can hold" {
  rows = List.filled_by(1001, store => "store {store},Tee,S,100000,0")
  expect refusal(files(stock: rows[..1000].join("\n"))) == "accepted"
  expect refusal(files(stock: rows.join("\n")))
    == "stock.csv: the chain has more than 100,000,000 garments, on line 1002"
}
