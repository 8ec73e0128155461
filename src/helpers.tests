import ./chain { Chain }
import ./demand { Season }
import ./input

pub const month = Season { sales_weeks: 4, weeks_left: 4, broken_pace: 50 }

// Puts a header above each file's rows.
pub fn files(styles: Str, stock: Str, sales: Str, costs: Str) -> input.Files {
  input.Files {
    styles: "style,price,clearance_price,sizes,core_sizes\n{styles}",
    stock: "store,style,size,on_hand,reserved\n{stock}",
    sales: "store,style,size,sold\n{sales}",
    costs: "from,to,per_parcel,per_garment\n{costs}",
  }
}

// Builds a chain from a line for each store and style, such as "Leeds Tee 3,0,0 1,2,0", which gives
// its stock and then its sales in S, M and L. Every size is a core size, and the markdown is 20.
pub fn chain_of(lines: [Str], costs: Str = "*,*,5,0") -> Chain {
  var styles = Set<Text>(), stock = "", sales = ""
  for line in lines {
    [store, style, on_hand, sold] = line.words().list() else panic("a line has four words")
    styles.add("{style},30,10,S|M|L,S|M|L")
    for at, size in ["S", "M", "L"] {
      stock.add("{store},{style},{size},{on_hand.split(',').list()[at]},0\n")
      sales.add("{store},{style},{size},{sold.split(',').list()[at]}\n")
    }
  }

  input.parse(files(styles.keys().join("\n"), stock, sales, costs)) catch e { panic("{e.message}") }
}
