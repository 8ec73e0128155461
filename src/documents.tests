import ./helpers { month, random_chain }
import ./input/input
import ./search/proposal { propose }

fn styles_file(chain: Chain) -> Text {
  var text = "style,price,clearance_price,sizes,core_sizes\n"
  for style in chain.styles {
    sizes = style.items.map(item => item.size).join("|")
    core_sizes = style.items.filter(item => item.is_core).map(item => item.size).join("|")
    text.add("{style.name},{style.markdown},0,{sizes},{core_sizes}\n")
  }

  text
}

test "stock-after.csv reads back as the same chain, with the parcels delivered" (seed: Int) {
  chain = random_chain(seed, max_styles: each(1, 4))
  plan = propose(chain, month)
  next = input.parse(input.Files {
    ..helpers.files("", "", "", ""),
    styles: styles_file(chain),
    stock: closing_stock_table(chain, plan),
  })

  expect next.stores == chain.stores
  for at, allocation in plan.allocations {
    for size, item in next.styles[at].items {
      expect item.stock.map(stock => Int(stock.on_hand)) == allocation.closing[size]
      expect item.stock.map(stock => stock.reserved)
        == chain.styles[at].items[size].stock.map(stock => stock.reserved)
    }
  }
}
