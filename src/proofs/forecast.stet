part of forecast

proof fn later_earns_no_more(shoppers: F64, markdown: Price, earlier: Int, later: Int) {
  require 0 <= earlier <= later
  claim nth_garment(shoppers, markdown, later).cents
    <= nth_garment(shoppers, markdown, earlier).cents

  if later > earlier { later_earns_no_more(shoppers, markdown, earlier, later - 1) }
}

proof fn nothing_more_is_earned(shoppers: F64, markdown: Price, count: Int, more: Int) {
  require 0 <= count <= more, nth_garment(shoppers, markdown, count + 1).cents == 0
  claim earned(shoppers, markdown, more) == earned(shoppers, markdown, count)

  if more > count {
    later_earns_no_more(shoppers, markdown, count + 1, more)
    nothing_more_is_earned(shoppers, markdown, count, more - 1)
  }
}

proof fn parts_earn_the_whole(shoppers: F64, markdown: Price, a: Int, b: Int) {
  require a >= 0, b >= 0
  claim earned(shoppers, markdown, a + b)
    <= earned(shoppers, markdown, a) + earned(shoppers, markdown, b)

  if b > 0 {
    later_earns_no_more(shoppers, markdown, b, a + b)
    parts_earn_the_whole(shoppers, markdown, a, b - 1)
  }
}
