import ./input

// Puts a header above each file's rows.
pub fn files(styles: Str, stock: Str, sales: Str, costs: Str) -> input.Files {
  input.Files {
    styles: "style,price,clearance_price,sizes,core_sizes\n{styles}",
    stock: "store,style,size,on_hand,reserved\n{stock}",
    sales: "store,style,size,sold\n{sales}",
    costs: "from,to,per_parcel,per_garment\n{costs}",
  }
}
