// Runs the command on each kind of input that changes a small plan.
import server/scenarios { CommandResult }
import ../main { files_of, run_on, with_tool }
import ../input/input

// Leeds has the smalls that York lacks.
fn coats(costs: Str = "*,*,9.50,0.40") -> input.Files {
  files_of(
    "Coat,120,60,S|M|L,S|M|L",
    "Leeds,Coat,S,2,0 York,Coat,M,4,0 York,Coat,L,4,0",
    "Leeds,Coat,S,1 York,Coat,M,3 York,Coat,L,2",
    costs,
  )
}

test "a repair's gain depends on how fast a broken run sells" with scenarios {
  with_tool(() => {
    files = coats()
    expected = """
      Parcel  From   To    Styles  Garments   Gain   Cost  Profit
           1  Leeds  York       1         2  81.39  10.30   71.09
       Total                              2  81.39  10.30   71.09

      Whole plan: gain 81.39, cost 10.30, profit 71.09
      Broken runs: 2 before, 0 after

      """
    expect run_on(files, "--broken-pace 25") == CommandResult { stdout: expected }
  })
}

test "a spreadsheet's daily sales and returns are added up" with scenarios {
  with_tool(() => {
    sales = "\u{feff}Day,Sold,Size, Store ,Style\r\nMon,4,M,York,Coat\r\nTue,-1,M, York ,Coat\r\n"
      + "Tue,2,L,York,Coat\r\nWed,1,S,Leeds,Coat\r\nThu,-2,S,Leeds,Coat\r\n,,,,\r\n"
    files = input.Files { ..coats(), sales }
    expected = """
      Parcel  From   To    Styles  Garments    Gain   Cost  Profit
           1  Leeds  York       1         2  118.92  10.30  108.62
       Total                              2  118.92  10.30  108.62

      Whole plan: gain 118.92, cost 10.30, profit 108.62
      Broken runs: 2 before, 0 after

      """
    expect run_on(files, "") == CommandResult { stdout: expected }
  })
}

test "where both stores have a row of costs, the higher of each is charged" with scenarios {
  with_tool(() => {
    files = coats("*,*,1,0 Leeds,*,12,0.10 *,York,5,0.75 York,Leeds,,")
    expected = """
      Parcel  From   To    Styles  Garments   Gain   Cost  Profit
           1  Leeds  York       1         2  78.32  13.50   64.82
       Total                              2  78.32  13.50   64.82

      Whole plan: gain 78.32, cost 13.50, profit 64.82
      Broken runs: 2 before, 0 after

      """
    expect run_on(files, "") == CommandResult { stdout: expected }
  })
}

test "a ban in either store's row sends the style the other way" with scenarios {
  with_tool(() => {
    files = coats("*,*,1,0 Leeds,*,12,0.10 *,York,,")
    expected = """
      Parcel  From  To     Styles  Garments   Gain  Cost  Profit
           1  York  Leeds       1         8  61.91  1.00   60.91
       Total                              8  61.91  1.00   60.91

      Whole plan: gain 61.91, cost 1.00, profit 60.91
      Broken runs: 2 before, 0 after

      """
    expect run_on(files, "") == CommandResult { stdout: expected }
  })
}

test "a store sends all that isn't reserved, in core sizes and others" with scenarios {
  with_tool(() => {
    files = files_of(
      "Coat,120,60,S|M|L|XL,S|M|L",
      "Leeds,Coat,S,3,1 York,Coat,M,4,0 York,Coat,L,4,0 York,Coat,S,1,1 Leeds,Coat,XL,1,0",
      "Leeds,Coat,S,1 York,Coat,M,3 York,Coat,L,2",
      "Leeds,York,9.50,0.40",
    )
    expected = """
      Parcel  From   To    Styles  Garments    Gain   Cost  Profit
           1  Leeds  York       1         3  120.26  10.70  109.56
       Total                              3  120.26  10.70  109.56

      Whole plan: gain 120.26, cost 10.70, profit 109.56
      Broken runs: 2 before, 0 after

      """
    expect run_on(files, "") == CommandResult { stdout: expected }
  })
}

test "a store that's typed in two ways is refused" with scenarios {
  with_tool(() => {
    files = input.Files { ..coats(), stock: "{coats().stock}YORK,Coat,S,1,0\n" }
    expect run_on(files, "") == CommandResult {
      exit_code: 1,
      stderr: "size-packs: stock.csv: store \"YORK\" looks like \"York\", "
        + "but isn't typed the same, on line 5\n",
    }
  })
}
