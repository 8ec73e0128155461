// These tests run the real main on a simulated machine.
import server/scenarios {
  CommandResult, check_all_or_nothing, check_concurrent, read_file, run_command, write_file,
}
import sim
import ./helpers

fn rows_in(text: Str) -> Text { text.words().map(row => "{row}\n").join("") }

// Returns a chain's files, given their rows with a space or a line break between each two.
fn files_of(styles: Str, stock: Str, sales: Str, costs: Str) -> input.Files {
  helpers.files(rows_in(styles), rows_in(stock), rows_in(sales), rows_in(costs))
}

// The chain that's in the folder "in" when a test begins.
const tees = files_of(
  "Tee,30,10,S|L,S|L",
  "Leeds,Tee,S,5,1 York,Tee,L,4,0",
  "Leeds,Tee,S,1 York,Tee,L,3",
  "*,*,6.50,0.25",
)

fn with_tool(scene: fn()) {
  files: List<(Str, [u8])> = [
    ("in/styles.csv", tees.styles),
    ("in/stock.csv", tees.stock),
    ("in/sales.csv", tees.sales),
    ("in/costs.csv", tees.costs),
  ]
  scenarios.run(main, autostart: false, files: files, scene)
}

const weeks = "--sales-weeks 4 --weeks-left 4"

const summary = """
  Parcel  From   To    Styles  Garments   Gain  Cost  Profit
       1  Leeds  York       1         4  58.45  7.50   50.95
   Total                              4  58.45  7.50   50.95

  Whole plan: gain 58.45, cost 7.50, profit 50.95
  Broken runs: 2 before, 0 after

  """

test "prints the parcels" with scenarios {
  with_tool(() => {
    expect run_command("in {weeks}") == CommandResult { stdout: summary }
  })
}

// Runs the command on another chain.
fn run_on(files: input.Files, options: Str) -> CommandResult {
  write_file("in/styles.csv", files.styles)
  write_file("in/stock.csv", files.stock)
  write_file("in/sales.csv", files.sales)
  write_file("in/costs.csv", files.costs)
  run_command("in --sales-weeks 4 --weeks-left 8 {options}".trim())
}

// Either Leeds or Hull could complete York's run.
fn rivals() -> input.Files {
  files_of(
    "Coat,120,60,S|M|L,S|M|L",
    "York,Coat,M,6,0 York,Coat,L,6,0 Leeds,Coat,S,2,0 Hull,Coat,S,1,0",
    "York,Coat,S,3 York,Coat,M,3 York,Coat,L,3",
    "*,York,9.50,0.40",
  )
}

const from_leeds_alone = """
  Parcel  From   To    Styles  Garments    Gain   Cost  Profit
       1  Leeds  York       1         2  310.16  10.30  299.86
   Total                              2  310.16  10.30  299.86

  Whole plan: gain 310.16, cost 10.30, profit 299.86
  Broken runs: 3 before, 1 after

  """

test "the whole plan's profit shows the better plan where the Total doesn't" with scenarios {
  with_tool(() => {
    from_both = """
      Parcel  From   To    Styles  Garments   Gain   Cost  Profit
           1  Leeds  York       1         2  54.31  10.30   44.01
           2  Hull   York       1         1  12.57   9.90    2.67
       Total                              3  66.88  20.20   46.68

      Whole plan: gain 322.73, cost 20.20, profit 302.53
      Broken runs: 3 before, 0 after

      """
    expect run_on(rivals(), "") == CommandResult { stdout: from_both }
    expect run_on(rivals(), "--max-parcels 1") == CommandResult { stdout: from_leeds_alone }
  })
}

test "for a least profit, two parcels that each show little become one" with scenarios {
  with_tool(() => {
    options = each("--min-profit 100", "--min-profit 2.68", "--min-profit 100 --max-parcels 2")
    expect run_on(rivals(), options) == CommandResult { stdout: from_leeds_alone }
  })
}

test "exactly the least profit is enough, and it's in no printed figure" with scenarios {
  with_tool(() => {
    files = files_of(
      "Coat,120,60,S|M|L,S|M|L Shirt,40,20,S|M|L,S|M|L",
      """
        York,Coat,M,6,0 York,Coat,L,6,0 Leeds,Coat,S,2,0 Hull,Shirt,S,2,0 Bath,Shirt,M,2,0
        Bath,Shirt,L,2,0
        """,
      "York,Coat,M,2 York,Coat,L,2 Bath,Shirt,M,1 Bath,Shirt,L,2",
      "Leeds,York,9.50,0.40 Hull,Bath,9.50,0.40",
    )
    both = """
      Parcel  From   To    Styles  Garments    Gain   Cost  Profit
           1  Leeds  York       1         2  290.53  10.30  280.23
           2  Hull   Bath       1         2   31.54  10.30   21.24
       Total                              4  322.07  20.60  301.47

      Whole plan: gain 322.07, cost 20.60, profit 301.47
      Broken runs: 4 before, 0 after

      """
    best = """
      Parcel  From   To    Styles  Garments    Gain   Cost  Profit
           1  Leeds  York       1         2  290.53  10.30  280.23
       Total                              2  290.53  10.30  280.23

      Whole plan: gain 290.53, cost 10.30, profit 280.23
      Broken runs: 4 before, 2 after

      """
    expect run_on(files, "--min-profit 21.24") == CommandResult { stdout: both }
    expect run_on(files, "--min-profit 21.25") == CommandResult { stdout: best }
    expect run_on(files, "--min-profit 21.24 --max-parcels 1") == CommandResult { stdout: best }
  })
}

test "a parcel isn't sent without the partner that misses the least profit" with scenarios {
  with_tool(() => {
    files = files_of(
      "Coat,120,60,S|M|L,S|M|L",
      "York,Coat,M,6,0 Leeds,Coat,S,4,0 Hull,Coat,L,1,0",
      "York,Coat,M,3",
      "*,York,9.50,0.40",
    )
    expect run_on(files, "--min-profit 100") == CommandResult {
      stdout: "Found no parcel that would make a profit of 100.00 or more.\nBroken runs: 3\n",
    }
  })
}

test "a least profit has the form and limits of a cost" with scenarios {
  with_tool(() => {
    (amount, is_valid) = each([
      ("0", true),
      ("2.5", true),
      ("2.500", true),
      (".5", true),
      ("+3", true),
      ("1e2", false),
      ("1e-2", true),
      ("100000000", true),
      ("100000000.01", false),
      ("-0.01", false),
      ("2.505", false),
      ("1,000", false),
      ("$5", false),
      ("nan", false),
      ("1e30", false),
      ("", false),
    ])

    result = run_command("in {weeks} --min-profit={amount}")
    expect result.exit_code == if is_valid { 0 } else { 2 }
    expect is_valid or (result.stdout == "" and result.stderr.contains("--min-profit"))

    write_file("in/costs.csv", "{tees.costs}York,Leeds,\"{amount}\",0\n")
    expect run_command("in {weeks}").exit_code == if is_valid { 0 } else { 1 }
  })
}

test "says so when no parcel would pay" with scenarios {
  with_tool(() => {
    write_file("in/costs.csv", "from,to,per_parcel,per_garment\n*,*,500,0\n")
    expect run_command(each("in {weeks}", "in {weeks} --min-profit 0"))
      == CommandResult { stdout: "Found no parcel that would pay for itself.\nBroken runs: 2\n" }
  })
}

test "refuses a season that makes no sense" with scenarios {
  with_tool(() => {
    options = each("--weeks-left 4", "--sales-weeks 0 --weeks-left 4", "{weeks} --broken-pace 101")
    expect run_command("in {options}").exit_code == 2
  })
}

test "a mistake in a file exits with 1, and a missing file with 2" with scenarios {
  with_tool(() => {
    write_file("in/stock.csv", "{tees.stock}Hull,Tee,S,1,2\n")
    expect run_command("in {weeks}") == CommandResult {
      exit_code: 1,
      stderr: "size-packs: stock.csv: more is reserved than is on hand, on line 4\n",
    }

    expect run_command("x {weeks}") == CommandResult {
      exit_code: 2,
      stderr: "size-packs: \"x/styles.csv\": no such file or folder\n",
    }
  })
}

const pick_list = """
  Parcel 1
  From: Leeds
  To:   York

       Style  Size  Pick
  [ ]  Tee    S        4  leave the 1 reserved

  4 garments. Never send one that a customer has reserved.
  Expected gain 58.45, cost 7.50

  """

const workload_heading = "\u{feff}store,parcels_out,garments_out,parcels_in,garments_in,change,"
  + "max_parcels,max_garments,room\r\n"

test "writes the plan's folder" with scenarios {
  with_tool(() => {
    expect run_command("in {weeks} --out plan") == CommandResult { stdout: summary }
    expect read_file("plan/pick-lists/Leeds_to_York_1.txt") == pick_list
    expect read_file("plan/picks.csv")
      == "parcel,from,to,style,size,quantity\n1,Leeds,York,Tee,S,4\n"
    expect read_file("plan/parcels.csv")
      == "\u{feff}parcel,from,to,styles,garments,expected_gain,cost,profit\r\n"
        + "1,Leeds,York,1,4,58.45,7.50,50.95\r\n"
    expect read_file("plan/decisions.csv")
      == "\u{feff}style,store,decision,before,after\r\n"
        + "Tee,Leeds,give up,size S: 4,\r\nTee,York,keep,size L: 4,\"size S: 4, L: 4\"\r\n"
    expect read_file("plan/workload.csv")
      == "{workload_heading}Leeds,1,4,0,0,-4,,,\r\nYork,0,0,1,4,4,,,\r\n"
    expect read_file("plan/stock-after.csv")
      == "store,style,size,on_hand,reserved\nLeeds,Tee,S,1,1\nYork,Tee,S,4,0\nYork,Tee,L,4,0\n"
  })
}

fn run_limited(files: input.Files, limits: Str, options: Str = "") -> CommandResult {
  write_file("limits.csv", "store,max_parcels,max_garments,room\n{limits}\n")
  run_on(files, "--limits limits.csv {options}")
}

// Leeds's shirts would sell best at Bath, and its coats at York.
fn two_keepers() -> input.Files {
  files_of(
    "Coat,120,60,S|M|L,S|M|L Shirt,40,20,S|M|L,S|M|L",
    """
      Leeds,Coat,S,2,0 Leeds,Shirt,S,2,0 York,Coat,M,4,0 York,Coat,L,4,0 York,Shirt,M,2,0
      York,Shirt,L,2,0 Bath,Shirt,M,4,0 Bath,Shirt,L,4,0
      """,
    "York,Coat,M,2 York,Coat,L,2 York,Shirt,M,1 York,Shirt,L,1 Bath,Shirt,M,3 Bath,Shirt,L,3",
    "Leeds,*,9.50,0.40",
  )
}

test "a style gets another keeper when its store may send only one parcel" with scenarios {
  with_tool(() => {
    expected = """
      Parcel  From   To    Styles  Garments    Gain   Cost  Profit
           1  Leeds  York       2         4  207.33  11.10  196.23
       Total                              4  207.33  11.10  196.23

      Whole plan: gain 207.33, cost 11.10, profit 196.23
      Without limits: profit 203.42
      Broken runs: 5 before, 1 after

      """
    expect run_limited(two_keepers(), "Leeds,1,,") == CommandResult { stdout: expected }
  })
}

// Leeds could complete three of York's runs.
fn three_styles() -> input.Files {
  files_of(
    "Tee,20,10,S|M|L,S|M|L Shirt,40,20,S|M|L,S|M|L Coat,120,60,S|M|L,S|M|L",
    """
      Leeds,Tee,S,2,0 Leeds,Shirt,S,3,0 Leeds,Coat,S,3,1 York,Tee,M,3,0 York,Tee,L,3,0
      York,Shirt,M,4,0 York,Shirt,L,4,0 York,Coat,M,4,0 York,Coat,L,4,0
      """,
    "York,Tee,M,2 York,Tee,L,2 York,Shirt,M,3 York,Shirt,L,3 York,Coat,M,2 York,Coat,L,2",
    "Leeds,York,9.50,0.40",
  )
}

test "a parcel that won't fit whole carries the styles that earn most" with scenarios {
  with_tool(() => {
    expected = """
      Parcel  From   To    Styles  Garments    Gain   Cost  Profit
           1  Leeds  York       2         5  219.44  11.50  207.94
       Total                              5  219.44  11.50  207.94

      Whole plan: gain 219.44, cost 11.50, profit 207.94
      Without limits: profit 227.21
      Broken runs: 6 before, 2 after

      """
    expect run_limited(three_styles(), "Leeds,,5,") == CommandResult { stdout: expected }
  })
}

// York could receive from Leeds and Hull, and send to Bath.
fn through_york() -> input.Files {
  files_of(
    "Coat,120,60,S|M|L,S|M|L Shirt,40,20,S|M|L,S|M|L Dress,80,40,S|M|L,S|M|L",
    """
      Leeds,Coat,S,2,0 York,Coat,M,4,0 York,Coat,L,4,0 York,Shirt,S,3,0 Bath,Shirt,M,2,0
      Bath,Shirt,L,2,0 Hull,Dress,S,4,0 York,Dress,M,3,0 York,Dress,L,3,0
      """,
    "York,Coat,M,2 York,Coat,L,2 Bath,Shirt,M,1 Bath,Shirt,L,2 York,Dress,M,2 York,Dress,L,2",
    "Leeds,York,9.50,0.40 York,Bath,9.50,0.40 Hull,York,9.50,0.40",
  )
}

test "sending makes room" with scenarios {
  with_tool(() => {
    expected = """
      Parcel  From   To    Styles  Garments    Gain   Cost  Profit
           1  Leeds  York       1         2  157.57  10.30  147.27
           2  York   Bath       1         3   38.19  10.70   27.49
       Total                              5  195.76  21.00  174.76

      Whole plan: gain 195.76, cost 21.00, profit 174.76
      Without limits: profit 283.33
      Broken runs: 6 before, 2 after

      """
    expect run_limited(through_york(), "York,,,0", "--out plan")
      == CommandResult { stdout: expected }
    expect read_file("plan/workload.csv")
      == workload_heading
        + "Leeds,1,2,0,0,-2,,,\r\nYork,1,3,1,2,-1,,,0\r\nBath,0,0,1,3,3,,,\r\nHull,0,0,0,0,0,,,\r\n"
  })
}

test "a parcel that would make room still has to make the least profit" with scenarios {
  with_tool(() => {
    expected = """
      Found no parcel that would make a profit of 50.00 or more within the limits.
      Without limits: profit 255.84
      Broken runs: 6

      """
    expect run_limited(through_york(), "York,,,0", "--min-profit 50")
      == CommandResult { stdout: expected }
  })
}

// The coat's run needs two parcels, whichever store keeps it.
fn one_size_each() -> input.Files {
  files_of(
    "Coat,120,60,S|M|L,S|M|L",
    "Leeds,Coat,S,2,0 York,Coat,M,3,0 Hull,Coat,L,2,0",
    "York,Coat,M,4 Hull,Coat,L,1",
    "*,*,9.50,0.40",
  )
}

test "the only store with room keeps the style" with scenarios {
  with_tool(() => {
    expected = """
      Parcel  From   To    Styles  Garments   Gain   Cost  Profit
           1  Leeds  Hull       1         2  47.76  10.30   37.46
           2  York   Hull       1         3  29.25  10.70   18.55
       Total                              5  77.01  21.00   56.01

      Whole plan: gain 77.01, cost 21.00, profit 56.01
      Without limits: profit 72.70
      Broken runs: 3 before, 0 after

      """
    expect run_limited(one_size_each(), "*,1,3,0\nHull,0,,") == CommandResult { stdout: expected }
  })
}

test "says so when no parcel would pay within the limits" with scenarios {
  with_tool(() => {
    expected = """
      Found no parcel that would pay for itself within the limits.
      Without limits: profit 72.70
      Broken runs: 3

      """
    expect run_limited(one_size_each(), "*,,,3") == CommandResult { stdout: expected }
  })
}

// Each store has what the next one lacks.
fn ring() -> input.Files {
  files_of(
    "Coat,120,60,S|M|L,S|M|L Shirt,40,20,S|M|L,S|M|L Dress,80,40,S|M|L,S|M|L",
    """
      Leeds,Coat,S,2,0 York,Coat,M,4,0 York,Coat,L,4,0 York,Shirt,S,2,0 Bath,Shirt,M,4,0
      Bath,Shirt,L,4,0 Bath,Dress,S,2,0 Leeds,Dress,M,3,0 Leeds,Dress,L,3,0
      """,
    "York,Coat,M,2 York,Coat,L,2 Bath,Shirt,M,3 Bath,Shirt,L,3 Leeds,Dress,M,3 Leeds,Dress,L,3",
    "Leeds,York,9.50,0.40 York,Bath,9.50,0.40 Bath,Leeds,9.50,0.40",
  )
}

test "stores with no room can still exchange garments" with scenarios {
  with_tool(() => {
    expected = """
      Parcel  From   To     Styles  Garments    Gain   Cost  Profit
           1  Leeds  York        1         2  152.42  10.30  142.12
           2  Bath   Leeds       1         2   40.30  10.30   30.00
           3  York   Bath        1         2   27.60  10.30   17.30
       Total                               6  220.32  30.90  189.42

      Whole plan: gain 220.32, cost 30.90, profit 189.42
      Without limits: profit 189.42
      Broken runs: 6 before, 0 after

      """
    expect run_limited(ring(), "*,1,2,0") == CommandResult { stdout: expected }
  })
}

test "the profit without limits is 0.00 if there's no parcel then either" with scenarios {
  with_tool(() => {
    expect run_limited(one_size_each(), "", "--min-profit 900").stdout
      == "Found no parcel that would make a profit of 900.00 or more within the limits.\n"
        + "Without limits: profit 0.00\nBroken runs: 3\n"
  })
}

test "the limits are read like the other files, before --out is tried" with scenarios {
  with_tool(() => {
    expect run_limited(two_keepers(), "Leeds,1,,\nYrok,,,10", "--out in") == CommandResult {
      exit_code: 1,
      stderr: "size-packs: limits.csv: store \"Yrok\" isn't in stock.csv, on line 3\n",
    }

    write_file("in/caps.csv", "store\n")
    expect run_command("in {weeks} --limits in/caps.csv").stderr
      == "size-packs: caps.csv: there's no column \"max_parcels\", on line 1\n"
    expect run_command("in {weeks} --limits x.csv --out in")
      == CommandResult { exit_code: 2, stderr: "size-packs: \"x.csv\": no such file or folder\n" }
  })
}

// Leeds sends parcels 1 and 3, and York sends parcel 2. None relies on another.
fn three_parcels() -> input.Files {
  files_of(
    "Coat,120,60,S|M|L,S|M|L Shirt,40,20,S|M|L,S|M|L Dress,80,40,S|M|L,S|M|L",
    """
      Leeds,Coat,S,2,0 Leeds,Shirt,S,2,0 York,Coat,M,4,0 York,Coat,L,4,0 York,Dress,L,3,0
      Bath,Shirt,M,4,0 Bath,Shirt,L,4,0 Hull,Dress,S,3,0 Hull,Dress,M,3,0
      """,
    "York,Coat,M,2 York,Coat,L,2 Bath,Shirt,M,3 Bath,Shirt,L,3 Hull,Dress,S,2 Hull,Dress,M,2",
    "*,*,9.50,0.40",
  )
}

test "the parcels that are left keep their numbers, in the summary and in every file"
    with scenarios {
  with_tool(() => {
    expected = """
      Parcel  From   To    Styles  Garments    Gain   Cost  Profit
           1  Leeds  York       1         2  172.04  10.30  161.74
           3  Leeds  Bath       1         2   33.12  10.30   22.82
       Total                              4  205.16  20.60  184.56

      Whole plan: gain 205.16, cost 20.60, profit 184.56
      Before striking: profit 262.97
      Broken runs: 6 before, 2 after

      """
    expect run_on(three_parcels(), "--strike 2 --out plan") == CommandResult { stdout: expected }
    expect read_file("plan/picks.csv")
      == "parcel,from,to,style,size,quantity\n1,Leeds,York,Coat,S,2\n3,Leeds,Bath,Shirt,S,2\n"
    expect read_file("plan/parcels.csv")?.ends_with("\r\n3,Leeds,Bath,1,2,33.12,10.30,22.82\r\n")
      == true
    expect read_file("plan/pick-lists/Leeds_to_Bath_3.txt")?.starts_with("Parcel 3\n") == true
    expect read_file("plan/pick-lists/York_to_Hull_2.txt") is none
  })
}

test "numbers to strike may be in any order, and repeat, and so may the option" with scenarios {
  with_tool(() => {
    expected = """
      Parcel  From   To    Styles  Garments   Gain   Cost  Profit
           3  Leeds  Bath       1         2  33.12  10.30   22.82
       Total                              2  33.12  10.30   22.82

      Whole plan: gain 33.12, cost 10.30, profit 22.82
      Before striking: profit 262.97
      Broken runs: 6 before, 4 after

      """
    options = each("--strike 2,1,2", "--strike 01,2", "--strike 1 --strike 2")
    expect run_on(three_parcels(), options) == CommandResult { stdout: expected }
  })
}

test "says so when no parcel is left" with scenarios {
  with_tool(() => {
    expected = """
      No parcel is left.
      Before striking: profit 262.97
      Broken runs: 6

      """
    expect run_on(three_parcels(), "--strike 1,2,3") == CommandResult { stdout: expected }
    expect run_limited(three_parcels(), "Leeds,1,,", "--strike 1,2").stdout
      == "No parcel is left.\nBefore striking: profit 240.15\n"
        + "Without limits: profit 262.97\nBroken runs: 6\n"
  })
}

test "a strike is from the plan within the limits, and nothing takes up the space" with scenarios {
  with_tool(() => {
    expected = """
      Parcel  From  To    Styles  Garments   Gain   Cost  Profit
           2  York  Hull       1         3  89.11  10.70   78.41
       Total                             3  89.11  10.70   78.41

      Whole plan: gain 89.11, cost 10.70, profit 78.41
      Before striking: profit 240.15
      Without limits: profit 262.97
      Broken runs: 6 before, 4 after

      """
    expect run_limited(three_parcels(), "Leeds,1,,", "--strike 1")
      == CommandResult { stdout: expected }
  })
}

test "a parcel gains more once its rival has been struck" with scenarios {
  with_tool(() => {
    files = files_of(
      "Coat,120,60,S|M|L,S|M|L Shirt,40,20,S|M|L,S|M|L",
      """
        Leeds,Coat,S,1,0 Leeds,Shirt,S,2,0 Leeds,Shirt,M,2,0 Leeds,Shirt,L,2,0 Bath,Coat,S,2,0
        Bath,Shirt,S,2,0 Bath,Shirt,M,2,0 Bath,Shirt,L,2,0 York,Coat,M,6,0 York,Coat,L,6,0
        York,Shirt,S,2,0 York,Shirt,M,2,0 York,Shirt,L,2,0
        """,
      "York,Coat,M,3 York,Coat,L,3 York,Shirt,S,2 York,Shirt,M,2 York,Shirt,L,2",
      "*,*,9.50,0.40",
    )
    expected = """
      Parcel  From   To    Styles  Garments    Gain  Cost  Profit
           2  Leeds  York       1         1  135.41  9.90  125.51
       Total                              1  135.41  9.90  125.51

      Whole plan: gain 135.41, cost 9.90, profit 125.51
      Before striking: profit 181.07
      Broken runs: 3 before, 1 after

      """
    expect run_on(files, "--strike 1") == CommandResult { stdout: expected }
  })
}

test "struck garments stay at home, though the rest of their style goes elsewhere" with scenarios {
  with_tool(() => {
    files = files_of(
      "Coat,120,60,S|M|L,S|M|L",
      "Leeds,Coat,S,4,0 York,Coat,M,4,0 York,Coat,L,4,0 Bath,Coat,M,3,0 Bath,Coat,L,3,0",
      "York,Coat,M,3 York,Coat,L,3 Bath,Coat,M,2 Bath,Coat,L,2",
      "Leeds,*,9.50,0.40",
    )
    expected = """
      Parcel  From   To    Styles  Garments   Gain  Cost  Profit
           2  Leeds  Bath       1         1  58.33  9.90   48.43
       Total                              1  58.33  9.90   48.43

      Whole plan: gain 95.12, cost 9.90, profit 85.22
      Before striking: profit 215.52
      Broken runs: 3 before, 2 after

      """
    expect run_on(files, "--strike 1 --out plan") == CommandResult { stdout: expected }
    expect read_file("plan/decisions.csv")?.contains("Coat,Leeds,give up,size S: 4,size S: 3\r\n")
      == true
  })
}

test "the lowest number that the plan doesn't have is reported, and nothing is written"
    with scenarios {
  with_tool(() => {
    (options, lowest) = each(
      ("--max-parcels 2 --strike 1,3", "3"),
      ("--strike 10,2,9,99999999999999999999", "9"),
      ("--strike 1,099999999999999999999", "99999999999999999999"),
      ("--min-profit 900 --strike 1", "1"),
    )
    expect run_on(three_parcels(), "{options} --out plan")
      == CommandResult { exit_code: 2, stderr: "size-packs: the plan has no parcel {lowest}\n" }
    expect read_file("plan/picks.csv") is none
  })
}

test "anything but a list of whole numbers from 1 is a wrong option" with scenarios {
  with_tool(() => {
    value = each("0", "", "1,", ",1", "1,,2", "1,00", "-1", "+1", "1.0", "1e0", "1-2", "one")
    expect run_on(three_parcels(), "--strike={value}") == CommandResult {
      exit_code: 2,
      stderr: "size-packs: --strike must be whole numbers from 1, separated by commas (see --help)\n",
    }
  })
}

// Each run takes two parcels, and only two styles together can pay for them.
fn scattered(per_parcel: Int) -> input.Files {
  files_of(
    "Coat,120,60,S|M|L,S|M|L Shirt,40,20,S|M|L,S|M|L",
    """
      Leeds,Shirt,L,1,0 York,Coat,S,1,0 York,Shirt,L,1,0 Bath,Coat,L,1,0 Bath,Shirt,M,1,0
      Hull,Coat,M,1,0 Hull,Shirt,S,1,0 Ely,Coat,S,1,0 Ely,Shirt,L,1,0
      """,
    """
      Leeds,Coat,S,2 Leeds,Shirt,S,2 Leeds,Shirt,L,1 York,Shirt,S,1 York,Shirt,M,2
      York,Shirt,L,2 Bath,Coat,S,2 Bath,Coat,M,1 Hull,Coat,M,1 Hull,Coat,L,2 Hull,Shirt,S,2
      Hull,Shirt,M,2 Hull,Shirt,L,2 Ely,Coat,S,1 Ely,Coat,L,2 Ely,Shirt,S,1
      """,
    "*,*,{per_parcel},0.50",
  )
}

test "scattered stock is gathered for as long as the parcels pay" with scenarios {
  with_tool(() => {
    expected = """
      Parcel  From  To    Styles  Garments   Gain   Cost  Profit
           1  Bath  Hull       2         2  30.88  26.00    4.88
           2  York  Hull       2         2  26.93  26.00    0.93
       Total                             4  57.81  52.00    5.81

      Whole plan: gain 57.81, cost 52.00, profit 5.81
      Broken runs: 9 before, 3 after

      """
    expect run_on(scattered(25), "") == CommandResult { stdout: expected }
    expect run_on(scattered(26), "")
      == CommandResult { stdout: "Found no parcel that would pay for itself.\nBroken runs: 9\n" }
  })
}

test "a run that's too large for any one store is shared out" with scenarios {
  with_tool(() => {
    files = files_of(
      "Tee,10,5,S|M|L,S|M|L",
      """
        Depot,Tee,M,24,0 Leeds,Tee,S,2,0 Leeds,Tee,L,2,0 York,Tee,S,2,0 York,Tee,L,2,0
        Bath,Tee,S,2,0 Bath,Tee,L,2,0
        """,
      """
        Leeds,Tee,S,1 Leeds,Tee,M,1 Leeds,Tee,L,1 York,Tee,S,2 York,Tee,M,2 York,Tee,L,2
        Bath,Tee,S,3 Bath,Tee,M,3 Bath,Tee,L,3
        """,
      "Depot,*,3,1.00",
    )
    expected = """
      Parcel  From   To     Styles  Garments   Gain   Cost  Profit
           1  Depot  Bath        1        11  24.67  14.00   10.67
           2  Depot  York        1         8  17.80  11.00    6.80
           3  Depot  Leeds       1         5  10.87   8.00    2.87
       Total                              24  53.34  33.00   20.34

      Whole plan: gain 62.68, cost 33.00, profit 29.68
      Broken runs: 4 before, 0 after

      """
    expect run_on(files, "") == CommandResult { stdout: expected }
  })
}

test "one store's limit doesn't cancel a plan that has a least profit" with scenarios {
  with_tool(() => {
    files = files_of(
      "Coat,120,60,S|M|L,S|M|L Shirt,40,20,S|M|L,S|M|L Dress,80,40,S|M|L,S|M|L",
      """
        Leeds,Coat,S,1,0 Leeds,Shirt,L,1,0 Leeds,Dress,M,1,0 York,Coat,L,1,0 York,Shirt,M,1,0
        York,Dress,S,1,0 Bath,Coat,M,1,0 Bath,Shirt,S,1,0 Bath,Dress,L,1,0 Hull,Coat,L,1,0
        Hull,Shirt,L,1,0 Hull,Dress,L,1,0
        """,
      """
        Leeds,Coat,S,3 Leeds,Coat,M,2 Leeds,Shirt,M,2 Leeds,Shirt,L,1 Leeds,Dress,M,2
        Leeds,Dress,L,1 York,Coat,M,2 York,Coat,L,3 York,Shirt,S,1 York,Shirt,L,2 York,Dress,S,2
        York,Dress,M,3 York,Dress,L,2 Bath,Coat,S,1 Bath,Coat,M,3 Bath,Coat,L,1 Bath,Shirt,S,1
        Bath,Shirt,M,3 Bath,Shirt,L,3 Hull,Coat,M,1 Hull,Shirt,S,1 Hull,Shirt,M,1 Hull,Shirt,L,2
        Hull,Dress,S,3 Hull,Dress,M,1
        """,
      "*,*,9.50,0.40",
    )
    expected = """
      Parcel  From  To     Styles  Garments   Gain   Cost  Profit
           1  Hull  Leeds       3         3  28.69  10.70   17.99
           2  Bath  Leeds       3         3  22.99  10.70   12.29
           3  York  Leeds       2         2  21.32  10.30   11.02
       Total                              8  73.00  31.70   41.30

      Whole plan: gain 73.00, cost 31.70, profit 41.30
      Without limits: profit 42.49
      Broken runs: 12 before, 1 after

      """
    expect run_limited(files, "York,,2,", "--min-profit 10") == CommandResult { stdout: expected }
  })
}

test "two stores swap a run each where nothing else has room" with scenarios {
  with_tool(() => {
    files = files_of(
      "Shirt,40,20,S|M|L,S|M|L Skirt,50,25,S|M|L,S|M|L Jeans,60,30,S|M|L,S|M|L",
      """
        Leeds,Shirt,M,5,0 Leeds,Shirt,L,12,0 Leeds,Skirt,M,12,0 Leeds,Skirt,L,12,0
        Leeds,Jeans,M,5,0 Leeds,Jeans,L,5,0 York,Shirt,S,12,0 York,Skirt,S,5,0 York,Jeans,S,12,0
        York,Jeans,M,12,0 Hull,Jeans,M,5,0 Hull,Jeans,L,5,0 Ely,Shirt,S,5,0 Ely,Shirt,M,5,0
        Ely,Jeans,L,5,0
        """,
      """
        Leeds,Shirt,S,5 Leeds,Shirt,M,12 Leeds,Skirt,S,5 Leeds,Skirt,L,5 Leeds,Jeans,S,12
        Leeds,Jeans,M,5 York,Shirt,L,12 York,Skirt,S,5 York,Skirt,M,5 York,Skirt,L,5
        York,Jeans,M,12 Hull,Jeans,L,5 Ely,Shirt,S,12 Ely,Jeans,S,12 Ely,Jeans,M,5
        Ely,Jeans,L,12
        """,
      "Leeds,York,9.50,0.40 York,Leeds,9.50,0.40 Hull,York,9.50,0.40 Ely,York,9.50,0.40",
    )
    expected = """
      Parcel  From   To     Styles  Garments    Gain   Cost  Profit
           1  Leeds  York        1        10  128.99  13.50  115.49
           2  York   Leeds       1        12  102.04  14.30   87.74
       Total                              22  231.03  27.80  203.23

      Whole plan: gain 231.03, cost 27.80, profit 203.23
      Without limits: profit 561.44
      Broken runs: 9 before, 5 after

      """
    expect run_limited(files, "*,,,3") == CommandResult { stdout: expected }
  })
}

// No store has room, and Leeds exchanges garments with both York and Bath.
fn exchanges() -> input.Files {
  files_of(
    """
      Coat,120,60,S|M|L,S|M|L Shirt,40,20,S|M|L,S|M|L Dress,80,40,S|M|L,S|M|L
      Skirt,50,25,S|M|L,S|M|L Jeans,60,30,S|M|L,S|M|L Jumper,70,35,S|M|L,S|M|L
      """,
    """
      Leeds,Coat,S,7,0 Leeds,Coat,M,3,0 Leeds,Coat,L,3,0 Leeds,Shirt,S,7,0 Leeds,Shirt,M,3,0
      Leeds,Dress,M,3,0 Leeds,Dress,L,3,0 Leeds,Skirt,M,7,0 Leeds,Skirt,L,3,0
      Leeds,Jeans,S,7,0 Leeds,Jeans,L,3,0 Leeds,Jumper,S,7,0 York,Coat,S,7,0 York,Coat,L,7,0
      York,Skirt,S,7,0 York,Jeans,S,3,0 York,Jeans,M,7,0 York,Jumper,L,3,0 Bath,Shirt,L,3,0
      Bath,Dress,S,3,0 Bath,Jumper,M,7,0
      """,
    """
      York,Coat,M,3 Leeds,Coat,M,7 Leeds,Coat,L,3 Leeds,Shirt,S,3 Bath,Shirt,S,7
      Bath,Shirt,M,3 Bath,Shirt,L,7 Bath,Dress,L,7 Leeds,Dress,S,1 Leeds,Dress,M,1
      Leeds,Dress,L,7 Leeds,Skirt,S,3 York,Skirt,S,3 York,Skirt,M,7 York,Jeans,S,7
      York,Jeans,L,1 Leeds,Jeans,L,3 York,Jumper,M,3 York,Jumper,L,5 Bath,Jumper,S,3
      Bath,Jumper,M,5
      """,
    "*,*,9.50,0.40",
  )
}

test "a strike leaves the runs that two stores can still swap, if there are any" with scenarios {
  with_tool(() => {
    swapped = """
      Parcel  From   To     Styles  Garments    Gain   Cost  Profit
           1  Leeds  York        1        10  206.62  13.50  193.12
           3  York   Leeds       1        10   63.80  13.50   50.30
       Total                              20  270.42  27.00  243.42

      Whole plan: gain 270.42, cost 27.00, profit 243.42
      Before striking: profit 505.98
      Without limits: profit 637.84
      Broken runs: 12 before, 8 after

      """
    expect run_limited(exchanges(), "*,,,0", "--strike 2") == CommandResult { stdout: swapped }

    nothing = """
      No parcel is left.
      Before striking: profit 505.98
      Without limits: profit 637.84
      Broken runs: 12

      """
    expect run_limited(exchanges(), "*,,,0", "--strike 1") == CommandResult { stdout: nothing }
  })
}

test "stock-after.csv can be the next run's stock.csv, even if a store has nothing" with scenarios {
  with_tool(() => {
    write_file("in/stock.csv", "{tees.stock}Hull,Tee,L,0,0\n")
    write_file("in/costs.csv", "{tees.costs}*,Hull,9,0\n")
    expect run_command("in {weeks} --out plan").exit_code == 0

    write_file("in/stock.csv", read_file("plan/stock-after.csv") else panic("it was written"))
    expect run_command("in {weeks}")
      == CommandResult { stdout: "Found no parcel that would pay for itself.\nBroken runs: 0\n" }
  })
}

test "a store's name can't choose a file or run as a formula" with scenarios {
  with_tool(() => {
    write_file("in/stock.csv", tees.stock.replace("Leeds", "=../Málaga"))
    write_file("in/sales.csv", tees.sales.replace("Leeds", "=../Málaga"))
    expect run_command("in {weeks} --out plan").exit_code == 0
    expect read_file("plan/pick-lists/----Málaga_to_York_1.txt") is not none
    expect read_file("plan/parcels.csv")?.contains("'=../Málaga") == true
    expect read_file("plan/workload.csv")?.contains("'=../Málaga") == true
  })
}

test "a name with a line break can't add a line to a pick list" with scenarios {
  with_tool(() => {
    for (file, text) in [("styles", tees.styles), ("stock", tees.stock), ("sales", tees.sales)] {
      write_file("in/{file}.csv", text.replace("Tee", "\"T\ne\"").replace("Leeds", "\"Le\nds\""))
    }

    expect run_command("in {weeks} --out plan").exit_code == 0
    expect read_file("plan/pick-lists/Le-ds_to_York_1.txt")
      == pick_list.replace("Tee", "T\u{fffd}e").replace("Leeds", "Le\u{fffd}ds")
  })
}

test "never writes over the input or an earlier plan" with scenarios {
  with_tool(() => {
    expect run_command("in {weeks} --out in").exit_code == 3
    expect read_file("in/stock.csv") == tees.stock

    expect run_command("in {weeks} --out plan").exit_code == 0
    expect run_command("in {weeks} --broken-pace 20 --out plan") == CommandResult {
      exit_code: 3,
      stderr: "size-packs: can't write the plan: it already exists\n",
    }

    expect read_file("plan/pick-lists/Leeds_to_York_1.txt") == pick_list
  })
}

test "a mistake in a file is reported before a bad --out" with scenarios {
  with_tool(() => {
    expect run_command("x {weeks} --out in").exit_code == 2
    write_file("in/costs.csv", "{tees.costs}*,Yrok,5,0\n")
    expect run_command("in {weeks} --out in").exit_code == 1
  })
}

test "a folder that's filled at any point of a run is refused, and left untouched" with scenarios {
  with_tool(() => {
    operation = each(1..=200)
    (result, was_first) = sim.pause_at_file_operation(
      operation,
      1m,
      () => run_command("in {weeks} --out plan"),
      _ => {
        is_first = read_file("plan/picks.csv") is none
        write_file("plan/note.txt", "mine")
        is_first
      },
    )

    if operation == 200 { expect was_first is none }  // So no operation was left out.
    if was_first == true {
      expect result == CommandResult {
        exit_code: 3,
        stderr: "size-packs: can't write the plan: it already exists\n",
      }

      expect read_file("plan/note.txt") == "mine" and read_file("plan/picks.csv") is none
    } else {
      expect result == CommandResult { stdout: summary }
    }
  })
}

test "of two runs that race for one folder, just one writes its plan" with scenarios {
  with_tool(() => {
    check_concurrent("in {weeks} --out plan", "in {weeks} --broken-pace 20 --out plan")
  })
}

test "whatever fails, the plan is written whole or not at all" with scenarios {
  with_tool(() => check_all_or_nothing("in {weeks} --out plan"))
}
