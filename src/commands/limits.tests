// Runs the command with --limits.
import server/scenarios { CommandResult, read_file, run_command, write_file }
import ../main { files_of, run_limited, weeks, with_tool, workload_heading }
import ../input/input

// Leeds's shirts would sell best at Bath, and its coats at York.
fn two_keepers() -> input.Files {
  files_of(
    "Coat,120,60,S|M|L,S|M|L Shirt,40,20,S|M|L,S|M|L",
    """
      Leeds,Coat,S,2,0 Leeds,Shirt,S,2,0 York,Coat,M,4,0 York,Coat,L,4,0 York,Shirt,M,2,0
      York,Shirt,L,2,0 Bath,Shirt,M,4,0 Bath,Shirt,L,4,0
      """,
    "York,Coat,M,2 York,Coat,L,2 York,Shirt,M,1 York,Shirt,L,1 Bath,Shirt,M,3 Bath,Shirt,L,3",
    "Leeds,*,9.50,0.40",
  )
}

test "a style gets another keeper when its store may send only one parcel" with scenarios {
  with_tool(() => {
    expected = """
      Parcel  From   To    Styles  Garments    Gain   Cost  Profit
           1  Leeds  York       2         4  207.33  11.10  196.23
       Total                              4  207.33  11.10  196.23

      Whole plan: gain 207.33, cost 11.10, profit 196.23
      Without limits: profit 203.42
      Broken runs: 5 before, 1 after

      """
    expect run_limited(two_keepers(), "Leeds,1,,") == CommandResult { stdout: expected }
  })
}

// Leeds could complete three of York's runs.
fn three_styles() -> input.Files {
  files_of(
    "Tee,20,10,S|M|L,S|M|L Shirt,40,20,S|M|L,S|M|L Coat,120,60,S|M|L,S|M|L",
    """
      Leeds,Tee,S,2,0 Leeds,Shirt,S,3,0 Leeds,Coat,S,3,1 York,Tee,M,3,0 York,Tee,L,3,0
      York,Shirt,M,4,0 York,Shirt,L,4,0 York,Coat,M,4,0 York,Coat,L,4,0
      """,
    "York,Tee,M,2 York,Tee,L,2 York,Shirt,M,3 York,Shirt,L,3 York,Coat,M,2 York,Coat,L,2",
    "Leeds,York,9.50,0.40",
  )
}

test "a parcel that won't fit whole carries the styles that earn most" with scenarios {
  with_tool(() => {
    expected = """
      Parcel  From   To    Styles  Garments    Gain   Cost  Profit
           1  Leeds  York       2         5  219.44  11.50  207.94
       Total                              5  219.44  11.50  207.94

      Whole plan: gain 219.44, cost 11.50, profit 207.94
      Without limits: profit 227.21
      Broken runs: 6 before, 2 after

      """
    expect run_limited(three_styles(), "Leeds,,5,") == CommandResult { stdout: expected }
  })
}

// York could receive from Leeds and Hull, and send to Bath.
fn through_york() -> input.Files {
  files_of(
    "Coat,120,60,S|M|L,S|M|L Shirt,40,20,S|M|L,S|M|L Dress,80,40,S|M|L,S|M|L",
    """
      Leeds,Coat,S,2,0 York,Coat,M,4,0 York,Coat,L,4,0 York,Shirt,S,3,0 Bath,Shirt,M,2,0
      Bath,Shirt,L,2,0 Hull,Dress,S,4,0 York,Dress,M,3,0 York,Dress,L,3,0
      """,
    "York,Coat,M,2 York,Coat,L,2 Bath,Shirt,M,1 Bath,Shirt,L,2 York,Dress,M,2 York,Dress,L,2",
    "Leeds,York,9.50,0.40 York,Bath,9.50,0.40 Hull,York,9.50,0.40",
  )
}

test "sending makes room" with scenarios {
  with_tool(() => {
    expected = """
      Parcel  From   To    Styles  Garments    Gain   Cost  Profit
           1  Leeds  York       1         2  157.57  10.30  147.27
           2  York   Bath       1         3   38.19  10.70   27.49
       Total                              5  195.76  21.00  174.76

      Whole plan: gain 195.76, cost 21.00, profit 174.76
      Without limits: profit 283.33
      Broken runs: 6 before, 2 after

      """
    expect run_limited(through_york(), "York,,,0", "--out plan")
      == CommandResult { stdout: expected }
    expect read_file("plan/workload.csv")
      == workload_heading
        + "Leeds,1,2,0,0,-2,,,\r\nYork,1,3,1,2,-1,,,0\r\nBath,0,0,1,3,3,,,\r\nHull,0,0,0,0,0,,,\r\n"
  })
}

test "a parcel that would make room still has to make the least profit" with scenarios {
  with_tool(() => {
    expected = """
      Found no parcel that would make a profit of 50.00 or more within the limits.
      Without limits: profit 255.84
      Broken runs: 6

      """
    expect run_limited(through_york(), "York,,,0", "--min-profit 50")
      == CommandResult { stdout: expected }
  })
}

// The coat's run needs two parcels, whichever store keeps it.
fn one_size_each() -> input.Files {
  files_of(
    "Coat,120,60,S|M|L,S|M|L",
    "Leeds,Coat,S,2,0 York,Coat,M,3,0 Hull,Coat,L,2,0",
    "York,Coat,M,4 Hull,Coat,L,1",
    "*,*,9.50,0.40",
  )
}

test "the only store with room keeps the style" with scenarios {
  with_tool(() => {
    expected = """
      Parcel  From   To    Styles  Garments   Gain   Cost  Profit
           1  Leeds  Hull       1         2  47.76  10.30   37.46
           2  York   Hull       1         3  29.25  10.70   18.55
       Total                              5  77.01  21.00   56.01

      Whole plan: gain 77.01, cost 21.00, profit 56.01
      Without limits: profit 72.70
      Broken runs: 3 before, 0 after

      """
    expect run_limited(one_size_each(), "*,1,3,0\nHull,0,,") == CommandResult { stdout: expected }
  })
}

test "says so when no parcel would pay within the limits" with scenarios {
  with_tool(() => {
    expected = """
      Found no parcel that would pay for itself within the limits.
      Without limits: profit 72.70
      Broken runs: 3

      """
    expect run_limited(one_size_each(), "*,,,3") == CommandResult { stdout: expected }
  })
}

// Each store has what the next one lacks.
fn ring() -> input.Files {
  files_of(
    "Coat,120,60,S|M|L,S|M|L Shirt,40,20,S|M|L,S|M|L Dress,80,40,S|M|L,S|M|L",
    """
      Leeds,Coat,S,2,0 York,Coat,M,4,0 York,Coat,L,4,0 York,Shirt,S,2,0 Bath,Shirt,M,4,0
      Bath,Shirt,L,4,0 Bath,Dress,S,2,0 Leeds,Dress,M,3,0 Leeds,Dress,L,3,0
      """,
    "York,Coat,M,2 York,Coat,L,2 Bath,Shirt,M,3 Bath,Shirt,L,3 Leeds,Dress,M,3 Leeds,Dress,L,3",
    "Leeds,York,9.50,0.40 York,Bath,9.50,0.40 Bath,Leeds,9.50,0.40",
  )
}

test "stores with no room can still exchange garments" with scenarios {
  with_tool(() => {
    expected = """
      Parcel  From   To     Styles  Garments    Gain   Cost  Profit
           1  Leeds  York        1         2  152.42  10.30  142.12
           2  Bath   Leeds       1         2   40.30  10.30   30.00
           3  York   Bath        1         2   27.60  10.30   17.30
       Total                               6  220.32  30.90  189.42

      Whole plan: gain 220.32, cost 30.90, profit 189.42
      Without limits: profit 189.42
      Broken runs: 6 before, 0 after

      """
    expect run_limited(ring(), "*,1,2,0") == CommandResult { stdout: expected }
  })
}

test "the profit without limits is 0.00 if there's no parcel then either" with scenarios {
  with_tool(() => {
    expect run_limited(one_size_each(), "", "--min-profit 900").stdout
      == "Found no parcel that would make a profit of 900.00 or more within the limits.\n"
        + "Without limits: profit 0.00\nBroken runs: 3\n"
  })
}

test "the limits are read like the other files, before --out is tried" with scenarios {
  with_tool(() => {
    expect run_limited(two_keepers(), "Leeds,1,,\nYrok,,,10", "--out in") == CommandResult {
      exit_code: 1,
      stderr: "size-packs: limits.csv: store \"Yrok\" isn't in stock.csv, on line 3\n",
    }

    write_file("in/caps.csv", "store\n")
    expect run_command("in {weeks} --limits in/caps.csv").stderr
      == "size-packs: caps.csv: there's no column \"max_parcels\", on line 1\n"
    expect run_command("in {weeks} --limits x.csv --out in")
      == CommandResult { exit_code: 2, stderr: "size-packs: \"x.csv\": no such file or folder\n" }
  })
}

test "one store's limit doesn't cancel a plan that has a least profit" with scenarios {
  with_tool(() => {
    files = files_of(
      "Coat,120,60,S|M|L,S|M|L Shirt,40,20,S|M|L,S|M|L Dress,80,40,S|M|L,S|M|L",
      """
        Leeds,Coat,S,1,0 Leeds,Shirt,L,1,0 Leeds,Dress,M,1,0 York,Coat,L,1,0 York,Shirt,M,1,0
        York,Dress,S,1,0 Bath,Coat,M,1,0 Bath,Shirt,S,1,0 Bath,Dress,L,1,0 Hull,Coat,L,1,0
        Hull,Shirt,L,1,0 Hull,Dress,L,1,0
        """,
      """
        Leeds,Coat,S,3 Leeds,Coat,M,2 Leeds,Shirt,M,2 Leeds,Shirt,L,1 Leeds,Dress,M,2
        Leeds,Dress,L,1 York,Coat,M,2 York,Coat,L,3 York,Shirt,S,1 York,Shirt,L,2 York,Dress,S,2
        York,Dress,M,3 York,Dress,L,2 Bath,Coat,S,1 Bath,Coat,M,3 Bath,Coat,L,1 Bath,Shirt,S,1
        Bath,Shirt,M,3 Bath,Shirt,L,3 Hull,Coat,M,1 Hull,Shirt,S,1 Hull,Shirt,M,1 Hull,Shirt,L,2
        Hull,Dress,S,3 Hull,Dress,M,1
        """,
      "*,*,9.50,0.40",
    )
    expected = """
      Parcel  From  To     Styles  Garments   Gain   Cost  Profit
           1  Hull  Leeds       3         3  28.69  10.70   17.99
           2  Bath  Leeds       3         3  22.99  10.70   12.29
           3  York  Leeds       2         2  21.32  10.30   11.02
       Total                              8  73.00  31.70   41.30

      Whole plan: gain 73.00, cost 31.70, profit 41.30
      Without limits: profit 42.49
      Broken runs: 12 before, 1 after

      """
    expect run_limited(files, "York,,2,", "--min-profit 10") == CommandResult { stdout: expected }
  })
}

test "two stores swap a run each where nothing else has room" with scenarios {
  with_tool(() => {
    files = files_of(
      "Shirt,40,20,S|M|L,S|M|L Skirt,50,25,S|M|L,S|M|L Jeans,60,30,S|M|L,S|M|L",
      """
        Leeds,Shirt,M,5,0 Leeds,Shirt,L,12,0 Leeds,Skirt,M,12,0 Leeds,Skirt,L,12,0
        Leeds,Jeans,M,5,0 Leeds,Jeans,L,5,0 York,Shirt,S,12,0 York,Skirt,S,5,0 York,Jeans,S,12,0
        York,Jeans,M,12,0 Hull,Jeans,M,5,0 Hull,Jeans,L,5,0 Ely,Shirt,S,5,0 Ely,Shirt,M,5,0
        Ely,Jeans,L,5,0
        """,
      """
        Leeds,Shirt,S,5 Leeds,Shirt,M,12 Leeds,Skirt,S,5 Leeds,Skirt,L,5 Leeds,Jeans,S,12
        Leeds,Jeans,M,5 York,Shirt,L,12 York,Skirt,S,5 York,Skirt,M,5 York,Skirt,L,5
        York,Jeans,M,12 Hull,Jeans,L,5 Ely,Shirt,S,12 Ely,Jeans,S,12 Ely,Jeans,M,5
        Ely,Jeans,L,12
        """,
      "Leeds,York,9.50,0.40 York,Leeds,9.50,0.40 Hull,York,9.50,0.40 Ely,York,9.50,0.40",
    )
    expected = """
      Parcel  From   To     Styles  Garments    Gain   Cost  Profit
           1  Leeds  York        1        10  128.99  13.50  115.49
           2  York   Leeds       1        12  102.04  14.30   87.74
       Total                              22  231.03  27.80  203.23

      Whole plan: gain 231.03, cost 27.80, profit 203.23
      Without limits: profit 561.44
      Broken runs: 9 before, 5 after

      """
    expect run_limited(files, "*,,,3") == CommandResult { stdout: expected }
  })
}
