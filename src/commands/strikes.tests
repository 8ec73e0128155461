// Runs the command with --strike.
import server/scenarios { CommandResult, read_file }
import ../main { files_of, run_limited, run_on, with_tool }
import ../input/input

// Leeds sends parcels 1 and 3, and York sends parcel 2. None relies on another.
fn three_parcels() -> input.Files {
  files_of(
    "Coat,120,60,S|M|L,S|M|L Shirt,40,20,S|M|L,S|M|L Dress,80,40,S|M|L,S|M|L",
    """
      Leeds,Coat,S,2,0 Leeds,Shirt,S,2,0 York,Coat,M,4,0 York,Coat,L,4,0 York,Dress,L,3,0
      Bath,Shirt,M,4,0 Bath,Shirt,L,4,0 Hull,Dress,S,3,0 Hull,Dress,M,3,0
      """,
    "York,Coat,M,2 York,Coat,L,2 Bath,Shirt,M,3 Bath,Shirt,L,3 Hull,Dress,S,2 Hull,Dress,M,2",
    "*,*,9.50,0.40",
  )
}

test "the parcels that are left keep their numbers, in the summary and in every file"
    with scenarios {
  with_tool(() => {
    expected = """
      Parcel  From   To    Styles  Garments    Gain   Cost  Profit
           1  Leeds  York       1         2  172.04  10.30  161.74
           3  Leeds  Bath       1         2   33.12  10.30   22.82
       Total                              4  205.16  20.60  184.56

      Whole plan: gain 205.16, cost 20.60, profit 184.56
      Before striking: profit 262.97
      Broken runs: 6 before, 2 after

      """
    expect run_on(three_parcels(), "--strike 2 --out plan") == CommandResult { stdout: expected }
    expect read_file("plan/picks.csv")
      == "parcel,from,to,style,size,quantity\n1,Leeds,York,Coat,S,2\n3,Leeds,Bath,Shirt,S,2\n"
    expect read_file("plan/parcels.csv")?.ends_with("\r\n3,Leeds,Bath,1,2,33.12,10.30,22.82\r\n")
      == true
    expect read_file("plan/pick-lists/Leeds_to_Bath_3.txt")?.starts_with("Parcel 3\n") == true
    expect read_file("plan/pick-lists/York_to_Hull_2.txt") is none
  })
}

test "numbers to strike may be in any order, and repeat, and so may the option" with scenarios {
  with_tool(() => {
    expected = """
      Parcel  From   To    Styles  Garments   Gain   Cost  Profit
           3  Leeds  Bath       1         2  33.12  10.30   22.82
       Total                              2  33.12  10.30   22.82

      Whole plan: gain 33.12, cost 10.30, profit 22.82
      Before striking: profit 262.97
      Broken runs: 6 before, 4 after

      """
    options = each("--strike 2,1,2", "--strike 01,2", "--strike 1 --strike 2")
    expect run_on(three_parcels(), options) == CommandResult { stdout: expected }
  })
}

test "says so when no parcel is left" with scenarios {
  with_tool(() => {
    expected = """
      No parcel is left.
      Before striking: profit 262.97
      Broken runs: 6

      """
    expect run_on(three_parcels(), "--strike 1,2,3") == CommandResult { stdout: expected }
    expect run_limited(three_parcels(), "Leeds,1,,", "--strike 1,2").stdout
      == "No parcel is left.\nBefore striking: profit 240.15\n"
        + "Without limits: profit 262.97\nBroken runs: 6\n"
  })
}

test "a strike is from the plan within the limits, and nothing takes up the space" with scenarios {
  with_tool(() => {
    expected = """
      Parcel  From  To    Styles  Garments   Gain   Cost  Profit
           2  York  Hull       1         3  89.11  10.70   78.41
       Total                             3  89.11  10.70   78.41

      Whole plan: gain 89.11, cost 10.70, profit 78.41
      Before striking: profit 240.15
      Without limits: profit 262.97
      Broken runs: 6 before, 4 after

      """
    expect run_limited(three_parcels(), "Leeds,1,,", "--strike 1")
      == CommandResult { stdout: expected }
  })
}

test "a parcel gains more once its rival has been struck" with scenarios {
  with_tool(() => {
    files = files_of(
      "Coat,120,60,S|M|L,S|M|L Shirt,40,20,S|M|L,S|M|L",
      """
        Leeds,Coat,S,1,0 Leeds,Shirt,S,2,0 Leeds,Shirt,M,2,0 Leeds,Shirt,L,2,0 Bath,Coat,S,2,0
        Bath,Shirt,S,2,0 Bath,Shirt,M,2,0 Bath,Shirt,L,2,0 York,Coat,M,6,0 York,Coat,L,6,0
        York,Shirt,S,2,0 York,Shirt,M,2,0 York,Shirt,L,2,0
        """,
      "York,Coat,M,3 York,Coat,L,3 York,Shirt,S,2 York,Shirt,M,2 York,Shirt,L,2",
      "*,*,9.50,0.40",
    )
    expected = """
      Parcel  From   To    Styles  Garments    Gain  Cost  Profit
           2  Leeds  York       1         1  135.41  9.90  125.51
       Total                              1  135.41  9.90  125.51

      Whole plan: gain 135.41, cost 9.90, profit 125.51
      Before striking: profit 181.07
      Broken runs: 3 before, 1 after

      """
    expect run_on(files, "--strike 1") == CommandResult { stdout: expected }
  })
}

test "struck garments stay at home, though the rest of their style goes elsewhere" with scenarios {
  with_tool(() => {
    files = files_of(
      "Coat,120,60,S|M|L,S|M|L",
      "Leeds,Coat,S,4,0 York,Coat,M,4,0 York,Coat,L,4,0 Bath,Coat,M,3,0 Bath,Coat,L,3,0",
      "York,Coat,M,3 York,Coat,L,3 Bath,Coat,M,2 Bath,Coat,L,2",
      "Leeds,*,9.50,0.40",
    )
    expected = """
      Parcel  From   To    Styles  Garments   Gain  Cost  Profit
           2  Leeds  Bath       1         1  58.33  9.90   48.43
       Total                              1  58.33  9.90   48.43

      Whole plan: gain 95.12, cost 9.90, profit 85.22
      Before striking: profit 215.52
      Broken runs: 3 before, 2 after

      """
    expect run_on(files, "--strike 1 --out plan") == CommandResult { stdout: expected }
    expect read_file("plan/decisions.csv")?.contains("Coat,Leeds,give up,size S: 4,size S: 3\r\n")
      == true
  })
}

test "the lowest number that the plan doesn't have is reported, and nothing is written"
    with scenarios {
  with_tool(() => {
    (options, lowest) = each(
      ("--max-parcels 2 --strike 1,3", "3"),
      ("--strike 10,2,9,99999999999999999999", "9"),
      ("--strike 1,099999999999999999999", "99999999999999999999"),
      ("--min-profit 900 --strike 1", "1"),
    )
    expect run_on(three_parcels(), "{options} --out plan")
      == CommandResult { exit_code: 2, stderr: "size-packs: the plan has no parcel {lowest}\n" }
    expect read_file("plan/picks.csv") is none
  })
}

test "anything but a list of whole numbers from 1 is a wrong option" with scenarios {
  with_tool(() => {
    value = each("0", "", "1,", ",1", "1,,2", "1,00", "-1", "+1", "1.0", "1e0", "1-2", "one")
    expect run_on(three_parcels(), "--strike={value}") == CommandResult {
      exit_code: 2,
      stderr: "size-packs: --strike must be whole numbers from 1, separated by commas (see --help)\n",
    }
  })
}

// No store has room, and Leeds exchanges garments with both York and Bath.
fn exchanges() -> input.Files {
  files_of(
    """
      Coat,120,60,S|M|L,S|M|L Shirt,40,20,S|M|L,S|M|L Dress,80,40,S|M|L,S|M|L
      Skirt,50,25,S|M|L,S|M|L Jeans,60,30,S|M|L,S|M|L Jumper,70,35,S|M|L,S|M|L
      """,
    """
      Leeds,Coat,S,7,0 Leeds,Coat,M,3,0 Leeds,Coat,L,3,0 Leeds,Shirt,S,7,0 Leeds,Shirt,M,3,0
      Leeds,Dress,M,3,0 Leeds,Dress,L,3,0 Leeds,Skirt,M,7,0 Leeds,Skirt,L,3,0
      Leeds,Jeans,S,7,0 Leeds,Jeans,L,3,0 Leeds,Jumper,S,7,0 York,Coat,S,7,0 York,Coat,L,7,0
      York,Skirt,S,7,0 York,Jeans,S,3,0 York,Jeans,M,7,0 York,Jumper,L,3,0 Bath,Shirt,L,3,0
      Bath,Dress,S,3,0 Bath,Jumper,M,7,0
      """,
    """
      York,Coat,M,3 Leeds,Coat,M,7 Leeds,Coat,L,3 Leeds,Shirt,S,3 Bath,Shirt,S,7
      Bath,Shirt,M,3 Bath,Shirt,L,7 Bath,Dress,L,7 Leeds,Dress,S,1 Leeds,Dress,M,1
      Leeds,Dress,L,7 Leeds,Skirt,S,3 York,Skirt,S,3 York,Skirt,M,7 York,Jeans,S,7
      York,Jeans,L,1 Leeds,Jeans,L,3 York,Jumper,M,3 York,Jumper,L,5 Bath,Jumper,S,3
      Bath,Jumper,M,5
      """,
    "*,*,9.50,0.40",
  )
}

test "a strike leaves the runs that two stores can still swap, if there are any" with scenarios {
  with_tool(() => {
    swapped = """
      Parcel  From   To     Styles  Garments    Gain   Cost  Profit
           1  Leeds  York        1        10  206.62  13.50  193.12
           3  York   Leeds       1        10   63.80  13.50   50.30
       Total                              20  270.42  27.00  243.42

      Whole plan: gain 270.42, cost 27.00, profit 243.42
      Before striking: profit 505.98
      Without limits: profit 637.84
      Broken runs: 12 before, 8 after

      """
    expect run_limited(exchanges(), "*,,,0", "--strike 2") == CommandResult { stdout: swapped }

    nothing = """
      No parcel is left.
      Before striking: profit 505.98
      Without limits: profit 637.84
      Broken runs: 12

      """
    expect run_limited(exchanges(), "*,,,0", "--strike 1") == CommandResult { stdout: nothing }
  })
}

test "a style that needed the struck parcel stays at home too" with scenarios {
  with_tool(() => {
    files = files_of(
      "Coat,120,60,S|M|L,S|M|L Shirt,40,20,S|M|L,S|M|L",
      """
        York,Coat,M,3,0 Leeds,Coat,S,2,0 Hull,Coat,L,3,0 York,Shirt,M,4,0 York,Shirt,L,4,0
        Leeds,Shirt,S,2,0
        """,
      "York,Coat,M,4 York,Shirt,M,3 York,Shirt,L,3",
      "*,York,9.50,0.40",
    )
    expected = """
      Parcel  From   To    Styles  Garments   Gain   Cost  Profit
           1  Leeds  York       1         2  32.26  10.30   21.96
       Total                              2  32.26  10.30   21.96

      Whole plan: gain 32.26, cost 10.30, profit 21.96
      Before striking: profit 205.76
      Broken runs: 5 before, 3 after

      """
    expect run_on(files, "--strike 2") == CommandResult { stdout: expected }
  })
}
