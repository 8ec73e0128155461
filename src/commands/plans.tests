// Runs the command for the best plan, with or without a least profit.
import server/scenarios { CommandResult }
import ../main { files_of, run_on, with_tool }
import ../input/input

// Either Leeds or Hull could complete York's run.
fn rivals() -> input.Files {
  files_of(
    "Coat,120,60,S|M|L,S|M|L",
    "York,Coat,M,6,0 York,Coat,L,6,0 Leeds,Coat,S,2,0 Hull,Coat,S,1,0",
    "York,Coat,S,3 York,Coat,M,3 York,Coat,L,3",
    "*,York,9.50,0.40",
  )
}

const from_leeds_alone = """
  Parcel  From   To    Styles  Garments    Gain   Cost  Profit
       1  Leeds  York       1         2  310.16  10.30  299.86
   Total                              2  310.16  10.30  299.86

  Whole plan: gain 310.16, cost 10.30, profit 299.86
  Broken runs: 3 before, 1 after

  """

test "the whole plan's profit shows the better plan where the Total doesn't" with scenarios {
  with_tool(() => {
    from_both = """
      Parcel  From   To    Styles  Garments   Gain   Cost  Profit
           1  Leeds  York       1         2  54.31  10.30   44.01
           2  Hull   York       1         1  12.57   9.90    2.67
       Total                              3  66.88  20.20   46.68

      Whole plan: gain 322.73, cost 20.20, profit 302.53
      Broken runs: 3 before, 0 after

      """
    expect run_on(rivals(), "") == CommandResult { stdout: from_both }
    expect run_on(rivals(), "--max-parcels 1") == CommandResult { stdout: from_leeds_alone }
  })
}

test "for a least profit, two parcels that each show little become one" with scenarios {
  with_tool(() => {
    options = each("--min-profit 100", "--min-profit 2.68", "--min-profit 100 --max-parcels 2")
    expect run_on(rivals(), options) == CommandResult { stdout: from_leeds_alone }
  })
}

test "exactly the least profit is enough, and it's in no printed figure" with scenarios {
  with_tool(() => {
    files = files_of(
      "Coat,120,60,S|M|L,S|M|L Shirt,40,20,S|M|L,S|M|L",
      """
        York,Coat,M,6,0 York,Coat,L,6,0 Leeds,Coat,S,2,0 Hull,Shirt,S,2,0 Bath,Shirt,M,2,0
        Bath,Shirt,L,2,0
        """,
      "York,Coat,M,2 York,Coat,L,2 Bath,Shirt,M,1 Bath,Shirt,L,2",
      "Leeds,York,9.50,0.40 Hull,Bath,9.50,0.40",
    )
    both = """
      Parcel  From   To    Styles  Garments    Gain   Cost  Profit
           1  Leeds  York       1         2  290.53  10.30  280.23
           2  Hull   Bath       1         2   31.54  10.30   21.24
       Total                              4  322.07  20.60  301.47

      Whole plan: gain 322.07, cost 20.60, profit 301.47
      Broken runs: 4 before, 0 after

      """
    best = """
      Parcel  From   To    Styles  Garments    Gain   Cost  Profit
           1  Leeds  York       1         2  290.53  10.30  280.23
       Total                              2  290.53  10.30  280.23

      Whole plan: gain 290.53, cost 10.30, profit 280.23
      Broken runs: 4 before, 2 after

      """
    expect run_on(files, "--min-profit 21.24") == CommandResult { stdout: both }
    expect run_on(files, "--min-profit 21.25") == CommandResult { stdout: best }
    expect run_on(files, "--min-profit 21.24 --max-parcels 1") == CommandResult { stdout: best }
  })
}

test "a parcel isn't sent without the partner that misses the least profit" with scenarios {
  with_tool(() => {
    files = files_of(
      "Coat,120,60,S|M|L,S|M|L",
      "York,Coat,M,6,0 Leeds,Coat,S,4,0 Hull,Coat,L,1,0",
      "York,Coat,M,3",
      "*,York,9.50,0.40",
    )
    expect run_on(files, "--min-profit 100") == CommandResult {
      stdout: "Found no parcel that would make a profit of 100.00 or more.\nBroken runs: 3\n",
    }
  })
}

// Each run takes two parcels, and only two styles together can pay for them.
fn scattered(per_parcel: Int) -> input.Files {
  files_of(
    "Coat,120,60,S|M|L,S|M|L Shirt,40,20,S|M|L,S|M|L",
    """
      Leeds,Shirt,L,1,0 York,Coat,S,1,0 York,Shirt,L,1,0 Bath,Coat,L,1,0 Bath,Shirt,M,1,0
      Hull,Coat,M,1,0 Hull,Shirt,S,1,0 Ely,Coat,S,1,0 Ely,Shirt,L,1,0
      """,
    """
      Leeds,Coat,S,2 Leeds,Shirt,S,2 Leeds,Shirt,L,1 York,Shirt,S,1 York,Shirt,M,2
      York,Shirt,L,2 Bath,Coat,S,2 Bath,Coat,M,1 Hull,Coat,M,1 Hull,Coat,L,2 Hull,Shirt,S,2
      Hull,Shirt,M,2 Hull,Shirt,L,2 Ely,Coat,S,1 Ely,Coat,L,2 Ely,Shirt,S,1
      """,
    "*,*,{per_parcel},0.50",
  )
}

test "scattered stock is gathered for as long as the parcels pay" with scenarios {
  with_tool(() => {
    expected = """
      Parcel  From  To    Styles  Garments   Gain   Cost  Profit
           1  Bath  Hull       2         2  30.88  26.00    4.88
           2  York  Hull       2         2  26.93  26.00    0.93
       Total                             4  57.81  52.00    5.81

      Whole plan: gain 57.81, cost 52.00, profit 5.81
      Broken runs: 9 before, 3 after

      """
    expect run_on(scattered(25), "") == CommandResult { stdout: expected }
    expect run_on(scattered(26), "")
      == CommandResult { stdout: "Found no parcel that would pay for itself.\nBroken runs: 9\n" }
  })
}

test "a run that's too large for any one store is shared out" with scenarios {
  with_tool(() => {
    files = files_of(
      "Tee,10,5,S|M|L,S|M|L",
      """
        Depot,Tee,M,24,0 Leeds,Tee,S,2,0 Leeds,Tee,L,2,0 York,Tee,S,2,0 York,Tee,L,2,0
        Bath,Tee,S,2,0 Bath,Tee,L,2,0
        """,
      """
        Leeds,Tee,S,1 Leeds,Tee,M,1 Leeds,Tee,L,1 York,Tee,S,2 York,Tee,M,2 York,Tee,L,2
        Bath,Tee,S,3 Bath,Tee,M,3 Bath,Tee,L,3
        """,
      "Depot,*,3,1.00",
    )
    expected = """
      Parcel  From   To     Styles  Garments   Gain   Cost  Profit
           1  Depot  Bath        1        11  24.67  14.00   10.67
           2  Depot  York        1         8  17.80  11.00    6.80
           3  Depot  Leeds       1         5  10.87   8.00    2.87
       Total                              24  53.34  33.00   20.34

      Whole plan: gain 62.68, cost 33.00, profit 29.68
      Broken runs: 4 before, 0 after

      """
    expect run_on(files, "") == CommandResult { stdout: expected }
  })
}

test "a store that has sold out of a style can be its keeper" with scenarios {
  with_tool(() => {
    files = files_of(
      "Coat,120,60,S|M|L,S|M|L Shirt,40,20,S|M|L,S|M|L",
      """
        Leeds,Coat,S,2,0 Leeds,Coat,M,2,0 Hull,Coat,L,2,0 Bath,Shirt,S,4,0 Bath,Shirt,M,4,0
        Bath,Shirt,L,4,0 York,Coat,S,0,0
        """,
      "York,Coat,S,3 York,Coat,M,3 York,Coat,L,3 Bath,Shirt,S,9 Bath,Shirt,M,9 Bath,Shirt,L,9",
      "*,York,9.50,0.40 *,Bath,9.50,0.40",
    )
    expected = """
      Parcel  From   To    Styles  Garments    Gain   Cost  Profit
           1  Leeds  York       1         4  148.05  11.10  136.95
           2  Hull   York       1         2   78.60  10.30   68.30
       Total                              6  226.65  21.40  205.25

      Whole plan: gain 226.65, cost 21.40, profit 205.25
      Broken runs: 2 before, 0 after

      """
    expect run_on(files, "") == CommandResult { stdout: expected }
  })
}
