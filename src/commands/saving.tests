// Runs the command with --out.
import sim
import server/scenarios {
  CommandResult, check_all_or_nothing, check_concurrent, read_file, run_command, write_file,
}
import ../main { summary, tees, weeks, with_tool, workload_heading }

const pick_list = """
  Parcel 1
  From: Leeds
  To:   York

       Style  Size  Pick
  [ ]  Tee    S        4  leave the 1 reserved

  4 garments. Never send one that a customer has reserved.
  Expected gain 58.45, cost 7.50

  """

test "writes the plan's folder" with scenarios {
  with_tool(() => {
    expect run_command("in {weeks} --out plan") == CommandResult { stdout: summary }
    expect read_file("plan/pick-lists/Leeds_to_York_1.txt") == pick_list
    expect read_file("plan/picks.csv")
      == "parcel,from,to,style,size,quantity\n1,Leeds,York,Tee,S,4\n"
    expect read_file("plan/parcels.csv")
      == "\u{feff}parcel,from,to,styles,garments,expected_gain,cost,profit\r\n"
        + "1,Leeds,York,1,4,58.45,7.50,50.95\r\n"
    expect read_file("plan/decisions.csv")
      == "\u{feff}style,store,decision,before,after\r\n"
        + "Tee,Leeds,give up,size S: 4,\r\nTee,York,keep,size L: 4,\"size S: 4, L: 4\"\r\n"
    expect read_file("plan/workload.csv")
      == "{workload_heading}Leeds,1,4,0,0,-4,,,\r\nYork,0,0,1,4,4,,,\r\n"
    expect read_file("plan/stock-after.csv")
      == "store,style,size,on_hand,reserved\nLeeds,Tee,S,1,1\nYork,Tee,S,4,0\nYork,Tee,L,4,0\n"
  })
}

test "stock-after.csv can be the next run's stock.csv, even if a store has nothing" with scenarios {
  with_tool(() => {
    write_file("in/stock.csv", "{tees.stock}Hull,Tee,L,0,0\n")
    write_file("in/costs.csv", "{tees.costs}*,Hull,9,0\n")
    expect run_command("in {weeks} --out plan").exit_code == 0

    write_file("in/stock.csv", read_file("plan/stock-after.csv") else panic("it was written"))
    expect run_command("in {weeks}")
      == CommandResult { stdout: "Found no parcel that would pay for itself.\nBroken runs: 0\n" }
  })
}

test "a store's name can't choose a file or run as a formula" with scenarios {
  with_tool(() => {
    write_file("in/stock.csv", tees.stock.replace("Leeds", "=../Málaga"))
    write_file("in/sales.csv", tees.sales.replace("Leeds", "=../Málaga"))
    expect run_command("in {weeks} --out plan").exit_code == 0
    expect read_file("plan/pick-lists/----Málaga_to_York_1.txt") is not none
    expect read_file("plan/parcels.csv")?.contains("'=../Málaga") == true
    expect read_file("plan/workload.csv")?.contains("'=../Málaga") == true
  })
}

test "a name with a line break can't add a line to a pick list" with scenarios {
  with_tool(() => {
    for (file, text) in [("styles", tees.styles), ("stock", tees.stock), ("sales", tees.sales)] {
      write_file("in/{file}.csv", text.replace("Tee", "\"T\ne\"").replace("Leeds", "\"Le\nds\""))
    }

    expect run_command("in {weeks} --out plan").exit_code == 0
    expect read_file("plan/pick-lists/Le-ds_to_York_1.txt")
      == pick_list.replace("Tee", "T\u{fffd}e").replace("Leeds", "Le\u{fffd}ds")
  })
}

test "never writes over the input or an earlier plan" with scenarios {
  with_tool(() => {
    expect run_command("in {weeks} --out in").exit_code == 3
    expect read_file("in/stock.csv") == tees.stock

    expect run_command("in {weeks} --out plan").exit_code == 0
    expect run_command("in {weeks} --broken-pace 20 --out plan") == CommandResult {
      exit_code: 3,
      stderr: "size-packs: can't write the plan: it already exists\n",
    }

    expect read_file("plan/pick-lists/Leeds_to_York_1.txt") == pick_list
  })
}

test "a mistake in a file is reported before a bad --out" with scenarios {
  with_tool(() => {
    expect run_command("x {weeks} --out in").exit_code == 2
    write_file("in/costs.csv", "{tees.costs}*,Yrok,5,0\n")
    expect run_command("in {weeks} --out in").exit_code == 1
  })
}

test "a folder that's filled at any point of a run is refused, and left untouched" with scenarios {
  with_tool(() => {
    operation = each(1..=200)
    (result, was_first) = sim.pause_at_file_operation(
      operation,
      1m,
      () => run_command("in {weeks} --out plan"),
      _ => {
        is_first = read_file("plan/picks.csv") is none
        write_file("plan/note.txt", "mine")
        is_first
      },
    )

    if operation == 200 { expect was_first is none }  // So no operation was left out.
    if was_first == true {
      expect result == CommandResult {
        exit_code: 3,
        stderr: "size-packs: can't write the plan: it already exists\n",
      }

      expect read_file("plan/note.txt") == "mine" and read_file("plan/picks.csv") is none
    } else {
      expect result == CommandResult { stdout: summary }
    }
  })
}

test "of two runs that race for one folder, just one writes its plan" with scenarios {
  with_tool(() => {
    check_concurrent("in {weeks} --out plan", "in {weeks} --broken-pace 20 --out plan")
  })
}

test "whatever fails, the plan is written whole or not at all" with scenarios {
  with_tool(() => check_all_or_nothing("in {weeks} --out plan"))
}
