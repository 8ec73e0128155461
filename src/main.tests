// These tests run the real main on a simulated machine, and so do those in commands/.
import server/scenarios { CommandResult, run_command, write_file }
import ./helpers

fn rows_in(text: Str) -> Text { text.words().map(row => "{row}\n").join("") }

// Returns a chain's files, given their rows with a space or a line break between each two.
pub fn files_of(styles: Str, stock: Str, sales: Str, costs: Str) -> input.Files {
  helpers.files(rows_in(styles), rows_in(stock), rows_in(sales), rows_in(costs))
}

// The chain that's in the folder "in" when a test begins.
pub const tees = files_of(
  "Tee,30,10,S|L,S|L",
  "Leeds,Tee,S,5,1 York,Tee,L,4,0",
  "Leeds,Tee,S,1 York,Tee,L,3",
  "*,*,6.50,0.25",
)

pub fn with_tool(scene: fn()) {
  files: List<(Str, [u8])> = [
    ("in/styles.csv", tees.styles),
    ("in/stock.csv", tees.stock),
    ("in/sales.csv", tees.sales),
    ("in/costs.csv", tees.costs),
  ]
  scenarios.run(main, autostart: false, files: files, scene)
}

pub const weeks = "--sales-weeks 4 --weeks-left 4"

pub const summary = """
  Parcel  From   To    Styles  Garments   Gain  Cost  Profit
       1  Leeds  York       1         4  58.45  7.50   50.95
   Total                              4  58.45  7.50   50.95

  Whole plan: gain 58.45, cost 7.50, profit 50.95
  Broken runs: 2 before, 0 after

  """

// Runs the command on another chain.
pub fn run_on(files: input.Files, options: Str) -> CommandResult {
  write_file("in/styles.csv", files.styles)
  write_file("in/stock.csv", files.stock)
  write_file("in/sales.csv", files.sales)
  write_file("in/costs.csv", files.costs)
  run_command("in --sales-weeks 4 --weeks-left 8 {options}".trim())
}

pub fn run_limited(files: input.Files, limits: Str, options: Str = "") -> CommandResult {
  write_file("limits.csv", "store,max_parcels,max_garments,room\n{limits}\n")
  run_on(files, "--limits limits.csv {options}")
}

pub const workload_heading = "\u{feff}store,parcels_out,garments_out,parcels_in,garments_in,change,"
  + "max_parcels,max_garments,room\r\n"

test "prints the parcels" with scenarios {
  with_tool(() => {
    expect run_command("in {weeks}") == CommandResult { stdout: summary }
  })
}

test "a least profit has the form and limits of a cost" with scenarios {
  with_tool(() => {
    (amount, is_valid) = each([
      ("0", true),
      ("2.5", true),
      ("2.500", true),
      (".5", true),
      ("+3", true),
      ("1e2", false),
      ("1e-2", true),
      ("100000000", true),
      ("100000000.01", false),
      ("-0.01", false),
      ("2.505", false),
      ("1,000", false),
      ("$5", false),
      ("nan", false),
      ("1e30", false),
      ("", false),
    ])

    result = run_command("in {weeks} --min-profit={amount}")
    expect result.exit_code == if is_valid { 0 } else { 2 }
    expect is_valid or (result.stdout == "" and result.stderr.contains("--min-profit"))

    write_file("in/costs.csv", "{tees.costs}York,Leeds,\"{amount}\",0\n")
    expect run_command("in {weeks}").exit_code == if is_valid { 0 } else { 1 }
  })
}

test "says so when no parcel would pay" with scenarios {
  with_tool(() => {
    write_file("in/costs.csv", "from,to,per_parcel,per_garment\n*,*,500,0\n")
    expect run_command(each("in {weeks}", "in {weeks} --min-profit 0"))
      == CommandResult { stdout: "Found no parcel that would pay for itself.\nBroken runs: 2\n" }
  })
}

test "refuses a season that makes no sense" with scenarios {
  with_tool(() => {
    options = each("--weeks-left 4", "--sales-weeks 0 --weeks-left 4", "{weeks} --broken-pace 101")
    expect run_command("in {options}").exit_code == 2
  })
}

test "a mistake in a file exits with 1, and a missing file with 2" with scenarios {
  with_tool(() => {
    write_file("in/stock.csv", "{tees.stock}Hull,Tee,S,1,2\n")
    expect run_command("in {weeks}") == CommandResult {
      exit_code: 1,
      stderr: "size-packs: stock.csv: more is reserved than is on hand, on line 4\n",
    }

    expect run_command("x {weeks}") == CommandResult {
      exit_code: 2,
      stderr: "size-packs: \"x/styles.csv\": no such file or folder\n",
    }
  })
}
