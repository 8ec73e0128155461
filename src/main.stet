// The size-packs command. This is the only module that reads or writes anything.
import cli
import file_trees
import io
import system
import ./chain { Chain, Money }
import ./demand { Percent, Season, Weeks }
import ./documents { Document }
import ./limits { Limits }
import ./report
import ./fitting/fitting
import ./input/arguments { Amount, ParcelNumbers }
import ./input/input
import ./search/proposal
import ./striking/striking

// Nothing is written but by the call that saves a whole folder, and the writer that it lends.
claim never uses files except [
  files.read,
  file_trees.save_tree_with,
  file_trees.TreeWriter.add_folder,
  file_trees.TreeWriter.add_file,
]

type ParcelLimit = Int where it >= 1

// Proposes parcels between stores that repair broken size runs.
data Options {
  folder: cli.File,             // the folder with styles.csv, stock.csv, sales.csv and costs.csv
  sales_weeks: Weeks,           // how many weeks sales.csv covers
  weeks_left: Weeks,            // how many weeks remain until the clearance sale
  out: cli.File?,               // a new folder for the pick lists. Without it, nothing is written
  max_parcels: ParcelLimit?,    // propose no more parcels than this
  min_profit: Amount?,          // propose no parcel that makes less than this
  limits: cli.File?,            // a CSV file of what each store can send and hold
  strike: List<ParcelNumbers>,  // take these parcels out of the plan, as in 2,5
  broken_pace: Percent = 50,    // how fast a broken run sells, as a percentage of a presentable one
}

Options is cli.Cli {
  folder as "FOLDER",
  out as "--out PLAN",
  min_profit as "--min-profit AMOUNT",
  limits as "--limits FILE",
  strike as "--strike NUMBERS"
}

fn read_files(folder: Path) -> input.Files {
  input.Files {
    styles: io.read_text("{folder}/styles.csv"),
    stock: io.read_text("{folder}/stock.csv"),
    sales: io.read_text("{folder}/sales.csv"),
    costs: io.read_text("{folder}/costs.csv"),
  }
}

// Like the other files, it's known by its name alone.
data LimitsFile { name: Text, text: Text }

fn read_limits(given: cli.File?) -> LimitsFile? {
  file = try given
  (before, after) = file.text().cut_last('/')
  LimitsFile { name: after else before, text: io.read_text(file.path()) }
}

fn parse_limits(chain: Chain, given: LimitsFile?) -> List<Limits> {
  file = given else return chain.stores.map(_ => Limits {})
  input.parse_limits(chain, file.name, file.text)
}

// The folder appears whole or not at all. It never replaces one, since stores may be working from
// an earlier plan.
fn tree_options() -> system.TreeOptions {
  system.TreeOptions {
    max_total_bytes: Size.largest(),
    max_entries: Size.largest(),
    mode: 0o666,
    allow_empty_target: true,
  }
}

fn save(folder: Path, contents: [Document]) {
  file_trees.save_tree_with(folder, tree_options(), (edit tree) => {
    tree.add_folder(documents.pick_list_folder)
    for document in contents {
      tree.add_file(document.name, fill: add => add(document.text))
    }
  })
}

type CalledOff {}

// Fails as `save` would if it couldn't use this place. It begins a save and calls it off, which
// leaves nothing behind.
fn check_place(folder: Path) {
  file_trees.save_tree_with(folder, tree_options(), (edit _tree) => {
    fail CalledOff {}
  }) catch CalledOff(_) {}
}

fn report_error(exit_code: u8, message: Str) -> u8 {
  io.report(exit_code, "size-packs: {system.unquoted_line(message)}")
}

fn report_invalid(invalid: input.Invalid) -> u8 {
  report_error(1, "{invalid.file}: {invalid.message}")
}

fn main() -> u8 {
  options = cli.read<Options>("size-packs") catch e { return cli.report(e) }
  files = read_files(options.folder.path()) catch e { return report_error(2, "{e}") }
  limits_file = read_limits(options.limits) catch e { return report_error(2, "{e}") }
  chain = input.parse(files) catch e { return report_invalid(e) }
  limits = parse_limits(chain, limits_file) catch e { return report_invalid(e) }
  if options.out is some(out) {
    check_place(out.path()) catch e { return report_error(3, "can't write the plan: {e}") }
  }

  season = Season {
    sales_weeks: options.sales_weeks,
    weeks_left: options.weeks_left,
    broken_pace: options.broken_pace,
  }

  unlimited = proposal.propose(chain, season, options.max_parcels, options.min_profit?.price else 0)
  profit_without_limits = options.limits.map(_ => unlimited.whole_profit())
  var proposed = fitting.within_limits(chain, season, options.max_parcels, limits, unlimited)
  var profit_before_striking: Money? = none
  if not options.strike.is_empty() {
    numbers = arguments.parcel_numbers(options.strike, proposed.parcels.size) catch e {
      return report_error(2, "the plan has no parcel {e.numeral}")
    }

    profit_before_striking = proposed.whole_profit()
    proposed = striking.strike(chain, season, limits, proposed, numbers)
  }

  if options.out is some(out) {
    save(out.path(), documents.for_plan(chain, proposed, limits)) catch e {
      return report_error(3, "can't write the plan: {e}")
    }
  }

  summary = report.summary(chain, proposed, profit_before_striking, profit_without_limits)
  io.write_stdout(summary) catch e { return report_error(3, "the summary is incomplete: {e}") }

  0
}
