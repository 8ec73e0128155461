// The size-packs command. This is the only module that reads or writes anything.
import cli
import io
import system
import ./input

// Proposes parcels between stores that repair broken size runs.
data Options {
  folder: cli.File,  // the folder with styles.csv, stock.csv, sales.csv and costs.csv
}

Options is cli.Cli { folder as "FOLDER" }

fn read_files(folder: Path) -> input.Files {
  input.Files {
    styles: io.read_text("{folder}/styles.csv"),
    stock: io.read_text("{folder}/stock.csv"),
    sales: io.read_text("{folder}/sales.csv"),
    costs: io.read_text("{folder}/costs.csv"),
  }
}

fn report_error(exit_code: u8, message: Str) -> u8 {
  io.report(exit_code, "size-packs: {system.unquoted_line(message)}")
}

fn main() -> u8 {
  options = cli.read<Options>("size-packs") catch e { return cli.report(e) }
  files = read_files(options.folder.path()) catch e { return report_error(2, "{e}") }
  chain = input.parse(files) catch e { return report_error(1, "{e.file}: {e.message}") }
  Console.print("Broken runs: {chain.broken_runs()}")
  0
}
