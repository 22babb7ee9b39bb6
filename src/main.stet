// labelround TABLES VERSION [AMOUNTS]
import cli
import io
import system
import ../label_rounding { Refused, TableError, UnknownVersion, declare_sheet, read_tables }

// Prints the label values for a CSV file of exact amounts, by one version of your tables.
data Options {
  tables: cli.File,    // your rounding tables
  version: Text,       // the version of them to use
  amounts: cli.File?,  // has the columns food, nutrient, amount and unit (default: standard input)
}

Options is cli.Cli {
  tables as "TABLES", version as "VERSION", amounts as "AMOUNTS"
}

const exit_refused: u8 = 1
const exit_unreadable: u8 = 2
const exit_output_lost: u8 = 3

fn declared_sheet(options: Options) -> Text {
  tables = read_tables(io.read_text(options.tables.path()))
  version = tables.version(options.version)
  bytes = io.reader_or_stdin(options.amounts?.path()).read_all()
  sheet = bytes.utf8() else fail NotUtf8 {}
  declare_sheet(version, sheet)
}

type NotUtf8 {}

fn report(exit_code: u8, message: Str) -> u8 {
  io.report(exit_code, "labelround: {system.unquoted_line(message)}")
}

fn main() -> u8 {
  // Nothing is printed unless every row has its values.
  claim before io.write_stdout(_) { declare_sheet returned _ }

  options = cli.read<Options>("labelround") catch e { return cli.report(e) }
  output = declared_sheet(options) catch e {
    amounts_name = options.amounts?.text() else "standard input"
    return match e {
      io.Error(error) => report(exit_unreadable, "{error.unquoted()}")
      NotUtf8(_) => report(exit_unreadable, "{amounts_name}: it isn't UTF-8 text")
      TableError(error) => report(exit_refused, "{options.tables.text()}: {error}")
      UnknownVersion(error) => report(exit_refused, "{options.tables.text()}: {error}")
      Refused(refused) => {
        for problem in refused.problems { _ = report(exit_refused, "{amounts_name}: {problem}") }
        exit_refused
      }
    }
  }

  io.write_stdout(output) catch e { return report(exit_output_lost, "output was lost: {e}") }
  0
}
