// labelround TABLES VERSION [AMOUNTS]
import cli
import io
import system
import ../label_rounding {
  Refused, TableError, UnknownVersion, Version, declare_sheet, read_tables,
}
import ./sheet_rules { is_declarable, is_declared }

// Prints the label values for a CSV file of exact amounts, by one version of your tables.
data Options {
  tables: cli.File,    // your rounding tables
  version: Text,       // the version of them to use
  amounts: cli.File?,  // has the columns food, nutrient, amount and unit (default: standard input)
}

Options is cli.Cli {
  tables as "TABLES", version as "VERSION", amounts as "AMOUNTS"
}

const exit_refused: u8 = 1
const exit_unreadable: u8 = 2
const exit_output_lost: u8 = 3

// Whether `output` has the values for the named amounts, by the named version of the named tables.
spec fn is_answer_to(options: Options, output: [u8]) -> Bool {
  any read_tables(text) returned tables {
    was_read_from(options.tables.path(), text)
      and tables.versions.get(options.version) is some(version)
      and declares_input(version, options.amounts?.path(), output)
  }
}

spec fn was_read_from(path: Path, text: Str) -> Bool {
  any io.read_text(named, _) returned contents { named == path and contents == text }
}

// `path` is none for standard input.
spec fn declares_input(version: Version, path: Path?, output: [u8]) -> Bool {
  any io.reader_or_stdin(named) returned input {
    named == path and any io.Reader.read_all(reader, _) returned sheet {
      identical(reader, input)
        and is_declarable(version, sheet)
        and is_declared(version, sheet, output)
    }
  }
}

fn declared_sheet(options: Options) -> Text {
  claim if succeeds { is_answer_to(options, result) }

  tables = read_tables(io.read_text(options.tables.path()))
  version = tables.version(options.version)
  bytes = io.reader_or_stdin(options.amounts?.path()).read_all()
  sheet = bytes.utf8() else fail NotUtf8 {}
  declare_sheet(version, sheet)
}

type NotUtf8 {}

fn report(exit_code: u8, message: Str) -> u8 {
  io.report(exit_code, "labelround: {system.unquoted_line(message)}")
}

fn main() -> u8 {
  // Nothing is printed unless every row has its values.
  claim before io.write_stdout(_) { declare_sheet returned _ }

  // What's printed is the answer to the command line, and it's printed at most once.
  claim before io.write_stdout(output) {
    any cli.read<Options>(_, _, _, _, _) returned options { is_answer_to(options, output) }
  }

  claim io.write_stdout.calls.size <= 1
  claim never uses Stdout except [io.write_stdout, cli.read, cli.report]

  // Apart from --help, which ends the program in cli.read, 0 means that the sheet was written.
  claim result != 0 or io.write_stdout returned _

  options = cli.read<Options>("labelround") catch e { return cli.report(e) }
  output = declared_sheet(options) catch e {
    amounts_name = options.amounts?.text() else "standard input"
    return match e {
      io.Error(error) => report(exit_unreadable, "{error.unquoted()}")
      NotUtf8(_) => report(exit_unreadable, "{amounts_name}: it isn't UTF-8 text")
      TableError(error) => report(exit_refused, "{options.tables.text()}: {error}")
      UnknownVersion(error) => report(exit_refused, "{options.tables.text()}: {error}")
      Refused(refused) => {
        for problem in refused.problems { _ = report(exit_refused, "{amounts_name}: {problem}") }
        exit_refused
      }
    }
  }

  io.write_stdout(output) catch e { return report(exit_output_lost, "output was lost: {e}") }
  0
}
