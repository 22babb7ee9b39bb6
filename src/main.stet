// labelround [--portions FILE] TABLES VERSION [AMOUNTS]
import cli
import io
import system
import ../label_rounding {
  Refused, TableError, UnknownVersion, Version, Portions, declare_portions, declare_sheet,
  read_portions, read_tables,
}
import ./lab_rules
import ./portion_rules
import ./sheet_rules

// Prints the label values for a CSV file of exact amounts, by one version of your tables.
data Options {
  tables: cli.File,     // your rounding tables
  version: Text,        // the version of them to use
  amounts: cli.File?,   // has the columns food, nutrient, amount and unit (default: standard input)
  portions: cli.File?,  // has the columns food, portion and size, and then AMOUNTS needs per too
}

Options is cli.Cli {
  tables as "TABLES", version as "VERSION", amounts as "AMOUNTS", portions as "--portions FILE"
}

const exit_refused: u8 = 1
const exit_unreadable: u8 = 2
const exit_output_lost: u8 = 3

// Whether `output` has the values for the named amounts, by the named version of the named tables.
spec fn is_answer_to(options: Options, output: [u8]) -> Bool {
  any read_tables(text) returned tables {
    was_read_from(options.tables.path(), text)
      and tables.versions.get(options.version) is some(version)
      and declares_input(version, options, output)
  }
}

spec fn was_read_from(path: Path, text: Str) -> Bool {
  any io.read_text(named, _) returned contents { named == path and contents == text }
}

spec fn declares_input(version: Version, options: Options, output: [u8]) -> Bool {
  any io.reader_or_stdin(named) returned input {
    named == options.amounts?.path() and any io.Reader.read_all(reader, _) returned sheet {
      identical(reader, input)
        and if options.portions is some(file) {
          declares_portions(version, file.path(), sheet, output)
        } else {
          sheet_rules.is_declarable(version, sheet)
            and sheet_rules.is_declared(version, sheet, output)
        }
    }
  }
}

spec fn declares_portions(version: Version, path: Path, sheet: [u8], output: [u8]) -> Bool {
  any read_portions(text) returned portions {
    was_read_from(path, text)
      and portion_rules.is_read_as(text, portions.list)
      and lab_rules.is_declarable(version, portions.list, sheet)
      and lab_rules.is_declared(version, portions.list, sheet, output)
  }
}

fn declared_sheet(options: Options) -> Text {
  claim if succeeds { is_answer_to(options, result) }

  tables = read_tables(io.read_text(options.tables.path()))
  version = tables.version(options.version)
  portions = if options.portions is some(file) { portions_in(file) } else { none }
  bytes = io.reader_or_stdin(options.amounts?.path()).read_all()
  sheet = bytes.utf8() else fail NotUtf8 {}
  if portions is some(given) {
    declare_portions(version, given, sheet)
  } else {
    declare_sheet(version, sheet)
  }
}

fn portions_in(file: cli.File) -> Portions {
  read_portions(io.read_text(file.path())) catch Refused(refused) {
    fail WrongPortions { file_name: file.text(), refused }
  }
}

type WrongPortions { file_name: Text, refused: Refused }
type NotUtf8 {}

fn report(exit_code: u8, message: Str) -> u8 {
  io.report(exit_code, "labelround: {system.unquoted_line(message)}")
}

fn report_rows(file_name: Str, refused: Refused) -> u8 {
  for problem in refused.problems { _ = report(exit_refused, "{file_name}: {problem}") }
  exit_refused
}

fn main() -> u8 {
  // Nothing is printed unless every row has its values.
  claim before io.write_stdout(_) { declare_sheet returned _ or declare_portions returned _ }

  // What's printed is the answer to the command line, and it's printed at most once.
  claim before io.write_stdout(output) {
    any cli.read<Options>(_, _, _, _, _) returned options { is_answer_to(options, output) }
  }

  claim io.write_stdout.calls.size <= 1
  claim never uses Stdout except [io.write_stdout, cli.read, cli.report]

  // Apart from --help, which ends the program in cli.read, 0 means that the sheet was written.
  claim result != 0 or io.write_stdout returned _

  options = cli.read<Options>("labelround") catch e { return cli.report(e) }
  output = declared_sheet(options) catch e {
    amounts_name = options.amounts?.text() else "standard input"
    return match e {
      io.Error(error) => report(exit_unreadable, "{error.unquoted()}")
      NotUtf8(_) => report(exit_unreadable, "{amounts_name}: it isn't UTF-8 text")
      TableError(error) => report(exit_refused, "{options.tables.text()}: {error}")
      UnknownVersion(error) => report(exit_refused, "{options.tables.text()}: {error}")
      WrongPortions(wrong) => report_rows(wrong.file_name, wrong.refused)
      Refused(refused) => report_rows(amounts_name, refused)
    }
  }

  io.write_stdout(output) catch e { return report(exit_output_lost, "output was lost: {e}") }
  0
}
