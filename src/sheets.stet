// Turns a CSV sheet of exact amounts into a sheet of the values to print.
import csv
import ./entries { Entries, Entry, MissingColumn }
import ./exact { Fraction }
import ./nutrients { Amount }
import ./sheet_layout { Row, is_well_formed, rows_of }
import ./sheet_rules { are_right, has_rules_for, has_values_for, is_output_for, lists }
import ./sheet_writer { SheetWriter, bytes_of }
import ./tables { Version }

pub data Problem { line: Int, message: Text }

pub Problem is Shown {
  fn text(self) -> Text { "line {@line}: {@message}" }
}

// Every row that's wrong, in order. A wrong header, a stray quote or a lone CR is the last one,
// since the rows after it can't be read.
pub data Refused { problems: List<Problem> }

// Returns a row for every row of `sheet`, or fails with Refused and returns none of them.
pub fn declare(version: Version, sheet: Str) -> Text {
  claim succeeds == sheet_rules.is_declarable(version, sheet)
  claim if succeeds { sheet_rules.is_declared(version, sheet, result) }

  var output = SheetWriter.new()
  var problems = List<Problem>(), seen = Set<(Text, Text)>()
  output.add(["food", "nutrient", "declared", "percent"])

  {
    var unread = Entries.of(sheet)
    spec var done: List<Row> = []
    spec var are_rows_full = true
    while unread.next() is some(found) {
      invariant (are_rows_full and unread.is_rest_well_formed()) == is_well_formed(sheet)

      // No row is skipped or read twice.
      invariant if are_rows_full { done + unread.remaining() == rows_of(sheet) }
      invariant every key: (Text, Text) { seen.has(key) == lists(done, key.0, key.1) }
      invariant problems.is_empty() == (are_rows_full and are_right(version, done))
      invariant if problems.is_empty() { has_values_for(version, done, output.rows()) }

      entry = match found {
        :entry(entry) => entry
        :wrong_cell_count(line) => {
          spec are_rows_full = false
          problems.push(csv_problem(line, :wrong_cell_count))
          continue
        }
      }

      spec done += [entry.row()]
      is_new = seen.add((entry.food, entry.nutrient))
      {
        if not is_new { fail BadEntry.repeated }
        output.add(declared_row(version, entry))
      } catch e {
        problems.push(Problem { line: entry.line, message: "{entry.nutrient}: {e}" })
      }
    }
  } catch e {
    problems.push(match e {
      MissingColumn(column) => Problem {
        line: column.line,
        message: "there's no {column.name} column",
      }
      csv.ParseError(error) => csv_problem(error.line, error.kind)
    })
  }

  prove problems.is_empty() == sheet_rules.is_declarable(version, sheet)
  if not problems.is_empty() { fail Refused { problems } }
  output.into_text()
}

fn csv_problem(line: Int, kind: csv.ErrorKind) -> Problem {
  Problem { line, message: "{kind.message()}" }
}

type BadEntry = repeated | not_a_number(Text)

BadEntry is Shown {
  fn text(self) -> Text {
    match self {
      :repeated => "this food already has an amount for it"
      :not_a_number(text) => "expected an amount such as 2.5 or 10/3, but found \"{text}\""
    }
  }
}

fn declared_row(version: Version, entry: Entry) -> List<Text> {
  claim succeeds == has_rules_for(version, entry.row())
  claim if succeeds {
    result.size == 4 and is_output_for(version, entry.row(), bytes_of(result))
  }

  quantity = Fraction.read(entry.amount) else fail BadEntry.not_a_number(entry.amount)
  amount = Amount { quantity, unit: entry.unit }
  proof sheet_rules.has_one_amount(entry.row(), amount)
  values = version.declare(entry.nutrient, amount)
  [entry.food, entry.nutrient, values.amount_text(), values.percent_text() else ""]
}
