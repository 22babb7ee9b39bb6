// Turns a CSV sheet of exact amounts into a sheet of the values to print.
import csv
import printf
import ./entries { Entries, Entry, MissingColumn }
import ./exact { Fraction }
import ./nutrients { Amount }
import ./sheet_layout { Row, is_well_formed, rows_of }
import ./sheet_rules { are_right, has_rules_for, has_values_for, is_output_for, lists }
import ./sheet_writer { SheetWriter, bytes_of }
import ./tables { Version }

pub data Problem { line: Int, message: Text }

pub Problem is Shown {
  fn text(self) -> Text { "line {@line}: {@message}" }
}

// Every row that's wrong, in order. A wrong header, a stray quote or a lone CR is the last one,
// since the rows after it can't be read.
pub data Refused { problems: List<Problem> }

pub Refused is Shown {
  // A message may quote a cell that has a line break in it.
  fn text(self) -> Text {
    @problems.map(problem => printf.replace_control_chars("{problem}")).join("\n")
  }
}

// Returns a row for every row of `sheet`, or fails with Refused and returns none of them.
pub fn declare(version: Version, sheet: Str) -> Text {
  claim succeeds == sheet_rules.is_declarable(version, sheet)
  claim if succeeds { sheet_rules.is_declared(version, sheet, result) }

  var output = SheetWriter.new()
  var problems = List<Problem>(), seen = Set<(Text, Text)>()
  output.add(["food", "nutrient", "declared", "percent"])

  {
    var unread = Entries.of(sheet)
    spec var done: List<Row> = []
    spec var has_no_slips = true
    while unread.next() is some(found) {
      invariant (has_no_slips and unread.is_rest_well_formed()) == is_well_formed(sheet)

      // No row is skipped or read twice.
      invariant if has_no_slips { done + unread.remaining() == rows_of(sheet) }
      invariant every key: (Text, Text) { seen.has(key) == lists(done, key.0, key.1) }
      invariant problems.is_empty() == (has_no_slips and are_right(version, done))
      invariant if problems.is_empty() { has_values_for(version, done, output.rows()) }

      if not found.slips.is_empty() {
        spec has_no_slips = false
        problems.push(Problem {
          line: found.line,
          message: found.slips.map(slip => "{slip}").join("; "),
        })
      }

      // A row with a slip is listed just once, but a later row can still repeat it.
      entry = found.entry else continue
      spec done += [entry.row()]
      is_new = seen.add((entry.food, entry.nutrient))
      if not found.slips.is_empty() { continue }
      {
        if not is_new { fail BadEntry.repeated }
        output.add(declared_row(version, entry))
      } catch e {
        problems.push(Problem { line: found.line, message: "{entry.nutrient}: {e}" })
      }
    }
  } catch e {
    problems.push(match e {
      MissingColumn(column) => Problem {
        line: column.line,
        message: "there's no {column.name} column",
      }
      csv.ParseError(error) => Problem { line: error.line, message: "{error.kind.message()}" }
    })
  }

  prove problems.is_empty() == sheet_rules.is_declarable(version, sheet)
  if not problems.is_empty() { fail Refused { problems } }
  output.into_text()
}

type BadEntry = repeated | not_a_number(Text)

BadEntry is Shown {
  fn text(self) -> Text {
    match self {
      :repeated => "this food already has an amount for it"
      :not_a_number(text) => "expected an amount such as 2.5 or 10/3, but found \"{text}\""
    }
  }
}

fn declared_row(version: Version, entry: Entry) -> List<Text> {
  claim succeeds == has_rules_for(version, entry.row())
  claim if succeeds {
    result.size == 4 and is_output_for(version, entry.row(), bytes_of(result))
  }

  quantity = Fraction.read(entry.amount) else fail BadEntry.not_a_number(entry.amount)
  amount = Amount { quantity, unit: entry.unit }
  proof sheet_rules.has_one_amount(entry.row(), amount)
  values = version.declare(entry.nutrient, amount)
  [entry.food, entry.nutrient, values.amount_text(), values.percent_text() else ""]
}
