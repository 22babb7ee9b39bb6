// Turns a CSV sheet of exact amounts into a sheet of the values to print.
import csv
import ./entries { Entries, Entry, MissingColumn }
import ./exact { Fraction }
import ./nutrients { Amount }
import ./tables { Version }

pub data Problem { line: Int, message: Text }

pub Problem is Shown {
  fn text(self) -> Text { "line {@line}: {@message}" }
}

// Every row that's wrong, in order. A mistake in the CSV itself is the last one, since the rows
// after it can't be told apart.
pub data Refused { problems: List<Problem> }

// Returns a row for every row of `sheet`, or fails with Refused and returns none of them.
pub fn declare(version: Version, sheet: Str) -> Text {
  var output = csv.Writer.for_programs(',', line_ending: :lf)
  var problems = List<Problem>(), seen = Set<(Text, Text)>()
  output.write_row(["food", "nutrient", "declared", "percent"])

  {
    var unread = Entries.of(sheet)
    while unread.next() is some(entry) {
      is_new = seen.add((entry.food, entry.nutrient))
      {
        if not is_new { fail BadEntry.repeated }
        output.write_row(declared_row(version, entry))
      } catch e {
        problems.push(Problem { line: entry.line, message: "{entry.nutrient}: {e}" })
      }
    }
  } catch e {
    problems.push(match e {
      MissingColumn(column) => Problem {
        line: column.line,
        message: "there's no {column.name} column",
      }
      csv.ParseError(error) => Problem { line: error.line, message: "{error.kind.message()}" }
    })
  }

  if not problems.is_empty() { fail Refused { problems } }
  output.take_text()
}

type BadEntry = repeated | not_a_number(Text)

BadEntry is Shown {
  fn text(self) -> Text {
    match self {
      :repeated => "this food already has an amount for it"
      :not_a_number(text) => "expected an amount such as 2.5 or 10/3, but found \"{text}\""
    }
  }
}

fn declared_row(version: Version, entry: Entry) -> List<Text> {
  quantity = Fraction.read(entry.amount) else fail BadEntry.not_a_number(entry.amount)
  values = version.declare(entry.nutrient, Amount { quantity, unit: entry.unit })
  [entry.food, entry.nutrient, values.amount_text(), values.percent_text() else ""]
}
