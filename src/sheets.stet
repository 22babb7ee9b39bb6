// Turns a CSV sheet of exact amounts into a sheet of the values to print.
import csv
import ./exact { Fraction }
import ./nutrients { Amount }
import ./tables { Version }

pub data Problem { line: Int, message: Text }

pub Problem is Shown {
  fn text(self) -> Text { "line {@line}: {@message}" }
}

// Every row that's wrong, in order. A mistake in the CSV itself is the last one, since the rows
// after it can't be told apart.
pub data Refused { problems: List<Problem> }

data Entry { food: Text, nutrient: Text, amount: Text, unit: Text }

// Returns a row for every row of `sheet`, or fails with Refused and returns none of them.
pub fn declare(version: Version, sheet: Str) -> Text {
  var output = csv.Writer.for_programs(',', line_ending: :lf)
  var problems = List<Problem>(), seen = Set<(Text, Text)>()
  output.write_row(["food", "nutrient", "declared", "percent"])

  for_each_entry(sheet, (line, entry) => {
    is_new = seen.add((entry.food, entry.nutrient))
    {
      if not is_new { fail BadEntry.repeated }
      output.write_row(declared_row(version, entry))
    } catch e {
      problems.push(Problem { line, message: "{entry.nutrient}: {e}" })
    }
  }) catch e {
    problems.push(match e {
      Problem(problem) => problem
      csv.ParseError(error) => Problem { line: error.line, message: "{error.kind.message()}" }
    })
  }

  if not problems.is_empty() { fail Refused { problems } }
  output.take_text()
}

type BadEntry = repeated | not_a_number(Text)

BadEntry is Shown {
  fn text(self) -> Text {
    match self {
      :repeated => "this food already has an amount for it"
      :not_a_number(text) => "expected an amount such as 2.5 or 10/3, but found \"{text}\""
    }
  }
}

fn declared_row(version: Version, entry: Entry) -> List<Text> {
  quantity = Fraction.read(entry.amount) else fail BadEntry.not_a_number(entry.amount)
  values = version.declare(entry.nutrient, Amount { quantity, unit: entry.unit })
  [entry.food, entry.nutrient, values.amount_text(), values.percent_text() else ""]
}

// Skips rows of empty cells, which spreadsheets save for their blank lines.
fn for_each_entry(sheet: Str, handle: fn(Int, Entry)) {
  var reader = csv.named_reader(sheet, ',')
  reader.rename_columns(name => name.trim().lower_ascii())
  food = column(reader, "food")
  nutrient = column(reader, "nutrient")
  amount = column(reader, "amount")
  unit = column(reader, "unit")

  while reader.next() {
    cells = reader.row.map(cell => cell.trim())
    if cells.all(cell => cell.is_empty()) { continue }
    entry = Entry {
      food: cells[food],
      nutrient: cells[nutrient],
      amount: cells[amount],
      unit: cells[unit],
    }

    handle(reader.line, entry)
  }
}

fn column(reader: csv.Reader, name: Str) -> Int {
  reader.names.find(name)
    else fail Problem { line: reader.line, message: "there's no {name} column" }
}
