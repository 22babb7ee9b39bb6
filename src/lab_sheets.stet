// Turns a CSV sheet of lab results into the values to print for each portion.
import ./entries { Entries, Entry }
import ./exact { Fraction }
import ./lab_rules { are_right, has_labels, is_label, is_line, lab_headings, suits_portions }
import ./nutrients { Amount }
import ./portions { Portions }
import ./problems { BadEntry, Problem, Refused }
import ./sheet_layout { Row, bytes_of, is_well_formed, lists, rows_of }
import ./sheet_writer { SheetWriter }
import ./tables { Version }

// One portion's rows of the output.
type Label = List<List<Text>>

// Returns each portion's values for the rows of its food, or fails with Refused and returns none.
pub fn declare(version: Version, portions: Portions, sheet: Str) -> Text {
  claim succeeds == lab_rules.is_declarable(version, portions.list, sheet)
  claim if succeeds { lab_rules.is_declared(version, portions.list, sheet, result) }

  labels = labels_from(version, portions, sheet)
  var output = SheetWriter.new()
  output.add(["food", "portion", "nutrient", "declared", "percent"])
  for label in labels {
    for cells in label { output.add(cells) }
  }

  output.into_text()
}

fn labels_from(version: Version, portions: Portions, sheet: Str) -> List<Label> {
  var labels = List.filled(portions.list.size, List<List<Text>>())
  var problems = List<Problem>(), seen = Set<(Text, Text)>()

  {
    var unread = Entries.of(sheet, ["food", "nutrient", "amount", "unit", "per"])
    while unread.next() is some(found) {
      if not found.slips.is_empty() { problems.push(found.slips_problem()) }

      // A row with a slip is listed just once, but a later row can still repeat it.
      entry = found.entry else continue
      (food, nutrient) = (entry.cells[0], entry.cells[1])
      is_new = seen.add((food, nutrient))
      if not found.slips.is_empty() { continue }
      {
        if not is_new { fail BadEntry.repeated }
        add_to_labels(edit labels, version, portions, entry)
      } catch e {
        problems.push(Problem { line: found.line, message: "{nutrient}: {e}" })
      }
    }
  } catch problem {
    problems.push(problem)
  }

  if not problems.is_empty() { fail Refused { problems } }
  labels
}

// Adds a line to the label of each portion of the entry's food.
fn add_to_labels(edit labels: List<Label>, version: Version, portions: Portions, entry: Entry) {
  [food, nutrient, number, unit, per_text] =
    entry.cells else panic("an entry has a cell for each column")
  quantity = Fraction.read(number) else fail BadEntry.not_a_number(number)
  amount = Amount { quantity, unit }
  positions = portions.positions_of(food) else fail BadEntry.no_portion(food)
  per = portions.read_size(food, per_text) else fail BadEntry.not_a_size(per_text)
  for at in positions {
    portion = portions.list[at]
    values = version.declare(nutrient, amount.in_portion(per, portion.size)) catch e {
      fail BadEntry.in_portion(portion.name, "{e}")
    }

    labels[at].push([
      food,
      portion.name,
      nutrient,
      values.amount_text(),
      values.percent_text() else "",
    ])
  }
}
