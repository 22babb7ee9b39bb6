// Turns a CSV sheet of amounts per serving, exact or below a limit, into a sheet of the values to
// print.
import ./amounts { Amount }
import ./entries { Entries }
import ./faults { Fault, entry_message, layout_message }
import ./notation { amount_value }
import ./problems { Problem, Refused }
import ./row_checks { check_names }
import ./sheet_kinds { Entry }
import ./sheet_layout { Row, bytes_of, is_well_formed, lists, rows_of }
import ./sheet_rules { amount_in, are_right, can_declare_row, has_values_for, is_output_for }
import ./sheet_writer { SheetWriter }
import ./tables { Version }

// Returns a row for every row of `sheet`, or fails with Refused and returns none of them.
pub fn declare(version: Version, sheet: Str) -> Text {
  claim succeeds == sheet_rules.is_declarable(version, sheet)
  claim if succeeds { sheet_rules.is_declared(version, sheet, result) }

  var output = SheetWriter.new()
  var problems = List<Problem>(), seen = Set<(Text, Text)>()
  output.add(["food", "nutrient", "declared", "percent"])

  {
    var unread = Entries.of(sheet, :amounts)
    spec var done: List<Row> = []
    spec var has_no_slips = true
    while unread.next() is some(found) {
      invariant (has_no_slips and unread.is_rest_well_formed()) == is_well_formed(sheet, :amounts)

      // No row is skipped or read twice.
      invariant if has_no_slips { done + unread.remaining() == rows_of(sheet, :amounts) }

      invariant every key: (Text, Text) { seen.has(key) == lists(done, key.0, key.1) }
      invariant problems.is_empty() == (has_no_slips and are_right(version, done))
      invariant if problems.is_empty() { has_values_for(version, done, output.rows()) }

      if not found.faults.is_empty() {
        spec has_no_slips = false
        problems.push(Problem { line: found.line, message: layout_message(found.faults) })
      }

      // A row with a slip is listed just once, but a later row can still repeat it.
      entry = found.entry else continue
      spec done += [entry.row()]
      (food, nutrient) = (entry.food(), entry.name())
      is_new = seen.add((food, nutrient))
      if not found.faults.is_empty() { continue }
      {
        check_names(entry, is_repeat: not is_new)
        output.add(declared_row(version, entry))
      } catch fault {
        problems.push(Problem { line: found.line, message: entry_message(entry, fault) })
      }
    }
  } catch problem {
    problems.push(problem)
  }

  prove problems.is_empty() == sheet_rules.is_declarable(version, sheet)
  if not problems.is_empty() { fail Refused { problems } }
  output.into_text()
}

fn declared_row(version: Version, entry: Entry) -> List<Text> {
  proved require entry.kind == :amounts
  claim succeeds == can_declare_row(version, entry.row(), amount_value(amount_in(entry.row())))
  claim if succeeds {
    result.size == 4 and is_output_for(version, entry.row(), bytes_of(result))
  }

  amount = Amount.read(entry.amount(), entry.unit()) else fail Fault.invalid_amount(entry.amount())
  proof sheet_rules.has_one_amount(entry.row(), amount.quantity.value(), amount)
  values = version.declare(entry.name(), amount) catch e { fail Fault.missing_rule(e) }
  [entry.food(), entry.name(), values.amount_text(), values.percent_text() else ""]
}
