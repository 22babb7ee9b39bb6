// Turns a CSV sheet of amounts per serving, exact or below a limit, into a sheet of the values to
// print.
import ./amounts { Amount }
import ./faults { Fault }
import ./notation { amount_value }
import ./sheet_kinds { Entry }
import ./sheet_layout { bytes_of }
import ./sheet_reader { SheetReader }
import ./sheet_rules { amount_in, are_right, can_declare_row, has_values_for, is_output_for }
import ./sheet_writer { SheetWriter }
import ./tables { Version }

// Returns a row for every row of `sheet`, or fails with Refused and returns none of them.
pub fn declare(version: Version, sheet: Str) -> Text {
  claim succeeds == sheet_rules.is_declarable(version, sheet)
  claim if succeeds { sheet_rules.is_declared(version, sheet, result) }

  var output = SheetWriter.new()
  output.add(["food", "nutrient", "declared", "percent"])
  var reader = SheetReader.of(sheet, :amounts)
  while reader.next() is some(entry) {
    invariant reader.reads(sheet, :amounts)
    invariant if reader.is_refused() {
      not sheet_rules.is_declarable(version, sheet)
    } else {
      are_right(version, reader.done) and has_values_for(version, reader.done, output.rows())
    }

    output.add(declared_row(version, entry)) catch fault { reader.refuse(entry, fault) }
  }

  reader.finish()
  output.into_text()
}

fn declared_row(version: Version, entry: Entry) -> [Text; 4] {
  proved require entry.kind == :amounts
  claim succeeds == can_declare_row(version, entry.row(), amount_value(amount_in(entry.row())))
  claim if succeeds {
    result.size == 4 and is_output_for(version, entry.row(), bytes_of(result))
  }

  amount = Amount.read(entry.amount(), entry.unit()) else fail Fault.invalid_amount(entry.amount())
  proof sheet_rules.has_one_amount(entry.row(), amount.quantity.value(), amount)
  values = version.declare(entry.name(), amount) catch e { fail Fault.missing_rule(e) }
  [entry.food(), entry.name(), values.amount_text(), values.percent_text() else ""]
}
