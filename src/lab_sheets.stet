// Turns a CSV sheet of lab results into the values to print for each portion.
import ./amounts { Amount }
import ./faults { Fault }
import ./lab_rules { are_right, has_labels, is_label, is_line, per_in, quantity_in, suits_portions }
import ./portions { Portion, Portions }
import ./sheet_kinds { Entry }
import ./sheet_layout { Row, bytes_of, rows_of }
import ./sheet_reader { SheetReader }
import ./sheet_rules { amount_in, can_declare_row, unit_in }
import ./sheet_writer { SheetWriter }
import ./tables { Version }

// One portion's rows of the output.
type Label = List<List<Text>>

spec fn lines_of(label: Label) -> List<List<List<u8>>> { label.map(cells => bytes_of(cells)) }

spec fn are_labels(version: Version, portions: [Portion], rows: [Row], labels: [Label]) -> Bool {
  labels.size == portions.size and every at, portion in portions {
    is_label(version, portions, portion, rows, lines_of(labels[at]))
  }
}

// Returns each portion's values for the rows of its food, or fails with Refused and returns none.
pub fn declare(version: Version, portions: Portions, sheet: Str) -> Text {
  claim succeeds == lab_rules.is_declarable(version, portions.list, sheet)
  claim if succeeds { lab_rules.is_declared(version, portions.list, sheet, result) }

  labels = labels_from(version, portions, sheet)
  var output = SheetWriter.new()
  output.add(["food", "portion", "nutrient", "declared", "percent"])
  spec rows = rows_of(sheet, :lab_results)
  for at, label in labels {
    invariant has_labels(version, portions.list, rows, at, output.rows())

    add_lines(edit output, label)
  }

  output.into_text()
}

fn add_lines(edit output: SheetWriter, label: Label) {
  proved require every cells in label { cells.size > 0 }
  claim output.rows() == (old output).rows() + lines_of(label)

  for at, cells in label {
    invariant output.rows() == (old output).rows() + lines_of(label)[..at]

    output.add(cells)
  }
}

fn labels_from(version: Version, portions: Portions, sheet: Str) -> List<Label> {
  claim succeeds == lab_rules.is_declarable(version, portions.list, sheet)
  claim if succeeds {
    are_labels(version, portions.list, rows_of(sheet, :lab_results), result)
  }

  var labels = List.filled(portions.list.size, List<List<Text>>())
  var reader = SheetReader.of(sheet, :lab_results)
  while reader.next() is some(entry) {
    invariant reader.reads(sheet, :lab_results) and labels.size == portions.list.size
    invariant if reader.is_refused() {
      not lab_rules.is_declarable(version, portions.list, sheet)
    } else {
      are_right(version, portions.list, reader.done)
        and are_labels(version, portions.list, reader.done, labels)
    }

    spec earlier = reader.done[..max(reader.done.size - 1, 0)]
    spec before = labels
    {
      add_to_labels(edit labels, version, portions, entry)
      proof labels_grow(version, portions.list, earlier, entry.row(), before, labels)
    } catch fault {
      reader.refuse(entry, fault)
    }
  }

  reader.finish()
  labels
}

// Adds a line to the label of each portion of the entry's food.
fn add_to_labels(edit labels: List<Label>, version: Version, portions: Portions, entry: Entry) {
  proved require entry.kind == :lab_results and labels.size == portions.list.size
  claim labels.size == portions.list.size
  claim succeeds == suits_portions(version, portions.list, entry.row())
  claim if succeeds {
    have_row_added(version, portions.list, entry.row(), old labels, labels)
  }

  (food, nutrient) = (entry.food(), entry.name())
  spec row = entry.row()
  prove row.food() == food
    and row.name() == nutrient
    and amount_in(row) == entry.amount()
    and unit_in(row) == entry.unit()
    and per_in(row) == entry.per()
  amount = Amount.read(entry.amount(), entry.unit()) else fail Fault.invalid_amount(entry.amount())
  positions = portions.positions_of(food) else fail Fault.food_without_portion(food)
  per = portions.read_size(food, entry.per()) else fail Fault.invalid_per(entry.per())
  for count, at in positions {
    invariant labels.size == portions.list.size
    invariant every other, portion in portions.list {
      if positions[..count].has(other) {
        can_declare_row(version, row, quantity_in(portion, portions.list, row))
          and has_line_added(
            version,
            portions.list,
            portion,
            row,
            (old labels)[other],
            labels[other],
          )
      } else {
        labels[other] == (old labels)[other]
      }
    }

    portion = portions.list[at]
    values = {
      scaled = amount.in_portion(per, portion.size)
      proof sheet_rules.has_one_amount(row, quantity_in(portion, portions.list, row), scaled)
      version.declare(nutrient, scaled)
    } catch e {
      prove not can_declare_row(version, row, quantity_in(portion, portions.list, row))
      fail Fault.in_portion(portion.name, "{e}")
    }

    (declared, percent) = (values.amount_text(), values.percent_text() else "")
    line: List<Text> = [food, portion.name, nutrient, declared, percent]
    prove can_declare_row(version, row, quantity_in(portion, portions.list, row))
    prove is_line(version, portions.list, portion, row, bytes_of(line))
    labels[at].push(line)
  }
}

spec fn have_row_added(
  version: Version,
  portions: [Portion],
  row: Row,
  before: [Label],
  after: [Label],
) -> Bool {
  before.size == portions.size and after.size == portions.size and every at, portion in portions {
    if portion.food == row.food() {
      has_line_added(version, portions, portion, row, before[at], after[at])
    } else {
      after[at] == before[at]
    }
  }
}

spec fn has_line_added(
  version: Version,
  portions: [Portion],
  portion: Portion,
  row: Row,
  before: Label,
  after: Label,
) -> Bool {
  after.size == before.size + 1
    and after[..before.size] == before
    and is_line(version, portions, portion, row, bytes_of(after[before.size]))
}

proof fn labels_grow(
  version: Version,
  portions: [Portion],
  rows: [Row],
  row: Row,
  before: [Label],
  after: [Label],
) {
  require have_row_added(version, portions, row, before, after)

  claim if are_labels(version, portions, rows, before) {
    are_labels(version, portions, rows + [row], after)
  }
}
