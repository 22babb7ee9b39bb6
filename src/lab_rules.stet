// What a version and some portions make of a sheet of lab results, for claims. None of it is built.
import ./exact { Ratio }
import ./notation { amount_value }
import ./portion_rules { size_among }
import ./portions { Portion }
import ./sheet_layout {
  Row, has_invisible_end, has_visible_ends, is_well_formed, lists, rows_of, table_of,
}
import ./sheet_rules { amount_in, are_values_for, can_declare_row }
import ./tables { Version }

pub spec fn per_in(row: Row) -> List<u8> { row.cell(4) }

// Whether every row is right, so that the sheet has to be declared.
pub spec fn is_declarable(version: Version, portions: [Portion], sheet: [u8]) -> Bool {
  is_well_formed(sheet, :lab_results) and are_right(version, portions, rows_of(sheet, :lab_results))
}

// Whether `output` is a header and then each portion's values, in order, and no more.
pub spec fn is_declared(version: Version, portions: [Portion], sheet: [u8], output: [u8]) -> Bool {
  has_labels(version, portions, rows_of(sheet, :lab_results), portions.size, table_of(output))
}

pub spec fn are_right(version: Version, portions: [Portion], rows: [Row]) -> Bool {
  every at, row in rows {
    not has_invisible_end(row.food())
      and suits_portions(version, portions, row)
      and not lists(rows[..at], row.food(), row.name())
  }
}

// Whether the row's food has portions, and each has an amount that the version has rules for.
pub spec fn suits_portions(version: Version, portions: [Portion], row: Row) -> Bool {
  opaque
  any portion in portions { portion.food == row.food() } and every portion in portions {
    if portion.food == row.food() {
      can_declare_row(version, row, quantity_in(portion, portions, row))
    }
  }
}

// Exactly amount × the portion's size ÷ per. It's none if the amount or `per` is invalid, or if
// just one of the two sizes is a weight.
pub spec fn quantity_in(portion: Portion, portions: [Portion], row: Row) -> Ratio? {
  amount = try amount_value(amount_in(row))
  per = try size_among(portions, row.food(), per_in(row))
  if per.dimension != portion.size.dimension { return none }
  amount.times(portion.size.quantity.value()).over(per.quantity)
}

// Whether `output` is the header, followed by the labels of the first `count` portions.
pub spec fn has_labels(
  version: Version,
  portions: [Portion],
  rows: [Row],
  count: Int,
  output: [List<List<u8>>],
) -> Bool {
  decreases count

  if count <= 0 {
    return output
      == [["food".bytes, "portion".bytes, "nutrient".bytes, "declared".bytes, "percent".bytes]]
  }

  portion = portions.get(count - 1) else return false
  start = output.size - rows_for(portion, rows).size
  start >= 0
    and has_labels(version, portions, rows, count - 1, output[..start])
    and is_label(version, portions, portion, rows, output[start..])
}

pub spec fn rows_for(portion: Portion, rows: [Row]) -> List<Row> {
  rows.filter(row => row.food() == portion.food)
}

// Whether there's a line for each of the rows of the portion's food, in their order.
pub spec fn is_label(
  version: Version,
  portions: [Portion],
  portion: Portion,
  rows: [Row],
  lines: [List<List<u8>>],
) -> Bool {
  own = rows_for(portion, rows)
  lines.size == own.size
    and every at, row in own { is_line(version, portions, portion, row, lines[at]) }
}

pub spec fn is_line(
  version: Version,
  portions: [Portion],
  portion: Portion,
  row: Row,
  cells: [List<u8>],
) -> Bool {
  opaque
  [food, name, nutrient, declared, percent] = cells else return false
  food == portion.food
    and name == portion.name
    and nutrient == row.name()
    and are_values_for(version, row, quantity_in(portion, portions, row), declared, percent)
}

pub proof fn has_foods(
  version: Version,
  portions: [Portion],
  rows: [Row],
  count: Int,
  output: [List<List<u8>>],
) {
  require has_labels(version, portions, rows, count, output),
    every row in rows { has_visible_ends(row.food()) }
  decreases count

  claim output.size > 0
    and every cells in output[1..] { cells.size > 0 and has_visible_ends(cells[0]) }

  if count > 0 {
    start = output.size - rows_for(portions[count - 1], rows).size
    has_foods(version, portions, rows, count - 1, output[..start])
  }
}
