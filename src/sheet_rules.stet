// What a version makes of a whole sheet, for claims. None of this is built.
import ./amounts { Amount }
import ./declarations { Declaration }
import ./exact { Ratio }
import ./notation { amount_value, is_limit_text }
import ./sheet_layout { Row, has_invisible_end, has_per, is_well_formed, lists, rows_of, table_of }
import ./tables { Version }

pub spec fn amount_in(row: Row) -> List<u8> { row.cell(2) }

pub spec fn unit_in(row: Row) -> List<u8> { row.cell(3) }

// Whether every row is right, so that the sheet has to be declared.
pub spec fn is_declarable(version: Version, sheet: [u8]) -> Bool {
  is_well_formed(sheet, :amounts) and are_right(version, rows_of(sheet, :amounts))
}

// Whether `output` is a header and then the values for each row of `sheet`, in order, and no more.
// The amounts aren't scaled, so no output is right for a sheet that says what they're per.
pub spec fn is_declared(version: Version, sheet: [u8], output: [u8]) -> Bool {
  not has_per(sheet) and has_values_for(version, rows_of(sheet, :amounts), table_of(output))
}

pub spec fn are_right(version: Version, rows: [Row]) -> Bool {
  every at, row in rows {
    not has_invisible_end(row.food())
      and can_declare_row(version, row, amount_value(amount_in(row)))
      and not lists(rows[..at], row.food(), row.name())
  }
}

pub spec fn has_values_for(version: Version, rows: [Row], output: [List<List<u8>>]) -> Bool {
  output.size == rows.size + 1
    and output[0] == ["food".bytes, "nutrient".bytes, "declared".bytes, "percent".bytes]
    and every at, row in rows { is_output_for(version, row, output[at + 1]) }
}

// Whether the cells show what the row's own nutrient gives for the row's own amount.
pub spec fn is_output_for(version: Version, row: Row, cells: [List<u8>]) -> Bool {
  opaque
  [food, nutrient, declared, percent] = cells else return false
  food == row.food()
    and nutrient == row.name()
    and are_values_for(version, row, amount_value(amount_in(row)), declared, percent)
}

// Here and below, `quantity` is how much of the row's nutrient to declare, in the row's unit.
// It's a limit if the row's amount is one.
pub spec fn can_declare_row(version: Version, row: Row, quantity: Ratio?) -> Bool {
  opaque
  any name, rules in version.nutrients {
    name == row.name() and any amount: Amount {
      is_amount_in(row, quantity, amount) and rules.can_declare(amount)
    }
  }
}

pub spec fn are_values_for(
  version: Version,
  row: Row,
  quantity: Ratio?,
  declared: [u8],
  percent: [u8],
) -> Bool {
  opaque
  any name, rules in version.nutrients {
    name == row.name() and any amount: Amount {
      is_amount_in(row, quantity, amount) and any values: Declaration {
        rules.gives(amount, values) and shows(declared, percent, values)
      }
    }
  }
}

pub spec fn is_amount_in(row: Row, quantity: Ratio?, amount: Amount) -> Bool {
  quantity == amount.quantity.value()
    and amount.unit == unit_in(row)
    and amount.is_limit == is_limit_text(amount_in(row))
}

pub spec fn shows(declared: [u8], percent: [u8], values: Declaration) -> Bool {
  values.amount.is_printed_as(declared, " " + values.unit)
    and if values.percent is some(figure) {
      figure.is_printed_as(percent, "%")
    } else {
      percent.size == 0
    }
}

// A row and a quantity leave no choice of amount.
pub proof fn has_one_amount(row: Row, quantity: Ratio?, amount: Amount) {
  require is_amount_in(row, quantity, amount)

  claim every other: Amount {
    if is_amount_in(row, quantity, other) { identical(other, amount) }
  } by {
    other.quantity.numerator.equals_by_value(amount.quantity.numerator)
    other.quantity.denominator.equals_by_value(amount.quantity.denominator)
  }
}
