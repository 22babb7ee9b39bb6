// Everything that can be wrong with a row, in any kind of sheet, and what the user is told.
import csv
import ./nutrients { MissingRule }
import ./sheet_kinds { Entry }
import ./sizes { size_advice }

// A wrong row is listed once, for the first of these that it has. The exception is the first group,
// which is listed together.
pub type Fault =
  // The row's layout, which row_checks.layout_faults looks at.
  | wrong_cell_count
  | joined_rows
  | no_food
  | split_amount
  // Its names, which row_checks.check_names looks at.
  | no_portion_name
  | invisible_end(column: Text, char: Char)
  | portion_named_as_unit
  | repeated_portion
  | repeated_nutrient
  // Its other cells, which sheets.stet, lab_sheets.stet or portion_file.stet reads.
  | invalid_amount(Text)
  | food_without_portion(Text)
  | invalid_per(Text)
  | missing_rule(MissingRule)
  | in_portion(name: Text, reason: Text)
  | invalid_size(Text)
  | unknown_measure(Text)

pub Fault is Shown {
  fn text(self) -> Text {
    match self {
      :wrong_cell_count => "{csv.ErrorKind.wrong_cell_count.message()}"
      :joined_rows =>
        "a cell has a line break and a whole row's commas, so a stray quote may have joined rows"
      :no_food => "the food is missing"
      :split_amount => "there's text under the blank heading after amount, "
        + "and a comma in the amount may be the cause"
      :no_portion_name => "the portion is missing"
      :invisible_end(column, char) => "the {column} begins or ends with the invisible character "
        + "U+{Int(char).hex(4).upper_ascii()}"
      :portion_named_as_unit => "a portion can't have the name of a unit"
      :repeated_portion => "this food already has this portion"
      :repeated_nutrient => "this food already has an amount for it"
      :invalid_amount(text) => "expected an amount such as 2.5, 10/3 or <0.1, but found \"{text}\""
      :food_without_portion(food) => "the food \"{food}\" has no portion"
      :invalid_per(text) =>
        "expected per to be a size of this food, such as 100 g or 1 serving, but found \"{text}\""
          + size_advice(text)
      :missing_rule(missing) => "{missing}"
      :in_portion(name, reason) => "{reason} (portion \"{name}\")"
      :invalid_size(text) =>
        "expected a size above 0, such as 40 g or 6 serving, but found \"{text}\""
          + size_advice(text)
      :unknown_measure(measure) =>
        "\"{measure}\" isn't g, kg, ml, mL, l, L or an earlier portion of this food"
    }
  }
}

// This names no nutrient or portion, since the row's cells may be out of place.
pub fn layout_message(faults: [Fault]) -> Text { faults.map(fault => "{fault}").join("; ") }

// This begins with the row's nutrient, or with its portion if that name can be shown.
pub fn entry_message(entry: Entry, fault: Fault) -> Text {
  is_unnamed = entry.kind == :portions and fault is :no_portion_name | :invisible_end(_, _)
  if is_unnamed { "{fault}" } else { "{entry.name()}: {fault}" }
}
