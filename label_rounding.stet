// Turns exact nutrient amounts into the values that a food label prints, by the user's own tables.
// This is all that other projects see. It reads no files, and README.md shows how to call it.

pub module

import ./src/amounts
import ./src/declarations
import ./src/exact
import ./src/figures
import ./src/lab_rules
import ./src/lab_sheets
import ./src/nutrients
import ./src/portion_file
import ./src/portion_rules
import ./src/portions
import ./src/problems
import ./src/sheet_layout
import ./src/sheet_rules
import ./src/sheets
import ./src/sizes
import ./src/table_file
import ./src/tables

// The rules.
pub type Tables = tables.Tables
pub type Version = tables.Version

// What goes in.
pub type Amount = amounts.Amount
pub type Fraction = exact.Fraction
pub type FoodSize = sizes.FoodSize
pub type Dimension = sizes.Dimension
pub type Portions = portions.Portions
pub type Portion = portions.Portion

// What comes out.
pub type Declaration = declarations.Declaration
pub type Figure = figures.Figure
pub type Numeral = exact.Numeral
pub type Wording = figures.Wording
pub type Zeros = figures.Zeros

// What can go wrong.
pub type TableError = table_file.TableError
pub type UnknownVersion = tables.UnknownVersion
pub type MissingRule = nutrients.MissingRule
pub type MixedSizes = amounts.MixedSizes
pub type Refused = problems.Refused
pub type Problem = problems.Problem

// The meaning of a number or a size, for claims.
pub type Ratio = exact.Ratio
pub type Extent = sizes.Extent

// Reads the text of a table file.
pub fn read_tables(text: Str) -> Tables fails TableError { table_file.read(text) }

// Reads CSV with the columns food, portion and size, or fails with every row that's wrong.
pub fn read_portions(file: Str) -> Portions fails Refused {
  claim succeeds == portion_rules.is_valid(file)
  claim if succeeds { portion_rules.is_read_as(file, result.list) }

  // Nothing that's hidden at the end of a name sets it apart from another.
  claim if succeeds {
    every portion in result.list {
      sheet_layout.has_visible_ends(portion.food) and sheet_layout.has_visible_ends(portion.name)
    }
  }

  portion_file.read(file)
}

// Takes CSV with the columns food, nutrient, amount and unit, and no per. Returns CSV with the
// columns food, nutrient, declared and percent, or fails with every row that's wrong.
pub fn declare_sheet(version: Version, sheet: Str) -> Text fails Refused {
  // One wrong row refuses the whole sheet, and a sheet with nothing wrong is never refused.
  claim succeeds == sheet_rules.is_declarable(version, sheet)

  // Each row gets the values for its own nutrient, amount and unit, and none is added or left out.
  claim if succeeds { sheet_rules.is_declared(version, sheet, result) }

  // What may be the rest of an amount is never dropped from under a blank heading.
  claim if sheet_layout.has_split_amount(sheet) { fails }

  // Every value is printed beside the name of a food, with nothing hidden at either end.
  claim if succeeds {
    every cells in sheet_layout.table_of(result)[1..] { sheet_layout.has_visible_ends(cells[0]) }
  }

  sheets.declare(version, sheet)
}

// Takes CSV with the columns food, nutrient, amount, unit and per. Returns CSV with the columns
// food, portion, nutrient, declared and percent, or fails with every row that's wrong.
pub fn declare_portions(version: Version, portions: Portions, sheet: Str) -> Text fails Refused {
  // One wrong row refuses the whole sheet, and a sheet with nothing wrong is never refused.
  claim succeeds == lab_rules.is_declarable(version, portions.list, sheet)

  // Each portion gets the values for its own exact amounts, and none is added or left out.
  claim if succeeds { lab_rules.is_declared(version, portions.list, sheet, result) }

  // What may be the rest of an amount is never dropped from under a blank heading.
  claim if sheet_layout.has_split_amount(sheet) { fails }

  // Every value is printed beside the name of a food, with nothing hidden at either end.
  claim if succeeds {
    every cells in sheet_layout.table_of(result)[1..] { sheet_layout.has_visible_ends(cells[0]) }
  }

  output = lab_sheets.declare(version, portions, sheet)
  proof lab_rules.has_foods(
    version,
    portions.list,
    sheet_layout.rows_of(sheet, :lab_results),
    portions.list.size,
    sheet_layout.table_of(output),
  )
  output
}
