// Compares a sheet of several rows, some of them wrong, with a slow model of it.
import ./helpers { wrong_lines }
import ./model { ModelNutrient }
import ./sheets
import ./table_file

// Some of these names differ only in their case.
table Food | cell: Str {
  bar      | "bar"
  big_bar  | "Bar"
  soup     | `"soup, ""hot"""`
  oat_bar  | "oat\u{a0}bar"
  padded   | "bar\u{a0} "
  mark     | "\u{200e}"
  empty    | ""
  spaces   | "\" \u{a0}\""
}

table Name  | text: Str   | unit: Str {
  fat       | "fat"       | "g"
  big_fat   | "Fat"       | "Mg"
  vitamin_d | "vitamin D" | "IU"
  salt      | "salt"      | "mg"
}

// The named version lacks salt, which the versions around it have.
data ModelVersion { fat: ModelNutrient, big_fat: ModelNutrient, vitamin_d: ModelNutrient }

fn ModelVersion.get(self, name: Name) -> ModelNutrient? {
  match name {
    :fat => @fat
    :big_fat => @big_fat
    :vitamin_d => @vitamin_d
    :salt => none
  }
}

fn ModelVersion.tables_text(self, other: ModelNutrient) -> Text {
  named = Name.all.filter_map(name => @get(name)?.text(name.text, name.unit)).join("")
  others = Name.all.map(name => other.text(name.text, name.unit)).join("")
  "version b\n{others}version B\n{named}version c\n{others}"
}

type Divisor = Int where 1 <= it <= 40
type Typo = unit_in_other_case | negative_amount | extra_cell | missing_cell

// What's in a column other than the four, or in its heading.
table Filler     | cell: Str {
  empty          | ""
  space          | " "
  no_break_space | "\u{a0}"
  zero           | "0"
}

data ModelRow {
  food: Food,
  name: Name,
  top: u8,
  bottom: Divisor,
  typo: Typo?,
  fillers: [Filler; 3],
}

// `turn` says which of the four columns comes first, and `at` where another is put among them.
data Layout { turn: u8, extras: Extras }
type Extras = List<Extra> where it.size <= 3
data Extra { at: u8, heading: Filler }

fn Layout.arrange(self, cells: [Text], extra_cells: [Text]) -> List<Text> {
  var line = List.filled_by(4, at => cells[(at + @turn) % 4])
  for index, extra in @extras { line.insert(extra.at % (line.size + 1), extra_cells[index]) }
  line
}

// Headings that aren't empty differ in their length, so that none is given twice.
fn Layout.header(self) -> List<Text> {
  extra_headings = List.filled_by(@extras.size, at => @extras[at].heading.cell.repeat(at + 1))
  @arrange(["food", "nutrient", "amount", "unit"], extra_headings)
}

fn Layout.cells_of(self, row: ModelRow) -> List<Text> {
  @arrange(row.cells(), row.fillers.map(filler => "{filler.cell}"))
}

fn Layout.has_text_after_amount(self, row: ModelRow) -> Bool {
  header = @header()
  for at in 1..header.size {
    if header[at - 1] == "amount" and is_spaces(header[at]) {
      return not is_spaces(@cells_of(row)[at])
    }
  }

  false
}

fn is_spaces(cell: Str) -> Bool { cell.char_list().all(char => char is ' ' | '\u{a0}') }

fn ModelRow.cells(self) -> List<Text> {
  unit = @name.unit
  other_case = if unit == unit.lower_ascii() { unit.upper_ascii() } else { unit.lower_ascii() }
  sign = if @typo == :negative_amount { "-" } else { "" }
  unit_cell: Text = if @typo == :unit_in_other_case { other_case } else { unit }
  [@food.cell, @name.text, "{sign}{@top}/{@bottom}", unit_cell]
}

// Returns the row's line of output, or none if it's wrong.
fn ModelVersion.print(self, layout: Layout, row: ModelRow, earlier: [ModelRow]) -> Text? {
  if row.food is :empty | :spaces | :padded | :mark { return none }
  if row.typo is not none or layout.has_text_after_amount(row) { return none }

  // A row whose cells don't line up with the header isn't known to be about any food.
  lined_up = earlier.filter(other => other.typo != :extra_cell and other.typo != :missing_cell)
  if lined_up.any(other => other.food == row.food and other.name == row.name) { return none }
  values = try (try @get(row.name)).print(Int(row.top) * 100, row.bottom, row.name.unit)
  "{row.food.cell},{row.name.text},{values}\n"
}

fn line_text(cells: [Text], typo: Typo? = none) -> Text {
  surplus = if typo == :extra_cell { 1 } else if typo == :missing_cell { -1 } else { 0 }
  List.filled_by(cells.size + surplus, at => cells[at % cells.size]).join(",")
}

fn sheet_text(rows: [ModelRow], layout: Layout) -> Text {
  var lines: List<Text> = [line_text(layout.header())]
  lines.append(rows.map(row => line_text(layout.cells_of(row), row.typo)))
  lines.join("\n")
}

test "a sheet of several nutrients matches the model" (
  named: ModelVersion,
  other: ModelNutrient,
  rows: List<ModelRow>,
  layout: Layout,
) {
  tables = table_file.read(named.tables_text(other))
  var right_rows = List<ModelRow>(), wrong = List<Int>()
  var output = "food,nutrient,declared,percent\n"
  for at, row in rows {
    if named.print(layout, row, rows[..at]) is some(line) {
      right_rows.push(row)
      output.add(line)
    } else {
      wrong.push(at + 2)
    }
  }

  expect wrong_lines(() => sheets.declare(tables.version("B"), sheet_text(rows, layout))) == wrong

  // Once the wrong rows are taken out, the rest are declared.
  expect sheets.declare(tables.version("B"), sheet_text(right_rows, layout)) == output
}
