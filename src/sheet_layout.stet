// What the text of a sheet of amounts says, for claims. None of this is built. It rests on the csv
// package's own definition of the cells of a text.
import csv
import system

pub spec data Row { food: List<u8>, nutrient: List<u8>, amount: List<u8>, unit: List<u8> }

// Which column has each cell of a Row.
pub spec data Columns { food: Int, nutrient: Int, amount: Int, unit: Int }

pub spec fn table_of(sheet: [u8]) -> List<List<List<u8>>> {
  csv.table_of(csv.without_bom(sheet, true), ',')
}

// Blank rows mean nothing, wherever they are and however many cells they have.
pub spec fn without_blanks(table: [List<List<u8>>]) -> List<List<List<u8>>> {
  table.filter(cells => not is_blank(cells))
}

pub spec fn headings_of(sheet: [u8]) -> List<List<u8>> {
  header = without_blanks(table_of(sheet)).first() else return []
  header.map(cell => cell.trim().lower_ascii())
}

spec fn columns_of(sheet: [u8]) -> Columns? {
  headings = headings_of(sheet)
  food = try headings.find("food".bytes)
  nutrient = try headings.find("nutrient".bytes)
  amount = try headings.find("amount".bytes)
  unit = try headings.find("unit".bytes)
  Columns { food, nutrient, amount, unit }
}

// Whether it's CSV with a cell under each heading, the four columns, no heading twice, no split
// amount and a food in each row.
pub spec fn is_well_formed(sheet: [u8]) -> Bool {
  headings = headings_of(sheet)
  csv.is_table(csv.without_bom(sheet, true), ',', system.no_limit)
    and columns_of(sheet) is not none
    and is_each_new(headings)
    and every cells in without_blanks(table_of(sheet)) { cells.size == headings.size }
    and not has_split_amount(sheet)
    and every row in rows_of(sheet) { not is_spaces(row.food) }
}

pub spec fn is_each_new(headings: [List<u8>]) -> Bool {
  every at, heading in headings {
    heading.size == 0 or every earlier in 0..at { headings[earlier] != heading }
  }
}

// Every row below the header that isn't blank, in order.
pub spec fn rows_of(sheet: [u8]) -> List<Row> {
  columns = columns_of(sheet) else return []
  columns.rows_in(without_blanks(table_of(sheet))[1..])
}

pub spec fn Columns.rows_in(self, table: [List<List<u8>>]) -> List<Row> {
  table.map(cells => @row_in(cells))
}

pub spec fn Columns.row_in(self, cells: [List<u8>]) -> Row {
  Row {
    food: cell_at(cells, @food),
    nutrient: cell_at(cells, @nutrient),
    amount: cell_at(cells, @amount),
    unit: cell_at(cells, @unit),
  }
}

pub spec fn is_blank(cells: [List<u8>]) -> Bool {
  every cell in cells { cell.trim().size == 0 }
}

// Whether it's empty or only spaces, including Unicode's, such as the no-break space.
pub spec fn is_spaces(text: [u8]) -> Bool {
  every char in utf8_chars(text) { is_blank_char(char) }
}

// Whether a row has text under a blank heading that's directly after the amount's. That's where the
// 200 goes if someone types 1,200.
pub spec fn has_split_amount(sheet: [u8]) -> Bool {
  headings = headings_of(sheet)
  any at in 1..headings.size {
    headings[at - 1] == "amount".bytes
      and is_spaces(headings[at])
      and any cells in without_blanks(table_of(sheet))[1..] { is_text_at(cells, at) }
  }
}

pub spec fn is_text_at(cells: [List<u8>], column: Int) -> Bool {
  not is_spaces(cell_at(cells, column))
}

spec fn cell_at(cells: [List<u8>], column: Int) -> List<u8> {
  if cells.get(column) is some(cell) { cell.trim() } else { [] }
}

pub proof fn split_off_first(cells: [List<u8>], rest: [List<List<u8>>]) {
  claim without_blanks([cells] + rest)
    == if is_blank(cells) { without_blanks(rest) } else { [cells] + without_blanks(rest) }
}
