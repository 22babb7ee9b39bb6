// What the text of a sheet says, for claims. None of this is built. It rests on the csv package's
// own definition of the cells of a text.
import csv
import system
import ./notation { unit_extent }
import ./sheet_kinds { SheetKind }

// A row's cells in the columns that its kind of sheet needs. The first is always the food, and the
// second names one of that food's nutrients or portions.
pub spec data Row { cells: List<List<u8>> }

pub spec fn needed_headings(kind: SheetKind) -> List<List<u8>> {
  match kind {
    :amounts => ["food".bytes, "nutrient".bytes, "amount".bytes, "unit".bytes]
    :lab_results => ["food".bytes, "nutrient".bytes, "amount".bytes, "unit".bytes, "per".bytes]
    :portions => ["food".bytes, "portion".bytes, "size".bytes]
  }
}

pub spec fn Row.cell(self, at: Int) -> List<u8> { @cells.get(at) else [] }

pub spec fn Row.food(self) -> List<u8> { @cell(0) }

pub spec fn Row.name(self) -> List<u8> { @cell(1) }

pub spec fn lists(rows: [Row], food: [u8], name: [u8]) -> Bool {
  any row in rows { row.food() == food and row.name() == name }
}

pub spec fn bytes_of(cells: [Text]) -> List<List<u8>> { cells.map(cell => cell.bytes) }

pub spec fn table_of(sheet: [u8]) -> List<List<List<u8>>> {
  csv.table_of(csv.without_bom(sheet, true), ',')
}

// Blank rows mean nothing, wherever they are and however many cells they have.
pub spec fn without_blank_rows(table: [List<List<u8>>]) -> List<List<List<u8>>> {
  table.filter(cells => not is_blank_row(cells))
}

pub spec fn headings_of(sheet: [u8]) -> List<List<u8>> {
  header = without_blank_rows(table_of(sheet)).first() else return []
  header.map(cell => cell.trim().lower_ascii())
}

// Which column has each heading that's needed. One that's missing is beyond the last.
pub spec fn columns_of(sheet: [u8], kind: SheetKind) -> List<Int> {
  headings = headings_of(sheet)
  needed_headings(kind).map(name => headings.find(name) else headings.size)
}

// Whether it's CSV with a cell under each heading, the columns that it needs, no heading twice, no
// joined rows, nothing that its kind rules out, and a food in each row.
pub spec fn is_well_formed(sheet: [u8], kind: SheetKind) -> Bool {
  headings = headings_of(sheet)
  csv.is_table(csv.without_bom(sheet, true), ',', system.no_limit)
    and every name in needed_headings(kind) { headings.has(name) }
    and is_each_new(headings)
    and every cells in without_blank_rows(table_of(sheet)) { cells.size == headings.size }
    and not has_joined_rows(sheet)
    and not is_ruled_out(sheet, kind)
    and every row in rows_of(sheet, kind) { not is_blank_text(row.food()) }
}

spec fn is_ruled_out(sheet: [u8], kind: SheetKind) -> Bool {
  match kind {
    :amounts => has_split_amount(sheet) or has_per(sheet)
    :lab_results => has_split_amount(sheet)
    :portions => false
  }
}

pub spec fn has_per(sheet: [u8]) -> Bool { headings_of(sheet).has("per".bytes) }

pub spec fn is_each_new(headings: [List<u8>]) -> Bool {
  every at, heading in headings {
    heading.size == 0 or every earlier in 0..at { headings[earlier] != heading }
  }
}

// Every row below the header that isn't blank, in order.
pub spec fn rows_of(sheet: [u8], kind: SheetKind) -> List<Row> {
  table = without_blank_rows(table_of(sheet))
  if table.size == 0 { [] } else { rows_in(table[1..], columns_of(sheet, kind)) }
}

pub spec fn rows_in(table: [List<List<u8>>], columns: [Int]) -> List<Row> {
  table.map(cells => row_in(cells, columns))
}

pub spec fn row_in(cells: [List<u8>], columns: [Int]) -> Row {
  Row { cells: columns.map(column => cell_at(cells, column)) }
}

// Unlike is_blank_text, this allows only ASCII spaces, so a row with a no-break space isn't
// skipped.
pub spec fn is_blank_row(cells: [List<u8>]) -> Bool {
  every cell in cells { cell.trim().size == 0 }
}

// Whether it's empty or only spaces, including Unicode's, such as the no-break space.
pub spec fn is_blank_text(text: [u8]) -> Bool {
  every char in utf8_chars(text) { is_blank_char(char) }
}

// Whether nothing is wrong with the sheet, apart from what its amounts or sizes may say.
pub spec fn passes_checks(sheet: [u8], kind: SheetKind) -> Bool {
  is_well_formed(sheet, kind) and are_named_rightly(rows_of(sheet, kind), kind)
}

pub spec fn are_named_rightly(rows: [Row], kind: SheetKind) -> Bool {
  every at, row in rows {
    has_right_names(row, kind) and not lists(rows[..at], row.food(), row.name())
  }
}

// Whether the row's names would do, if no other row had them. A blank food is a fault of layout.
pub spec fn has_right_names(row: Row, kind: SheetKind) -> Bool {
  not has_invisible_end(row.food())
    and if kind == :portions {
      has_visible_ends(row.name()) and unit_extent(row.name()) is none
    }
}

// Whether it isn't blank, and its first and last characters can be seen.
pub spec fn has_visible_ends(name: [u8]) -> Bool {
  not is_blank_text(name) and not has_invisible_end(name)
}

pub spec fn has_invisible_end(name: [u8]) -> Bool {
  codes = utf8_chars(name)
  codes.size > 0 and (is_invisible(codes[0]) or is_invisible(codes[codes.size - 1]))
}

spec fn is_invisible(code: Int) -> Bool {
  is_blank_char(code)
    or code is 0xad | 0x61c | 0x200e | 0x200f
    or 0x202a <= code <= 0x202e
    or 0x2066 <= code <= 0x2069
}

// Whether a row has text under a blank heading that's directly after the amount's. That's where the
// 200 goes if someone types 1,200.
pub spec fn has_split_amount(sheet: [u8]) -> Bool {
  headings = headings_of(sheet)
  any at in 1..headings.size {
    headings[at - 1] == "amount".bytes
      and is_blank_text(headings[at])
      and any cells in without_blank_rows(table_of(sheet))[1..] { is_text_at(cells, at) }
  }
}

// Whether any row, even the header, may be several that were joined by stray quotes.
spec fn has_joined_rows(sheet: [u8]) -> Bool {
  any cells in without_blank_rows(table_of(sheet)) { holds_a_row(cells, headings_of(sheet).size) }
}

// Whether one cell has a line feed, and as many commas as a row of `width` cells needs.
pub spec fn holds_a_row(cells: [List<u8>], width: Int) -> Bool {
  any cell in cells {
    cell.has('\n') and cell.count(byte => byte == ',') >= width - 1
  }
}

pub spec fn is_text_at(cells: [List<u8>], column: Int) -> Bool {
  not is_blank_text(cell_at(cells, column))
}

spec fn cell_at(cells: [List<u8>], column: Int) -> List<u8> {
  if cells.get(column) is some(cell) { cell.trim() } else { [] }
}

pub proof fn split_off_first(cells: [List<u8>], rest: [List<List<u8>>]) {
  claim without_blank_rows([cells] + rest)
    == if is_blank_row(cells) {
      without_blank_rows(rest)
    } else {
      [cells] + without_blank_rows(rest)
    }
}
