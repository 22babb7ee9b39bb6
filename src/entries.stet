// Reads the rows of a CSV sheet of amounts, one at a time.
import csv
import system
import ./sheet_layout { Columns, Row, headings_of, is_blank, is_well_formed, rows_of }

pub data Entry { line: Int, food: Text, nutrient: Text, amount: Text, unit: Text }

pub data MissingColumn { line: Int, name: Text }

// The entries that haven't been read yet. The numbers say which column has each cell.
pub type Entries { reader: csv.Reader, food: Int, nutrient: Int, amount: Int, unit: Int }
  claim is_below_header(@reader)

pub spec fn Entry.row(self) -> Row {
  Row { food: @food.bytes, nutrient: @nutrient.bytes, amount: @amount.bytes, unit: @unit.bytes }
}

pub spec fn Entries.remaining(self) -> List<Row> { @columns().rows_in(unread(@reader)) }

pub spec fn Entries.is_rest_well_formed(self) -> Bool { has_full_rows(@reader) }

spec fn Entries.columns(self) -> Columns {
  Columns { food: @food, nutrient: @nutrient, amount: @amount, unit: @unit }
}

spec fn unread(reader: csv.Reader) -> List<List<List<u8>>> { csv.table_of(reader.remaining(), ',') }

spec fn is_below_header(reader: csv.Reader) -> Bool {
  reader.separator_byte() == ',' and (reader.has_failed() or reader.has_usable_header())
}

spec fn has_full_rows(reader: csv.Reader) -> Bool {
  not reader.has_failed()
    and csv.is_table(reader.remaining(), ',', system.no_limit)
    and every cells in unread(reader) { cells.size == reader.names.size }
}

// Reads the header.
pub fn Entries.of(sheet: Str) -> Entries {
  claim is_well_formed(sheet) == (succeeds and result.is_rest_well_formed())
  claim if succeeds { result.remaining() == rows_of(sheet) }

  var reader = csv.named_reader(sheet, ',')
  proof csv.table_splits_at_first_record(reader.names, csv.without_bom(sheet, true), ',')
  spec named = reader
  reader.rename_columns(name => name.trim().lower_ascii())
  prove reader.remaining() == named.remaining()
  prove reader.names.size == named.names.size
  prove every at, name in reader.names { name == named.names[at].trim().lower_ascii() }
  prove reader.names.size == headings_of(sheet).size
  prove every at, name in reader.names { name == headings_of(sheet)[at] }
  food = column(reader, "food")
  nutrient = column(reader, "nutrient")
  amount = column(reader, "amount")
  unit = column(reader, "unit")
  Entries { reader, food, nutrient, amount, unit }
}

// Skips rows of empty cells, which spreadsheets save for their blank lines.
pub fn Entries.next(edit self) -> Entry? {
  claim (old self).is_rest_well_formed() == (succeeds and @is_rest_well_formed())
  claim if succeeds {
    if result is some(entry) {
      (old self).remaining() == [entry.row()] + @remaining()
    } else {
      (old self).remaining().size == 0 and @is_rest_well_formed()
    }
  }

  loop {
    invariant @remaining() == (old self).remaining()
    invariant @is_rest_well_formed() == (old self).is_rest_well_formed()

    spec before = unread(@reader)
    if not next_row(edit @reader) { return none }
    prove before == [before[0]] + unread(@reader)
    proof @columns().split_off_first(before[0], unread(@reader))
    cells = @reader.row.map(cell => cell.trim())
    prove every at, cell in cells { cell == before[0][at].trim() }
    prove cells.all(cell => cell.is_empty()) == is_blank(before[0])
    if cells.all(cell => cell.is_empty()) { continue }
    return Entry {
      line: @reader.line,
      food: cells[@food],
      nutrient: cells[@nutrient],
      amount: cells[@amount],
      unit: cells[@unit],
    }
  }
}

// Restates what csv claims of a row, in this module's terms.
fn next_row(edit reader: csv.Reader) -> Bool {
  proved require is_below_header(reader)
  claim is_below_header(reader)
  claim has_full_rows(old reader) == (succeeds and has_full_rows(reader))
  claim if succeeds {
    before = unread(old reader)
    if result {
      before.size > 0
        and unread(reader) == before[1..]
        and reader.row.size == before[0].size
        and every at, cell in reader.row { cell == before[0][at] }
    } else {
      before.size == 0 and has_full_rows(reader)
    }
  }

  reader.next()
}

fn column(reader: csv.Reader, name: Str) -> Int {
  reader.names.find(name) else fail MissingColumn { line: reader.line, name }
}
