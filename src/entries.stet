// Reads the rows of a CSV sheet about foods, one at a time.
import csv
import system
import ./faults { Fault }
import ./problems { Problem }
import ./row_checks { Layout, layout_faults, may_be_joined }
import ./sheet_kinds { Entry, SheetKind }
import ./sheet_layout {
  Row, bytes_of, headings_of, is_blank_row, is_each_new, is_text_at, is_well_formed,
  needed_headings, rows_in, rows_of, without_blank_rows,
}

// A row with a cell too many or too few has no entry, since any of its cells may be out of place.
pub data Found { line: Int, entry: Entry?, faults: List<Fault> }

// The entries that haven't been read yet.
pub type Entries { pub readonly kind: SheetKind, reader: csv.Reader, layout: Layout }
  claim reads_any_row(@reader) and @layout.columns.size == needed_headings(@kind).size

pub spec fn Entries.remaining(self) -> List<Row> { rows_in(unread(@reader), @layout.columns) }

pub spec fn Entries.is_rest_well_formed(self) -> Bool {
  is_rest_csv(@reader) and every cells in unread(@reader) { @layout.fits(cells) }
}

spec fn unread(reader: csv.Reader) -> List<List<List<u8>>> {
  without_blank_rows(csv.table_of(reader.remaining(), ','))
}

// The reader knows of no header, since it would take a blank row for one.
spec fn reads_any_row(reader: csv.Reader) -> Bool {
  reader.separator_byte() == ','
    and not reader.is_exact()
    and reader.names.size == 0
    and (reader.has_failed() or reader.max_cells == system.no_limit)
}

spec fn is_rest_csv(reader: csv.Reader) -> Bool {
  not reader.has_failed() and csv.is_table(reader.remaining(), ',', system.no_limit)
}

// Reads the header, which is the first row that isn't blank.
pub fn Entries.of(sheet: Str, kind: SheetKind) -> Entries fails Problem {
  claim is_well_formed(sheet, kind) == (succeeds and result.is_rest_well_formed())
  claim if succeeds {
    result.kind == kind and result.remaining() == rows_of(sheet, kind)
  }

  var reader = csv.reader(sheet, ',')
  has_header = next_filled_row(edit reader)
  header: List<Text> = if has_header { reader.row.map(cell => cell.trim()) } else { [] }
  headings = header.map(cell => cell.lower_ascii())
  prove headings.size == headings_of(sheet).size
  prove every at, heading in headings { heading == headings_of(sheet)[at] }
  line = reader.line
  if not header.is_empty() and may_be_joined(reader.row, header.size) {
    fail Problem { line, message: "{Fault.joined_rows}" }
  }

  if has_repeat(headings) { fail csv_problem(line, :duplicate_column) }
  names = kind.headings()

  // Without this, the step about `columns` below takes a long search.
  prove every at, name in names { name == needed_headings(kind)[at] }
  columns = columns_named(names, headings, line)

  if kind.refuses_per and headings.has("per") {
    fail Problem { line, message: "per needs portions, but none were given" }
  }

  after_amount = if kind.has_amounts { blank_after_amount(headings) } else { none }
  prove columns.size == names.size
    and every at in 0..names.size { columns[at] == sheet_layout.columns_of(sheet, kind)[at] }

  prove every name in needed_headings(kind) { headings_of(sheet).has(name) }
  prove is_each_new(headings_of(sheet))
  prove unread(reader) == without_blank_rows(sheet_layout.table_of(sheet))[1..]
  prove rows_in(unread(reader), columns) == rows_of(sheet, kind)
  prove every at, cells in unread(reader) {
    is_text_at(cells, columns[0]) == not sheet_layout.is_blank_text(rows_of(sheet, kind)[at].food())
  }

  prove (kind.has_amounts and sheet_layout.has_split_amount(sheet))
    == (after_amount is some(blank) and any cells in unread(reader) { is_text_at(cells, blank) })
  Entries { kind, reader, layout: Layout { width: headings.size, columns, after_amount } }
}

// Fails if the rest of the sheet can't be read.
pub fn Entries.next(edit self) -> Found? fails Problem {
  claim @kind == old @kind
  claim (old self).is_rest_well_formed()
    == (succeeds
      and (result is not some(found) or found.faults.is_empty())
      and @is_rest_well_formed())
  claim if succeeds {
    match result {
      some(Found { entry: some(entry), .. }) =>
        entry.kind == @kind and (old self).remaining() == [entry.row()] + @remaining()
      some(found) => not found.faults.is_empty()
      none => (old self).remaining().size == 0 and @is_rest_well_formed()
    }
  }

  if not next_filled_row(edit @reader) { return none }
  row = @reader.row
  (line, faults) = (@reader.line, layout_faults(@layout, row))
  if row.size != @layout.width { return Found { line, entry: none, faults } }
  cells: List<Text> = @layout.columns.map(column => row[column].trim())
  Found { line, entry: Entry.new(@kind, line, cells), faults }
}

// Moves `reader.row` to the next row that isn't blank, if there is one. Spreadsheets save a blank
// line as a row of empty cells.
fn next_filled_row(edit reader: csv.Reader) -> Bool {
  proved require reads_any_row(reader)
  claim reads_any_row(reader)
  claim is_rest_csv(old reader) == (succeeds and is_rest_csv(reader))
  claim if succeeds {
    before = unread(old reader)
    if result {
      before.size > 0
        and unread(reader) == before[1..]
        and reader.row.size == before[0].size
        and every at, cell in reader.row { cell == before[0][at] }
        and bytes_of(reader.row) == before[0]
    } else {
      before.size == 0 and unread(reader).size == 0 and is_rest_csv(reader)
    }
  }

  loop {
    invariant unread(reader) == unread(old reader)

    spec rows = csv.table_of(reader.remaining(), ',')
    if not next_row(edit reader) { return false }
    proof sheet_layout.split_off_first(rows[0], rows[1..])
    is_blank = reader.row.all(cell => cell.trim().is_empty())
    prove is_blank == is_blank_row(rows[0])
    if not is_blank { return true }
  }
}

// Restates what csv claims of a row, in this module's terms.
fn next_row(edit reader: csv.Reader) -> Bool {
  proved require reads_any_row(reader)
  claim reads_any_row(reader)
  claim is_rest_csv(old reader) == (succeeds and is_rest_csv(reader))
  claim if succeeds {
    before = csv.table_of((old reader).remaining(), ',')
    after = csv.table_of(reader.remaining(), ',')
    if result {
      before.size > 0
        and after == before[1..]
        and reader.row.size == before[0].size
        and every at, cell in reader.row { cell == before[0][at] }
    } else {
      before.size == 0 and after.size == 0 and is_rest_csv(reader)
    }
  }

  reader.next() catch e { fail csv_problem(e.line, e.kind) }
}

fn csv_problem(line: Int, kind: csv.ErrorKind) -> Problem {
  Problem { line, message: "{kind.message()}" }
}

// Any number of headings may be empty.
fn has_repeat(headings: [Text]) -> Bool {
  claim result != is_each_new(headings.map(heading => heading.bytes))

  var seen = Set<Text>()
  for at, heading in headings {
    invariant every name: Text { seen.has(name) == headings[..at].has(name) }
    invariant every done in 0..at {
      headings[done].size == 0 or every earlier in 0..done { headings[earlier] != headings[done] }
    }

    if not seen.add(heading) and not heading.is_empty() { return true }
  }

  false
}

fn columns_named(names: [Text], headings: [Text], line: Int) -> List<Int> {
  claim succeeds == every name in names { headings.has(name) }
  claim if succeeds {
    result.size == names.size and every at, name in names { headings.find(name) == result[at] }
  }

  var columns = List<Int>()
  for name in names {
    columns.push(headings.find(name)
      else fail Problem { line, message: "there's no {name} column" })
  }

  columns
}

fn blank_after_amount(headings: [Text]) -> Int? {
  next = (try headings.find("amount")) + 1
  if (try headings.get(next)).is_blank() { next } else { none }
}
