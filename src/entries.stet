// Reads the rows of a CSV sheet of amounts, one at a time.
import csv
import system
import ./sheet_layout {
  Columns, Row, headings_of, is_blank, is_each_new, is_text_at, is_well_formed, rows_of,
  without_blanks,
}

pub data Entry { food: Text, nutrient: Text, amount: Text, unit: Text }

// A row with a cell too many or too few has no entry, since any of its cells may be out of place.
pub data Found { line: Int, entry: Entry?, slips: List<Slip> }

// What can be wrong with a row, whatever the tables say.
pub type Slip = wrong_cell_count | no_food | split_amount

pub Slip is Shown {
  fn text(self) -> Text {
    match self {
      :wrong_cell_count => "{csv.ErrorKind.wrong_cell_count.message()}"
      :no_food => "the food is missing"
      :split_amount => "there's text under the blank heading after amount, and a comma in the amount may be the cause"
    }
  }
}

pub data MissingColumn { line: Int, name: Text }

// The entries that haven't been read yet. `width` is the number of headings, and the other numbers
// say which column has each cell.
pub type Entries {
  reader: csv.Reader,
  width: Int,
  food: Int,
  nutrient: Int,
  amount: Int,
  unit: Int,
  is_unnamed_after_amount: Bool,
}
  claim reads_any_row(@reader)

pub spec fn Entry.row(self) -> Row {
  Row { food: @food.bytes, nutrient: @nutrient.bytes, amount: @amount.bytes, unit: @unit.bytes }
}

pub spec fn Entries.remaining(self) -> List<Row> { @columns().rows_in(unread(@reader)) }

pub spec fn Entries.is_rest_well_formed(self) -> Bool {
  is_rest_csv(@reader) and every cells in unread(@reader) { @has_no_slip(cells) }
}

spec fn Entries.has_no_slip(self, cells: [List<u8>]) -> Bool {
  cells.size == @width
    and is_text_at(cells, @food)
    and not (@is_unnamed_after_amount and is_text_at(cells, @amount + 1))
}

spec fn Entries.columns(self) -> Columns {
  Columns { food: @food, nutrient: @nutrient, amount: @amount, unit: @unit }
}

spec fn unread(reader: csv.Reader) -> List<List<List<u8>>> {
  without_blanks(csv.table_of(reader.remaining(), ','))
}

// The reader knows of no header, since it would take a blank row for one.
spec fn reads_any_row(reader: csv.Reader) -> Bool {
  reader.separator_byte() == ','
    and not reader.is_exact()
    and reader.names.size == 0
    and (reader.has_failed() or reader.max_cells == system.no_limit)
}

spec fn is_rest_csv(reader: csv.Reader) -> Bool {
  not reader.has_failed() and csv.is_table(reader.remaining(), ',', system.no_limit)
}

// Reads the header, which is the first row that isn't blank.
pub fn Entries.of(sheet: Str) -> Entries {
  claim is_well_formed(sheet) == (succeeds and result.is_rest_well_formed())
  claim if succeeds { result.remaining() == rows_of(sheet) }

  var reader = csv.reader(sheet, ',')
  header = next_cells(edit reader) else []
  headings = header.map(cell => cell.lower_ascii())
  prove headings.size == headings_of(sheet).size
  prove every at, heading in headings { heading == headings_of(sheet)[at] }
  line = reader.line
  if has_repeat(headings) { fail csv.ParseError { line, kind: :duplicate_column } }
  food = column(headings, "food", line)
  nutrient = column(headings, "nutrient", line)
  amount = column(headings, "amount", line)
  unit = column(headings, "unit", line)
  is_unnamed_after_amount = headings.get(amount + 1) is some(heading) and heading.is_blank()
  Entries { reader, width: headings.size, food, nutrient, amount, unit, is_unnamed_after_amount }
}

pub fn Entries.next(edit self) -> Found? {
  claim (old self).is_rest_well_formed()
    == (succeeds
      and (result is not some(found) or found.slips.is_empty())
      and @is_rest_well_formed())
  claim if succeeds {
    match result {
      some(Found { entry: some(entry), .. }) =>
        (old self).remaining() == [entry.row()] + @remaining()
      some(found) => not found.slips.is_empty()
      none => (old self).remaining().size == 0 and @is_rest_well_formed()
    }
  }

  cells = try next_cells(edit @reader)
  (line, slips) = (@reader.line, @slips_in(cells))
  if cells.size != @width { return Found { line, entry: none, slips } }
  entry = Entry {
    food: cells[@food],
    nutrient: cells[@nutrient],
    amount: cells[@amount],
    unit: cells[@unit],
  }

  Found { line, entry, slips }
}

fn Entries.slips_in(self, cells: [Text]) -> List<Slip> {
  var slips = List<Slip>()
  if cells.size != @width { slips.push(:wrong_cell_count) }
  if cells.get(@food) is some(food) and food.is_blank() { slips.push(:no_food) }
  if @is_unnamed_after_amount and cells.get(@amount + 1) is some(cell) and not cell.is_blank() {
    slips.push(:split_amount)
  }

  slips
}

// Returns the cells of the next row that isn't blank, without the spaces around them. Spreadsheets
// save a blank line as a row of empty cells.
fn next_cells(edit reader: csv.Reader) -> List<Text>? {
  proved require reads_any_row(reader)
  claim reads_any_row(reader)
  claim is_rest_csv(old reader) == (succeeds and is_rest_csv(reader))
  claim if succeeds {
    before = unread(old reader)
    if result is some(cells) {
      before.size > 0
        and unread(reader) == before[1..]
        and cells.size == before[0].size
        and every at, cell in cells { cell == before[0][at].trim() }
    } else {
      before.size == 0 and unread(reader).size == 0 and is_rest_csv(reader)
    }
  }

  loop {
    invariant unread(reader) == unread(old reader)

    spec rows = csv.table_of(reader.remaining(), ',')
    if not next_row(edit reader) { return none }
    proof sheet_layout.split_off_first(rows[0], rows[1..])
    cells: List<Text> = reader.row.map(cell => cell.trim())
    prove every at, cell in cells { cell == rows[0][at].trim() }
    prove cells.all(cell => cell.is_empty()) == is_blank(rows[0])
    if not cells.all(cell => cell.is_empty()) { return cells }
  }
}

// Restates what csv claims of a row, in this module's terms.
fn next_row(edit reader: csv.Reader) -> Bool {
  proved require reads_any_row(reader)
  claim reads_any_row(reader)
  claim is_rest_csv(old reader) == (succeeds and is_rest_csv(reader))
  claim if succeeds {
    before = csv.table_of((old reader).remaining(), ',')
    after = csv.table_of(reader.remaining(), ',')
    if result {
      before.size > 0
        and after == before[1..]
        and reader.row.size == before[0].size
        and every at, cell in reader.row { cell == before[0][at] }
    } else {
      before.size == 0 and after.size == 0 and is_rest_csv(reader)
    }
  }

  reader.next()
}

// Any number of headings may be empty.
fn has_repeat(headings: [Text]) -> Bool {
  claim result != is_each_new(headings.map(heading => heading.bytes))

  var seen = Set<Text>()
  for at, heading in headings {
    invariant every name: Text { seen.has(name) == headings[..at].has(name) }
    invariant every done in 0..at {
      headings[done].size == 0 or every earlier in 0..done { headings[earlier] != headings[done] }
    }

    if not seen.add(heading) and not heading.is_empty() { return true }
  }

  false
}

fn column(headings: [Text], name: Str, line: Int) -> Int {
  headings.find(name) else fail MissingColumn { line, name }
}
