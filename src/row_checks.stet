// The checks that a row has to pass before its amount or its size is read. They're made in the
// order of Fault's cases.
import ./faults { Fault }
import ./names { check_ends }
import ./sheet_kinds { Entry }
import ./sheet_layout { bytes_of, has_right_names, holds_a_row, is_text_at }
import ./sizes { size_of_unit }

// What a header says. `width` is the number of headings, and `columns` says which has each cell of
// an entry. `after_amount` is the column with a blank heading there, if that has to stay empty.
pub data Layout { width: Int, columns: List<Int>, after_amount: Int? } where columns.size > 0

pub spec fn Layout.fits(self, cells: [List<u8>]) -> Bool {
  cells.size == @width
    and not holds_a_row(cells, @width)
    and is_text_at(cells, @columns[0])
    and not (@after_amount is some(column) and is_text_at(cells, column))
}

// `cells` are the whole row, with the spaces around each.
pub fn layout_faults(layout: Layout, cells: [Text]) -> List<Fault> {
  var faults = List<Fault>()
  if cells.size != layout.width { faults.push(:wrong_cell_count) }
  if may_be_joined(cells, layout.width) { faults.push(:joined_rows) }
  if cells.get(layout.columns[0]) is some(food) and food.trim().is_blank() { faults.push(:no_food) }
  if layout.after_amount is some(column) and cells.get(column) is some(cell) {
    if not cell.trim().is_blank() { faults.push(:split_amount) }
  }

  faults
}

// The cells mustn't be trimmed, since the line feed may be at the start or the end of one.
pub fn may_be_joined(cells: [Text], width: Int) -> Bool {
  claim result == holds_a_row(bytes_of(cells), width)

  cells.any(cell => cell.has('\n') and cell.bytes.count(byte => byte == ',') + 1 >= width)
}

// `is_repeat` says whether an earlier row has the same food and name.
pub fn check_names(entry: Entry, is_repeat: Bool) fails Fault {
  claim succeeds == (has_right_names(entry.row(), entry.kind) and not is_repeat)

  match entry.kind {
    :amounts | :lab_results => {
      check_ends("food", entry.food())
      if is_repeat { fail :repeated_nutrient }
    }
    :portions => {
      if entry.name().is_blank() { fail :no_portion_name }
      check_ends("food", entry.food())
      check_ends("portion", entry.name())
      if size_of_unit(entry.name()) is not none { fail :portion_named_as_unit }
      if is_repeat { fail :repeated_portion }
    }
  }
}
