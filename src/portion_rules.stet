// What a file of portions says, for claims. None of this is built.
import ./notation { size_parts, unit_extent }
import ./portions { Portion }
import ./sheet_layout { Row, has_invisible_end, is_blank_text, is_well_formed, lists, rows_of }
import ./sizes { Extent }

pub spec fn size_in(row: Row) -> List<u8> { row.cell(2) }

// Whether every row is right, so that the file has to be accepted.
pub spec fn is_valid(file: [u8]) -> Bool {
  is_well_formed(file, :portions) and are_right(rows_of(file, :portions))
}

// Whether there's a portion for each row of the file, in order, and no more.
pub spec fn is_read_as(file: [u8], portions: [Portion]) -> Bool {
  are_portions_of(rows_of(file, :portions), portions)
}

pub spec fn are_right(rows: [Row]) -> Bool {
  every at, row in rows { is_right_after(rows[..at], row) }
}

pub spec fn is_right_after(earlier: [Row], row: Row) -> Bool {
  size = size_parts(size_in(row)) else return false
  not is_blank_text(row.name())
    and not has_invisible_end(row.food())
    and not has_invisible_end(row.name())
    and unit_extent(row.name()) is none
    and not lists(earlier, row.food(), row.name())
    and (unit_extent(size.measure) is not none or lists(earlier, row.food(), size.measure))
}

pub spec fn are_portions_of(rows: [Row], portions: [Portion]) -> Bool {
  portions.size == rows.size and every at, row in rows {
    portions[at].food == row.food()
      and portions[at].name == row.name()
      and size_among(portions[..at], row.food(), size_in(row)) is some(size)
      and portions[at].size.value().equals(size)
  }
}

// How much of the food a size is, if it's measured in a unit or in one of these portions.
pub spec fn size_among(portions: [Portion], food: [u8], text: [u8]) -> Extent? {
  parts = try size_parts(text)
  if unit_extent(parts.measure) is some(unit) { return unit.times(parts.count) }
  at = try portions.find_where(portion => portion.food == food and portion.name == parts.measure)
  portions[at].size.value().times(parts.count)
}
