// The three kinds of CSV file that a user gives, and the columns of each.
import ./sheet_layout { Row, bytes_of, needed_headings }

// A sheet that `has_amounts` is checked for ones that a comma has split. One that `refuses_per`
// would have its amounts misread if that column were ignored, as other extra columns are.
pub table SheetKind | has_amounts: Bool | refuses_per: Bool {
  amounts           | true              | true
  lab_results       | true              | false
  portions          | false             | false
}

// The headings that a sheet needs, in the order of an entry's cells.
pub fn SheetKind.headings(self) -> List<Text> {
  claim bytes_of(result) == needed_headings(self)

  match self {
    :amounts => ["food", "nutrient", "amount", "unit"]
    :lab_results => ["food", "nutrient", "amount", "unit", "per"]
    :portions => ["food", "portion", "size"]
  }
}

// A row's cells under the headings that its kind needs. `line` is where the row starts.
pub type Entry { pub readonly kind: SheetKind, pub readonly line: Int, cells: List<Text> }
  claim @cells.size == needed_headings(@kind).size

pub spec fn Entry.row(self) -> Row { Row { cells: bytes_of(@cells) } }

pub fn Entry.new(kind: SheetKind, line: Int, take cells: List<Text>) -> Entry {
  proved require cells.size == needed_headings(kind).size

  Entry { kind, line, cells }
}

pub fn Entry.food(self) -> Str { @cells[0] }

// The nutrient or the portion that the row is about.
pub fn Entry.name(self) -> Str { @cells[1] }

pub fn Entry.amount(self) -> Str {
  proved require @kind.has_amounts

  @cells[2]
}

pub fn Entry.unit(self) -> Str {
  proved require @kind.has_amounts

  @cells[3]
}

pub fn Entry.per(self) -> Str {
  proved require @kind == :lab_results

  @cells[4]
}

pub fn Entry.size(self) -> Str {
  proved require @kind == :portions

  @cells[2]
}
