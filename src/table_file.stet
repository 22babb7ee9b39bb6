// Reads a table file. One mistake refuses the whole file, since a line that was skipped could
// change what the lines after it mean.
import ./nutrients { DailyValue, Nutrient }
import ./scales { Scale }
import ./table_lines { BadLine, Detail, Line, Reference }
import ./tables { Tables, Version }

// `line` counts from 1.
pub data TableError { line: Int, message: Text }

pub TableError is Shown {
  fn text(self) -> Text { "line {@line}: {@message}" }
}

// The version and the nutrient that are being read, and what has been read before them.
type Reader { tables: Tables = Tables {}, version_name: Text? = none, draft: Draft? = none }

// A nutrient whose lines haven't all been read. `line` is where it starts.
type Draft {
  name: Text,
  unit: Text,
  line: Int,
  amounts: Scale = Scale.new(),
  percents: Scale = Scale.new(),
  has_reference_line: Bool = false,
  reference: Reference? = none,
}

pub fn read(text: Str) -> Tables {
  var reader = Reader {}
  for index, line_text in text.trim_prefix("\u{feff}").lines() {
    {
      if table_lines.read(line_text) is some(line) { reader.add(line, index + 1) }
    } catch BadLine(bad) {
      fail TableError { line: index + 1, message: bad.message }
    }
  }

  reader.finish_nutrient()
  if reader.version_name is none { fail TableError { line: 1, message: "there's no version" } }
  reader.tables
}

fn Reader.add(edit self, line: Line, number: Int) {
  match line {
    :version(name) => {
      @finish_nutrient()
      if @tables.versions.has(name) { fail bad_line("there's already a version \"{name}\"") }
      @tables.versions[name] = Version {}
      @version_name = name
    }
    :nutrient(name, unit) => {
      @finish_nutrient()
      version_name = @version_name else fail bad_line("a version line has to come first")
      if @tables.versions[version_name].nutrients.has(name) {
        fail bad_line("this version already has \"{name}\"")
      }

      @draft = Draft { name, unit, line: number }
    }
    :detail(detail) => {
      edit draft = @draft else fail bad_line("a nutrient line has to come first")
      draft.add(detail) catch scales.TierError(e) { fail bad_line(e.message) }
    }
  }
}

fn Reader.finish_nutrient(edit self) {
  draft = @draft.take() else return
  version_name = @version_name else panic("a nutrient only starts inside a version")
  @tables.versions[version_name].nutrients[draft.name] = draft.nutrient()
}

fn Draft.add(edit self, detail: Detail) {
  match detail {
    :amount(tier) => @amounts.add(tier)
    :percent(tier) => {
      if tier.rule is :say(wording) and wording.counts_as is not none {
        fail bad_line("only an amount's wording can count as a number")
      }

      @percents.add(tier)
    }
    :reference(reference) => {
      if @has_reference_line { fail bad_line("this nutrient already has a reference line") }
      if reference is some(given) and given.unit != @unit {
        fail bad_line("the reference has to be in {@unit}")
      }

      @has_reference_line = true
      @reference = reference
    }
  }
}

fn Draft.nutrient(self) -> Nutrient {
  if @amounts.tiers.is_empty() { fail @error("has no amount line") }
  if not @has_reference_line {
    fail @error("has no reference line (for no percentage, write: reference none)")
  }

  Nutrient { unit: @unit, amounts: @amounts, daily_value: @daily_value() }
}

fn Draft.daily_value(self) -> DailyValue? {
  match (@reference, @percents.tiers.is_empty()) {
    (some(reference), false) => DailyValue {
      reference: reference.amount,
      basis: reference.basis,
      percents: @percents,
    }
    (some(_), true) => fail @error("has a reference amount, but no percent line")
    (none, false) => fail @error("has a percent line, but no reference amount")
    (none, true) => none
  }
}

fn Draft.error(self, problem: Str) -> TableError {
  TableError { line: @line, message: "\"{@name}\" {problem}" }
}

fn bad_line(message: Str) -> BadLine { BadLine { message } }
