// Compares the library, from table text to printed sheet, with a slow model that shares no code
// with it. The model's tables count in hundredths, and it rounds by walking through the multiples.
import ./helpers { wrong_lines }
import ./lab_sheets
import ./portion_file
import ./problems { Refused }
import ./sheets
import ./table_file
import ./tables { Version }

table Step  | text: Str | hundredths: Int | places: Int {
  twentieth | "0.05"    | 5               | 2
  tenth     | "0.1"     | 10              | 1
  quarter   | "0.25"    | 25              | 2
  half      | "0.5"     | 50              | 1
  one       | "1"       | 100             | 0
  two       | "2.0"     | 200             | 1
  ten       | "10"      | 1000            | 0
}

type Way = ties_up | ties_down | ties_even | up | down
data Rounds { step: Step, way: Way, trims: Bool }

type BandRule = rounds(Rounds) | zero | bare_wording | counted_wording | missing

// A range that starts where the one before it ends. The first starts at 0.
type Halves = Int where 1 <= it <= 10
data Band { width: Halves, has_its_end: Bool, rule: BandRule }
type Bands = List<Band> where it.size <= 3

// `rest` is the rule for the numbers beyond the last band.
data ModelScale { bands: Bands, rest: Rounds, is_written_backward: Bool }
data ModelNutrient { amounts: ModelScale, percents: ModelScale, reference: Halves, is_exact: Bool }

// What's printed, and how many hundredths that declares.
data Printed { text: Text, hundredths: Int? }

fn decimal_text(hundredths: Int, places: Int) -> Text {
  match places {
    0 => "{hundredths / 100}"
    1 => "{hundredths / 100}.{hundredths % 100 / 10}"
    else => "{hundredths / 100}.{(hundredths % 100).zero_pad(2)}"
  }
}

fn Rounds.text(self) -> Text {
  rule = match @way {
    :ties_up => "nearest {@step.text} ties up"
    :ties_down => "nearest {@step.text} ties down"
    :ties_even => "nearest {@step.text} ties even"
    :up => "up to {@step.text}"
    :down => "down to {@step.text}"
  }

  if @trims { "{rule} trim" } else { rule }
}

// Returns none if the table leaves this range out.
fn BandRule.text(self, keyword: Str) -> Text? {
  match self {
    :rounds(rounds) => rounds.text()
    :zero => "fixed 0"
    :counted_wording if keyword == "amount" => "say little counts as 0.75"
    :counted_wording | :bare_wording => "say little"
    :missing => none
  }
}

fn ModelScale.text(self, keyword: Str) -> Text {
  var lines = List<Text>(), low_end = "", boundary = 0
  for band in @bands {
    boundary += band.width * 50
    number = decimal_text(boundary, 1)
    (ends, starts) = if band.has_its_end { ("through", "above") } else { ("below", "from") }
    if band.rule.text(keyword) is some(rule) {
      lines.push("{keyword} {low_end} {ends} {number} -> {rule}\n")
    }

    low_end = "{starts} {number}"
  }

  if @bands.is_empty() { low_end = "any" }
  lines.push("{keyword} {low_end} -> {@rest.text()}\n")
  if @is_written_backward { lines.reverse() }
  lines.join("")
}

// Every boundary and every tie is a whole number of fortieths. This many reach past the last
// boundary, and past the first tie of each step.
fn ModelScale.fortieths_to_try(self) -> Int { max(@bands.sum(band => band.width) * 20 + 40, 240) }

fn ModelNutrient.text(self, name: Str = "fat", unit: Str = "g") -> Text {
  basis = if @is_exact { "exact" } else { "declared" }
  "nutrient \"{name}\" in {unit}\n{@amounts.text("amount")}{@percents.text("percent")}"
    + "reference {decimal_text(@reference * 750, 1)} {unit} basis {basis}\n"
}

// Here and below, the exact number is `top / bottom` hundredths.
fn Rounds.print(self, top: Int, bottom: Int, suffix: Str) -> Printed {
  step = @step.hundredths
  var count = 0
  while (count + 1) * step * bottom <= top { count += 1 }
  (to_lower, to_upper) = (top - count * step * bottom, (count + 1) * step * bottom - top)
  goes_up = match @way {
    :up => to_lower > 0
    :down => false
    _ if to_lower != to_upper => to_upper < to_lower
    :ties_up => true
    :ties_down => false
    :ties_even => count % 2 == 1
  }

  hundredths = step * if goes_up { count + 1 } else { count }
  places_needed = if hundredths % 100 == 0 { 0 } else if hundredths % 10 == 0 { 1 } else { 2 }
  places = if @trims { places_needed } else { @step.places }
  Printed { text: "{decimal_text(hundredths, places)}{suffix}", hundredths }
}

fn ModelScale.rule_for(self, top: Int, bottom: Int) -> BandRule {
  var boundary = 0
  for band in @bands {
    boundary += band.width * 50 * bottom
    if top < boundary or (top == boundary and band.has_its_end) { return band.rule }
  }

  :rounds(@rest)
}

fn ModelScale.print(self, top: Int, bottom: Int, suffix: Str) -> Printed? {
  match @rule_for(top, bottom) {
    :rounds(rounds) => rounds.print(top, bottom, suffix)
    :zero => Printed { text: "0{suffix}", hundredths: 0 }
    :bare_wording => Printed { text: "little", hundredths: none }
    :counted_wording => Printed { text: "little", hundredths: 75 }
    :missing => none
  }
}

// Returns none if a rule is missing.
fn ModelNutrient.print(self, top: Int, bottom: Int, unit: Str = "g") -> Text? {
  declared = try @amounts.print(top, bottom, " {unit}")
  (part, divisor) = if @is_exact { (top, bottom) } else { (try declared.hundredths, 1) }
  percent = try @percents.print(part * 100 * 100, divisor * @reference * 750, "%")
  "{declared.text},{percent.text}"
}

const output_header = "food,nutrient,declared,percent\n"

// `values` are the last two cells of the row, or none if it has to be refused.
fn expect_fat(version: Version, amount: Str, values: Text?, unit: Str = "g") {
  sheet = "food,nutrient,amount,unit\nbar,fat,{amount},{unit}\n"
  if values is some(cells) {
    expect sheets.declare(version, sheet) == "{output_header}bar,fat,{cells}\n"
  } else {
    expect sheets.declare(version, sheet) fails Refused { .. }
  }
}

fn grams_text(micrograms: Int) -> Text {
  "{micrograms / 1_000_000}.{(micrograms % 1_000_000).zero_pad(6)}"
}

// The multiples of `spacing` up to `count` of them, each with the number on either side.
fn on_and_beside(spacing: Int, count: Int) -> List<Int> {
  var numbers: List<Int> = [0, 1]
  for index in 1..=count {
    for offset in -1..=1 { numbers.push(index * spacing + offset) }
  }

  numbers
}

test "the named version's labels match the model" (named: ModelNutrient, other: ModelNutrient) {
  text = "version a\n{other.text()}version b\n{named.text()}version c\n{other.text()}"
  tables = table_file.read(text)
  for micrograms in on_and_beside(25_000, named.amounts.fortieths_to_try()) {
    expect_fat(tables.version("b"), grams_text(micrograms), named.print(micrograms, 10_000))
  }
}

// The amounts beside a boundary or a tie have decimals that never end.
test "fractions match the model" (nutrient: ModelNutrient) {
  tables = table_file.read("version a\n{nutrient.text()}")
  for top in on_and_beside(21_000_000, nutrient.amounts.fortieths_to_try()) {
    expect_fat(tables.version("a"), "{grams_text(top)}/840.0", nutrient.print(top, 8_400_000))
  }
}

table Weight | text: Str  | micrograms: Int {
  gram       | "g"        | 1_000_000
  milligram  | "mg"       | 1000
  mcg        | "mcg"      | 1
  micro_sign | "\u{b5}g"  | 1
  greek_mu   | "\u{3bc}g" | 1
}

test "converted amounts match the model" (nutrient: ModelNutrient, listed: Weight, given: Weight) {
  tables = table_file.read("version a\n{nutrient.text(unit: listed.text)}")
  for millionths in on_and_beside(25_000, nutrient.amounts.fortieths_to_try()) {
    amount = "{grams_text(millionths * listed.micrograms)}/{given.micrograms}"
    values = nutrient.print(millionths, 10_000, listed.text)
    expect_fat(tables.version("a"), amount, values, given.text)
  }
}

// These amounts are declared to the microgram, so that either basis lands where it's aimed.
test "each boundary and tie of a percentage matches the model" (
  percents: ModelScale,
  reference: Halves,
  is_exact: Bool,
) {
  basis = if is_exact { "exact" } else { "declared" }
  tables = table_file.read(
    "version a\nnutrient fat in g\namount any -> down to 0.000001\n"
      + "reference {decimal_text(reference * 750, 1)} g basis {basis}\n{percents.text("percent")}"
  )

  // This many micrograms are a fortieth of 1% of the reference amount.
  fortieth = reference * 1875
  for micrograms in on_and_beside(fortieth, percents.fortieths_to_try()) {
    grams = grams_text(micrograms)
    percent = percents.print(micrograms * 100, fortieth * 40, "%")
    expect_fat(tables.version("a"), grams, percent.map(figure => "{grams} g,{figure.text}"))
  }
}

// Returns the highest limit, in millionths of the unit, whose amounts all get one label. Each
// boundary and tie is a multiple of `spacing`, so it tries all of those, and a number after each.
fn ModelNutrient.highest_limit(self) -> Int {
  spacing = if @is_exact { 25_000.gcd(@reference * 1875) } else { 25_000 }
  label = @print(0, 1) else return 0
  var at = 0
  while @print(at, 10_000) == label and @print(at + 1, 10_000) == label { at += spacing }
  at
}

fn expect_limits(nutrient: ModelNutrient, listed: Weight, given: Weight) {
  tables = table_file.read("version a\n{nutrient.text(unit: listed.text)}")
  highest = nutrient.highest_limit()
  limits = on_and_beside(25_000, nutrient.amounts.fortieths_to_try()) + on_and_beside(highest, 2)
  for millionths in limits.filter(limit => limit >= 0) {
    amount = "<{grams_text(millionths * listed.micrograms)}/{given.micrograms}"
    values = if 0 < millionths <= highest { nutrient.print(0, 1, listed.text) } else { none }
    expect_fat(tables.version("a"), amount, values, given.text)
  }
}

test "limits match the model" (nutrient: ModelNutrient, listed: Weight, given: Weight) {
  expect_limits(nutrient, listed, given)
}

// These scales print nothing but 0 for a while, so that a limit often reaches over several ranges.
fn ModelScale.flattened(self) -> ModelScale {
  var scale = self
  for edit band in scale.bands {
    band.rule = match band.rule {
      :rounds(rounds) => :rounds(Rounds { ..rounds, trims: true })
      :missing => :missing
      else => :zero
    }
  }

  scale
}

test "limits over several ranges match the model" (nutrient: ModelNutrient) {
  (amounts, percents) = (nutrient.amounts.flattened(), nutrient.percents.flattened())
  expect_limits(ModelNutrient { ..nutrient, amounts, percents }, :gram, :gram)
}

// Sheets of several rows. Some of these names differ only in their case.
table Food | cell: Str {
  bar      | "bar"
  big_bar  | "Bar"
  soup     | `"soup, ""hot"""`
  oat_bar  | "oat\u{a0}bar"
  padded   | "bar\u{a0} "
  mark     | "\u{200e}"
  empty    | ""
  spaces   | "\" \u{a0}\""
}

table Name  | text: Str   | unit: Str {
  fat       | "fat"       | "g"
  big_fat   | "Fat"       | "Mg"
  vitamin_d | "vitamin D" | "IU"
  salt      | "salt"      | "mg"
}

// The named version lacks salt, which the versions around it have.
data ModelVersion { fat: ModelNutrient, big_fat: ModelNutrient, vitamin_d: ModelNutrient }

fn ModelVersion.get(self, name: Name) -> ModelNutrient? {
  match name {
    :fat => @fat
    :big_fat => @big_fat
    :vitamin_d => @vitamin_d
    :salt => none
  }
}

fn ModelVersion.tables_text(self, other: ModelNutrient) -> Text {
  named = Name.all.filter_map(name => @get(name)?.text(name.text, name.unit)).join("")
  others = Name.all.map(name => other.text(name.text, name.unit)).join("")
  "version b\n{others}version B\n{named}version c\n{others}"
}

type Divisor = Int where 1 <= it <= 40
type Slip = unit_in_other_case | negative_amount | extra_cell | missing_cell

// What's in a column other than the four, or in its heading.
table Filler     | cell: Str {
  empty          | ""
  space          | " "
  no_break_space | "\u{a0}"
  zero           | "0"
}

data ModelRow {
  food: Food,
  name: Name,
  top: u8,
  bottom: Divisor,
  slip: Slip?,
  fillers: [Filler; 3],
}

// `turn` says which of the four columns comes first, and `at` where another is put among them.
data Layout { turn: u8, extras: Extras }
type Extras = List<Extra> where it.size <= 3
data Extra { at: u8, heading: Filler }

fn Layout.arrange(self, cells: [Text], extra_cells: [Text]) -> List<Text> {
  var line = List.filled_by(4, at => cells[(at + @turn) % 4])
  for index, extra in @extras { line.insert(extra.at % (line.size + 1), extra_cells[index]) }
  line
}

// Headings that aren't empty differ in their length, so that none is given twice.
fn Layout.header(self) -> List<Text> {
  extra_headings = List.filled_by(@extras.size, at => @extras[at].heading.cell.repeat(at + 1))
  @arrange(["food", "nutrient", "amount", "unit"], extra_headings)
}

fn Layout.cells_of(self, row: ModelRow) -> List<Text> {
  @arrange(row.cells(), row.fillers.map(filler => "{filler.cell}"))
}

fn Layout.has_text_after_amount(self, row: ModelRow) -> Bool {
  header = @header()
  for at in 1..header.size {
    if header[at - 1] == "amount" and is_spaces(header[at]) {
      return not is_spaces(@cells_of(row)[at])
    }
  }

  false
}

fn is_spaces(cell: Str) -> Bool { cell.char_list().all(char => char is ' ' | '\u{a0}') }

fn ModelRow.cells(self) -> List<Text> {
  unit = @name.unit
  other_case = if unit == unit.lower_ascii() { unit.upper_ascii() } else { unit.lower_ascii() }
  sign = if @slip == :negative_amount { "-" } else { "" }
  unit_cell: Text = if @slip == :unit_in_other_case { other_case } else { unit }
  [@food.cell, @name.text, "{sign}{@top}/{@bottom}", unit_cell]
}

// Returns the row's line of output, or none if it's wrong.
fn ModelVersion.print(self, layout: Layout, row: ModelRow, earlier: [ModelRow]) -> Text? {
  if row.food is :empty | :spaces | :padded | :mark { return none }
  if row.slip is not none or layout.has_text_after_amount(row) { return none }

  // A row whose cells don't line up with the header isn't known to be about any food.
  lined_up = earlier.filter(other => other.slip != :extra_cell and other.slip != :missing_cell)
  if lined_up.any(other => other.food == row.food and other.name == row.name) { return none }
  values = try (try @get(row.name)).print(Int(row.top) * 100, row.bottom, row.name.unit)
  "{row.food.cell},{row.name.text},{values}\n"
}

fn line_text(cells: [Text], slip: Slip? = none) -> Text {
  surplus = if slip == :extra_cell { 1 } else if slip == :missing_cell { -1 } else { 0 }
  List.filled_by(cells.size + surplus, at => cells[at % cells.size]).join(",")
}

fn sheet_text(rows: [ModelRow], layout: Layout) -> Text {
  var lines: List<Text> = [line_text(layout.header())]
  lines.append(rows.map(row => line_text(layout.cells_of(row), row.slip)))
  lines.join("\n")
}

test "a sheet of several nutrients matches the model" (
  named: ModelVersion,
  other: ModelNutrient,
  rows: List<ModelRow>,
  layout: Layout,
) {
  tables = table_file.read(named.tables_text(other))
  var right_rows = List<ModelRow>(), output = "{output_header}", wrong = List<Int>()
  for at, row in rows {
    if named.print(layout, row, rows[..at]) is some(line) {
      right_rows.push(row)
      output.add(line)
    } else {
      wrong.push(at + 2)
    }
  }

  expect wrong_lines(() => sheets.declare(tables.version("B"), sheet_text(rows, layout))) == wrong

  // Once the wrong rows are taken out, the rest are declared.
  expect sheets.declare(tables.version("B"), sheet_text(right_rows, layout)) == output
}

// Lab results. Few foods and names are used, so that rows often refer to each other.
type LabFood = bar | pie
type Small = Int where 1 <= it <= 3

table PortionName | text: Str {
  serving         | "serving"
  big_serving     | "Serving"
  family_box      | "family box"
  half_cup        | "1/2 cup"
  liter           | "L"
  marked          | "\u{ad}serving"
  blank           | ""
}

// `scale` is how many grams or milliliters it is.
table SizeUnit | text: Str | scale: Int | is_volume: Bool {
  gram         | "g"       | 1          | false
  kilogram     | "kg"      | 1000       | false
  small_ml     | "ml"      | 1          | true
  big_ml       | "mL"      | 1          | true
  small_l      | "l"       | 1000       | true
  big_l        | "L"       | 1000       | true
}

type Measure = unit(SizeUnit) | serving | family_box | half_cup

// This is `top / bottom` grams, milliliters or portions, whichever unit it's written in.
data ModelSize { top: Small, bottom: Small, measure: Measure }
data ModelPortion { food: LabFood, name: PortionName, size: ModelSize }
type ModelPortions = List<ModelPortion> where it.size <= 12

// `fourths` is the amount, in fourths of a milligram, whichever unit it's written in.
data LabRow {
  food: LabFood,
  name: LabNutrient,
  fourths: Halves,
  is_limit: Bool,
  unit: Weight,
  per: ModelSize,
}

type LabNutrient = iron | zinc | salt

// Grams or milliliters.
data Bulk { top: Int, bottom: Int, is_volume: Bool }

fn ModelSize.text(self) -> Text {
  match @measure {
    :unit(unit) => "{@top}/{@bottom * unit.scale} {unit.text}"
    :serving => "{@top}/{@bottom}  serving"
    :family_box => "{@top}.0/{@bottom} family box"
    :half_cup => "{@top} 1/2 cup"
  }
}

// Returns none if it's measured in a portion that isn't among these, or can't be a measure.
fn ModelSize.bulk(self, food: LabFood, portions: [ModelPortion]) -> Bulk? {
  if @measure is :unit(unit) {
    return Bulk { top: @top, bottom: @bottom, is_volume: unit.is_volume }
  }

  at = try @position(food, portions)
  each_one = try portions[at].size.bulk(food, portions[..at])
  Bulk { ..each_one, top: each_one.top * @top, bottom: each_one.bottom * @bottom }
}

fn ModelSize.position(self, food: LabFood, portions: [ModelPortion]) -> Int? {
  name: PortionName = match @measure {
    :serving => :serving
    :family_box => :family_box
    :half_cup | :unit(_) => return none
  }

  portions.find_where(portion => portion.food == food and portion.name == name)
}

fn ModelPortion.is_right(self, earlier: [ModelPortion]) -> Bool {
  @name is not (:liter | :marked | :blank)
    and not earlier.any(other => other.food == @food and other.name == @name)
    and (@size.measure is :unit(_) or @size.position(@food, earlier) is not none)
}

fn portions_text(portions: [ModelPortion]) -> Text {
  rows = portions.map(portion => "{portion.size.text()},{portion.food},{portion.name.text}\n")
  "size,food,portion\n{rows.join("")}"
}

test "a file's wrong portions match the model" (portions: ModelPortions) {
  var wrong = List<Int>()
  for at, portion in portions {
    if not portion.is_right(portions[..at]) { wrong.push(at + 2) }
  }

  expect wrong_lines(() => portion_file.read(portions_text(portions))) == wrong
}

// The version lacks salt. Returns the row's line for the portion, or none if it can't have one.
fn LabRow.print(self, nutrients: [ModelNutrient], portions: [ModelPortion], at: Int) -> Text? {
  (size, per) = (try portions[at].size.bulk(@food, portions), try @per.bulk(@food, portions))
  if size.is_volume != per.is_volume { return none }
  (top, bottom) = (@fourths * 25 * size.top * per.bottom, size.bottom * per.top)
  nutrient = try nutrients.get(Int(@name))
  if @is_limit and top * 10_000 > nutrient.highest_limit() * bottom { return none }
  values = try nutrient.print(if @is_limit { 0 } else { top }, bottom, "mg")
  "{@food},{portions[at].name.text},{@name},{values}\n"
}

fn results_text(rows: [LabRow]) -> Text {
  lines = rows.map(row => {
    sign = if row.is_limit { "<" } else { "" }
    amount = "{sign}{row.fourths * 250}/{row.unit.micrograms}"
    "{row.per.text()},{row.food},{row.name},{amount},{row.unit.text}\n"
  })

  "per,food,nutrient,amount,unit\n{lines.join("")}"
}

test "each portion's label matches the model" (
  nutrients: [ModelNutrient; 2],
  drawn: ModelPortions,
  rows: List<LabRow>,
) {
  expect_labels(nutrients, drawn, rows.map(row => LabRow { ..row, is_limit: false }))
}

test "each portion's label matches the model when some results are limits" (
  nutrients: [ModelNutrient; 2],
  drawn: ModelPortions,
  rows: List<LabRow>,
) {
  expect_labels(nutrients, drawn, rows)
}

fn expect_labels(nutrients: [ModelNutrient], drawn: [ModelPortion], rows: [LabRow]) {
  var portions = List<ModelPortion>()
  for portion in drawn {
    if portion.is_right(portions) { portions.push(portion) }
  }

  tables =
    table_file.read("version a\n{nutrients[0].text("iron", "mg")}{nutrients[1].text("zinc", "mg")}")
  (version, given) = (tables.version("a"), portion_file.read(portions_text(portions)))

  // Each row is tried alone too, since most rows of a long sheet are repeats.
  var right_rows = List<LabRow>(), wrong = List<Int>()
  for at, row in rows {
    own = List.filled_by(portions.size, n => n).filter(n => portions[n].food == row.food)
    suits = not own.is_empty() and own.all(n => row.print(nutrients, portions, n) is not none)
    expect wrong_lines(() => lab_sheets.declare(version, given, results_text([row]))).is_empty()
      == suits
    if not suits or rows[..at].any(other => other.repeats(row)) { wrong.push(at + 2) }
    if suits and not right_rows.any(other => other.repeats(row)) { right_rows.push(row) }
  }

  expect wrong_lines(() => lab_sheets.declare(version, given, results_text(rows))) == wrong

  var output = "food,portion,nutrient,declared,percent\n"
  for at, portion in portions {
    for row in right_rows.filter(row => row.food == portion.food) {
      output.add(row.print(nutrients, portions, at) else panic("the row is right"))
    }
  }

  expect lab_sheets.declare(version, given, results_text(right_rows)) == output
}

fn LabRow.repeats(self, other: LabRow) -> Bool { @food == other.food and @name == other.name }
