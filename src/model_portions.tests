// Compares portions, and their labels from lab results, with a slow model of them.
import ./helpers { wrong_lines }
import ./lab_sheets
import ./model { Halves, ModelNutrient, Weight }
import ./portion_file
import ./table_file

// Few foods and names are used, so that rows often refer to each other.
type LabFood = bar | pie
type Small = Int where 1 <= it <= 3

table PortionName | text: Str {
  serving         | "serving"
  big_serving     | "Serving"
  family_box      | "family box"
  half_cup        | "1/2 cup"
  liter           | "L"
  marked          | "\u{ad}serving"
  blank           | ""
}

// `scale` is how many grams or milliliters it is.
table SizeUnit | text: Str | scale: Int | is_volume: Bool {
  gram         | "g"       | 1          | false
  kilogram     | "kg"      | 1000       | false
  small_ml     | "ml"      | 1          | true
  big_ml       | "mL"      | 1          | true
  small_l      | "l"       | 1000       | true
  big_l        | "L"       | 1000       | true
}

type Measure = unit(SizeUnit) | serving | family_box | half_cup

// This is `top / bottom` grams, milliliters or portions, whichever unit it's written in.
data ModelSize { top: Small, bottom: Small, measure: Measure }
data ModelPortion { food: LabFood, name: PortionName, size: ModelSize }
type ModelPortions = List<ModelPortion> where it.size <= 12

// `fourths` is the amount, in fourths of a milligram, whichever unit it's written in.
data LabRow {
  food: LabFood,
  name: LabNutrient,
  fourths: Halves,
  is_limit: Bool,
  unit: Weight,
  per: ModelSize,
}

type LabNutrient = iron | zinc | salt

// Grams or milliliters.
data Bulk { top: Int, bottom: Int, is_volume: Bool }

fn ModelSize.text(self) -> Text {
  match @measure {
    :unit(unit) => "{@top}/{@bottom * unit.scale} {unit.text}"
    :serving => "{@top}/{@bottom}  serving"
    :family_box => "{@top}.0/{@bottom} family box"
    :half_cup => "{@top} 1/2 cup"
  }
}

// Returns none if it's measured in a portion that isn't among these, or can't be a measure.
fn ModelSize.bulk(self, food: LabFood, portions: [ModelPortion]) -> Bulk? {
  if @measure is :unit(unit) {
    return Bulk { top: @top, bottom: @bottom, is_volume: unit.is_volume }
  }

  at = try @position(food, portions)
  each_one = try portions[at].size.bulk(food, portions[..at])
  Bulk { ..each_one, top: each_one.top * @top, bottom: each_one.bottom * @bottom }
}

fn ModelSize.position(self, food: LabFood, portions: [ModelPortion]) -> Int? {
  name: PortionName = match @measure {
    :serving => :serving
    :family_box => :family_box
    :half_cup | :unit(_) => return none
  }

  portions.find_where(portion => portion.food == food and portion.name == name)
}

fn ModelPortion.is_right(self, earlier: [ModelPortion]) -> Bool {
  @name is not (:liter | :marked | :blank)
    and not earlier.any(other => other.food == @food and other.name == @name)
    and (@size.measure is :unit(_) or @size.position(@food, earlier) is not none)
}

fn portions_text(portions: [ModelPortion]) -> Text {
  rows = portions.map(portion => "{portion.size.text()},{portion.food},{portion.name.text}\n")
  "size,food,portion\n{rows.join("")}"
}

test "a file's wrong portions match the model" (portions: ModelPortions) {
  var wrong = List<Int>()
  for at, portion in portions {
    if not portion.is_right(portions[..at]) { wrong.push(at + 2) }
  }

  expect wrong_lines(() => portion_file.read(portions_text(portions))) == wrong
}

// The version lacks salt. Returns the row's line for the portion, or none if it can't have one.
fn LabRow.print(self, nutrients: [ModelNutrient], portions: [ModelPortion], at: Int) -> Text? {
  (size, per) = (try portions[at].size.bulk(@food, portions), try @per.bulk(@food, portions))
  if size.is_volume != per.is_volume { return none }
  (top, bottom) = (@fourths * 25 * size.top * per.bottom, size.bottom * per.top)
  nutrient = try nutrients.get(Int(@name))
  if @is_limit and top * 10_000 > nutrient.highest_limit() * bottom { return none }
  values = try nutrient.print(if @is_limit { 0 } else { top }, bottom, "mg")
  "{@food},{portions[at].name.text},{@name},{values}\n"
}

fn results_text(rows: [LabRow]) -> Text {
  lines = rows.map(row => {
    sign = if row.is_limit { "<" } else { "" }
    amount = "{sign}{row.fourths * 250}/{row.unit.micrograms}"
    "{row.per.text()},{row.food},{row.name},{amount},{row.unit.text}\n"
  })

  "per,food,nutrient,amount,unit\n{lines.join("")}"
}

test "each portion's label matches the model" (
  nutrients: [ModelNutrient; 2],
  drawn: ModelPortions,
  rows: List<LabRow>,
) {
  expect_labels(nutrients, drawn, rows.map(row => LabRow { ..row, is_limit: false }))
}

test "each portion's label matches the model when some results are limits" (
  nutrients: [ModelNutrient; 2],
  drawn: ModelPortions,
  rows: List<LabRow>,
) {
  expect_labels(nutrients, drawn, rows)
}

fn expect_labels(nutrients: [ModelNutrient], drawn: [ModelPortion], rows: [LabRow]) {
  var portions = List<ModelPortion>()
  for portion in drawn {
    if portion.is_right(portions) { portions.push(portion) }
  }

  tables =
    table_file.read("version a\n{nutrients[0].text("iron", "mg")}{nutrients[1].text("zinc", "mg")}")
  (version, given) = (tables.version("a"), portion_file.read(portions_text(portions)))

  // Each row is tried alone too, since most rows of a long sheet are repeats.
  var right_rows = List<LabRow>(), wrong = List<Int>()
  for at, row in rows {
    own = List.filled_by(portions.size, n => n).filter(n => portions[n].food == row.food)
    suits = not own.is_empty() and own.all(n => row.print(nutrients, portions, n) is not none)
    expect wrong_lines(() => lab_sheets.declare(version, given, results_text([row]))).is_empty()
      == suits
    if not suits or rows[..at].any(other => other.repeats(row)) { wrong.push(at + 2) }
    if suits and not right_rows.any(other => other.repeats(row)) { right_rows.push(row) }
  }

  expect wrong_lines(() => lab_sheets.declare(version, given, results_text(rows))) == wrong

  var output = "food,portion,nutrient,declared,percent\n"
  for at, portion in portions {
    for row in right_rows.filter(row => row.food == portion.food) {
      output.add(row.print(nutrients, portions, at) else panic("the row is right"))
    }
  }

  expect lab_sheets.declare(version, given, results_text(right_rows)) == output
}

fn LabRow.repeats(self, other: LabRow) -> Bool { @food == other.food and @name == other.name }
