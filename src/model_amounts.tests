// Compares the label for one amount or limit with the slow model's.
import ./model { Halves, ModelNutrient, ModelScale, Rounds, Weight, decimal_text }
import ./problems { Refused }
import ./sheets
import ./table_file
import ./tables { Version }

// `values` are the last two cells of the row, or none if it has to be refused.
fn expect_fat(version: Version, amount: Str, values: Text?, unit: Str = "g") {
  sheet = "food,nutrient,amount,unit\nbar,fat,{amount},{unit}\n"
  if values is some(cells) {
    expect sheets.declare(version, sheet) == "food,nutrient,declared,percent\nbar,fat,{cells}\n"
  } else {
    expect sheets.declare(version, sheet) fails Refused { .. }
  }
}

fn grams_text(micrograms: Int) -> Text {
  "{micrograms / 1_000_000}.{(micrograms % 1_000_000).zero_pad(6)}"
}

// Every boundary and every tie is a whole number of fortieths. This many reach past the last
// boundary, and past the first tie of each step.
fn fortieths_to_try(scale: ModelScale) -> Int {
  max(scale.bands.sum(band => band.width) * 20 + 40, 240)
}

// The multiples of `spacing` up to `count` of them, each with the number on either side.
fn on_and_beside(spacing: Int, count: Int) -> List<Int> {
  var numbers: List<Int> = [0, 1]
  for index in 1..=count {
    for offset in -1..=1 { numbers.push(index * spacing + offset) }
  }

  numbers
}

test "the named version's labels match the model" (named: ModelNutrient, other: ModelNutrient) {
  text = "version a\n{other.text()}version b\n{named.text()}version c\n{other.text()}"
  tables = table_file.read(text)
  for micrograms in on_and_beside(25_000, fortieths_to_try(named.amounts)) {
    expect_fat(tables.version("b"), grams_text(micrograms), named.print(micrograms, 10_000))
  }
}

// The amounts beside a boundary or a tie have decimals that never end.
test "fractions match the model" (nutrient: ModelNutrient) {
  tables = table_file.read("version a\n{nutrient.text()}")
  for top in on_and_beside(21_000_000, fortieths_to_try(nutrient.amounts)) {
    expect_fat(tables.version("a"), "{grams_text(top)}/840.0", nutrient.print(top, 8_400_000))
  }
}

test "converted amounts match the model" (nutrient: ModelNutrient, listed: Weight, given: Weight) {
  tables = table_file.read("version a\n{nutrient.text(unit: listed.text)}")
  for millionths in on_and_beside(25_000, fortieths_to_try(nutrient.amounts)) {
    amount = "{grams_text(millionths * listed.micrograms)}/{given.micrograms}"
    values = nutrient.print(millionths, 10_000, listed.text)
    expect_fat(tables.version("a"), amount, values, given.text)
  }
}

// These amounts are declared to the microgram, so that either basis lands where it's aimed.
test "each boundary and tie of a percentage matches the model" (
  percents: ModelScale,
  reference: Halves,
  is_exact: Bool,
) {
  basis = if is_exact { "exact" } else { "declared" }
  tables = table_file.read(
    "version a\nnutrient fat in g\namount any -> down to 0.000001\n"
      + "reference {decimal_text(reference * 750, 1)} g basis {basis}\n{percents.text("percent")}"
  )

  // This many micrograms are a fortieth of 1% of the reference amount.
  fortieth = reference * 1875
  for micrograms in on_and_beside(fortieth, fortieths_to_try(percents)) {
    grams = grams_text(micrograms)
    percent = percents.print(micrograms * 100, fortieth * 40, "%")
    expect_fat(tables.version("a"), grams, percent.map(figure => "{grams} g,{figure.text}"))
  }
}

fn expect_limits(nutrient: ModelNutrient, listed: Weight, given: Weight) {
  tables = table_file.read("version a\n{nutrient.text(unit: listed.text)}")
  highest = nutrient.highest_limit()
  limits = on_and_beside(25_000, fortieths_to_try(nutrient.amounts)) + on_and_beside(highest, 2)
  for millionths in limits.filter(limit => limit >= 0) {
    amount = "<{grams_text(millionths * listed.micrograms)}/{given.micrograms}"
    values = if 0 < millionths <= highest { nutrient.print(0, 1, listed.text) } else { none }
    expect_fat(tables.version("a"), amount, values, given.text)
  }
}

test "limits match the model" (nutrient: ModelNutrient, listed: Weight, given: Weight) {
  expect_limits(nutrient, listed, given)
}

// These scales print nothing but 0 for a while, so that a limit often reaches over several ranges.
fn flattened(original: ModelScale) -> ModelScale {
  var scale = original
  for edit band in scale.bands {
    band.rule = match band.rule {
      :rounds(rounds) => :rounds(Rounds { ..rounds, trims: true })
      :missing => :missing
      else => :zero
    }
  }

  scale
}

test "limits over several ranges match the model" (nutrient: ModelNutrient) {
  (amounts, percents) = (flattened(nutrient.amounts), flattened(nutrient.percents))
  expect_limits(ModelNutrient { ..nutrient, amounts, percents }, :gram, :gram)
}
