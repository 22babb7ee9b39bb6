// Shorthand that the tests share.
import ./amounts { Amount }
import ./exact { Fraction, Numeral }
import ./problems { Problem, Refused }
import ./ranges { Boundary, Range }
import ./rounding { Rounding }
import ./scales { Tier, Rule, Scale }
import ./sizes { Dimension, FoodSize }

pub fn numeral(text: Str) -> Numeral { Numeral.read(text) else panic("not a numeral") }

pub fn fraction(text: Str) -> Fraction { Fraction.read(text) else panic("not a fraction") }

pub fn grams(quantity: Str) -> Amount { Amount { quantity: fraction(quantity), unit: "g" } }

pub fn food_size(text: Str) -> FoodSize { FoodSize.read(text) else panic("not a size") }

// Whether it's this many grams or milliliters.
pub fn is_size(size: FoodSize?, quantity: Str, dimension: Dimension) -> Bool {
  size?.dimension == dimension and size?.quantity.compare(fraction(quantity)) == 0
}

// What `read` is refused for, which is nothing if it succeeds.
fn refusal_of<T, E>(read: fn() -> T fails Refused | E) -> List<Problem> {
  _ = read() catch Refused(refused) { return refused.problems }
  []
}

pub fn problems<T, E>(read: fn() -> T fails Refused | E) -> List<Text> {
  refusal_of(read).map(problem => "{problem}")
}

pub fn wrong_lines<T, E>(read: fn() -> T fails Refused | E) -> List<Int> {
  refusal_of(read).map(problem => problem.line)
}

pub fn nearest(step: Str) -> Rule {
  :round(Rounding { step: numeral(step), direction: :nearest(:up) }, :kept)
}

// A tier for the numbers from `low` up to, but not including, `high`.
pub fn tier(low: Str, high: Str, take rule: Rule) -> Tier {
  range = Range {
    low: Boundary { at: fraction(low), is_included: true },
    high: Boundary { at: fraction(high), is_included: false },
  }

  Tier { range, rule }
}

pub fn scale_of(tiers: [Tier]) -> Scale {
  var scale = Scale.new()
  for each_tier in tiers { scale.add(each_tier) }
  scale
}

pub const lab_tables = """
  version "1"
    nutrient "fat" in g
      amount below 0.5 -> fixed 0
      amount from 0.5 below 5 -> nearest 0.5 ties up trim
      amount from 5 -> nearest 1 ties up
      reference 78 g basis declared
      percent any -> nearest 1 ties up
    nutrient "sodium" in mg
      amount below 5 -> fixed 0
      amount from 5 through 140 -> nearest 5 ties up
      amount above 140 -> nearest 10 ties up
      reference 2300 mg basis exact
      percent any -> nearest 1 ties up
    nutrient "vitamin D" in mcg
      amount below 50 -> nearest 0.1 ties up
      reference none
  """

pub const one_number_advice =
  "a measure can't begin with a number, so write one number, such as 1.5 or 3/2"

pub const joined_message =
  "a cell has a line break and a whole row's commas, so a stray quote may have joined rows"

pub const split_message =
  "there's text under the blank heading after amount, and a comma in the amount may be the cause"

pub fn invisible_message(column: Str, code: Str) -> Text {
  "the {column} begins or ends with the invisible character U+{code}"
}
