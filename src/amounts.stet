// An amount of a nutrient as the user gives it, before any table is looked at.
import ./exact { Fraction }
import ./notation { amount_value, is_limit_text }
import ./sizes { Dimension, FoodSize }

// An exact amount of a nutrient. If it `is_limit`, the food has less than that, and perhaps none.
pub data Amount { quantity: Fraction, unit: Text, is_limit: Bool = false }
  where not (is_limit and quantity.numerator.is_zero())

// One size is a weight and the other is a volume, and nothing says how dense the food is.
pub data MixedSizes { per: Dimension, portion: Dimension }

pub MixedSizes is Shown {
  fn text(self) -> Text {
    "the amount is per {@per.name}, but the portion is a {@portion.name}"
  }
}

// Reads a number such as 2.5 or 10/3, or a limit above 0 such as <0.1 or < 1/4.
pub fn Amount.read(text: Str, unit: Str) -> Amount? {
  // A limit is never taken for an exact amount, or the reverse, and any other text is refused.
  claim result?.quantity.value() == amount_value(text)
  claim if result is some(amount) {
    amount.is_limit == is_limit_text(text) and amount.unit == unit
  }

  rest = text.strip_prefix("<") else return Amount { quantity: try Fraction.read(text), unit }
  limit = try Fraction.read(rest.trim_start_chars(" "))
  if limit.numerator.is_zero() { return none }
  Amount { quantity: limit, unit, is_limit: true }
}

// If `per` of a food has this amount, returns the exact amount that `portion` of it has.
pub fn Amount.in_portion(self, per: FoodSize, portion: FoodSize) -> Amount fails MixedSizes {
  // A weight is never taken for a volume, or the reverse.
  claim succeeds == (per.dimension == portion.dimension)
  claim if succeeds {
    scaled = @quantity.value().times(portion.quantity.value()).over(per.quantity.value())
    result.quantity.value() == scaled and result.unit == @unit and result.is_limit == @is_limit
  }

  if per.dimension != portion.dimension {
    fail MixedSizes { per: per.dimension, portion: portion.dimension }
  }

  quantity = @quantity.times(portion.quantity).divided_by(per.quantity)
  Amount { quantity, unit: @unit, is_limit: @is_limit }
}
