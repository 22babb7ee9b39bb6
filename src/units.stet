// The units that an amount of a nutrient can be converted among.
import ./exact { Fraction }
import ./notation { converted_value }

// Returns the quantity in the unit `to`, or none if `from` doesn't convert to it.
pub fn convert(quantity: Fraction, from: Str, to: Str) -> Fraction? {
  claim result?.value() == converted_value(quantity.value(), from, to)

  if from == to { return quantity }
  (given, wanted) = (try micrograms_in(from), try micrograms_in(to))
  quantity.times(Fraction.whole(given)).divided_by(Fraction.whole(wanted))
}

// The micro sign and the Greek mu look the same.
table micrograms_in(unit: Str) -> u64? {
  "g"                              => 1_000_000
  "mg"                             => 1000
  "mcg" or "\u{b5}g" or "\u{3bc}g" => 1
  else                             => none
}
