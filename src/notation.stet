// What the text of a number means, for claims. None of this is built, and the code that reads and
// writes numbers shares nothing with it.
import big
import ./exact { Ratio }

pub spec fn are_digits(text: [u8]) -> Bool {
  every byte in text { '0' <= byte <= '9' }
}

// The whole part, plus the decimals over 10 to the power of their count. So 2.50 is 250/100, and
// the bottom also tells how many places were written. It's none for any other text.
pub spec fn numeral_value(text: [u8]) -> Ratio? {
  (whole, after_point) = text.cut('.')
  if not are_digits(whole) { return none }
  if after_point is some(decimals) {
    if decimals.size == 0 or not are_digits(decimals) { return none }
    bottom = big.power(10, decimals.size)
    Ratio { top: value_of_digits(whole, 10) * bottom + value_of_digits(decimals, 10), bottom }
  } else {
    if whole.size == 0 { return none }
    Ratio { top: value_of_digits(whole, 10), bottom: 1 }
  }
}

// A numeral, or one numeral divided by another that isn't 0. It's none for any other text.
pub spec fn amount_value(text: [u8]) -> Ratio? {
  (before_slash, after_slash) = text.cut('/')
  dividend = try numeral_value(before_slash)
  divisor_text = after_slash else return dividend
  divisor = try numeral_value(divisor_text)
  if divisor.top == 0 { return none }
  Ratio { top: dividend.top * divisor.bottom, bottom: dividend.bottom * divisor.top }
}

// Each digit that follows `first` makes it worth ten times as much.
pub proof fn joined_digits(first: [u8], second: [u8]) {
  decreases second.size

  claim value_of_digits(first + second, 10)
    == value_of_digits(first, 10) * big.power(10, second.size) + value_of_digits(second, 10)

  if second.size > 0 {
    joined_digits(first, second[..second.size - 1])
    prove (first + second)[..first.size + second.size - 1] == first + second[..second.size - 1]
  }
}
