// What the text of a number, a unit or a size means, for claims. None of this is built, and the
// code that reads and writes them shares nothing with it.
import big
import ./exact { Ratio }
import ./sizes { Extent }

pub spec fn are_digits(text: [u8]) -> Bool {
  every byte in text { '0' <= byte <= '9' }
}

// The whole part, plus the decimals over 10 to the power of their count. So 2.50 is 250/100, and
// the bottom also tells how many places were written. It's none for any other text.
pub spec fn numeral_value(text: [u8]) -> Ratio? {
  (whole, after_point) = text.cut('.')
  if not are_digits(whole) { return none }
  if after_point is some(decimals) {
    if decimals.size == 0 or not are_digits(decimals) { return none }
    bottom = big.power(10, decimals.size)
    Ratio { top: value_of_digits(whole, 10) * bottom + value_of_digits(decimals, 10), bottom }
  } else {
    if whole.size == 0 { return none }
    Ratio { top: value_of_digits(whole, 10), bottom: 1 }
  }
}

// A numeral, or one numeral divided by another that isn't 0. It's none for any other text.
pub spec fn fraction_value(text: [u8]) -> Ratio? {
  (before_slash, after_slash) = text.cut('/')
  dividend = try numeral_value(before_slash)
  divisor_text = after_slash else return dividend
  divisor = try numeral_value(divisor_text)
  if divisor.top == 0 { return none }
  Ratio { top: dividend.top * divisor.bottom, bottom: dividend.bottom * divisor.top }
}

// Whether an amount's cell says that the food has less than its number.
pub spec fn is_limit_text(text: [u8]) -> Bool { text.size > 0 and text[0] == '<' }

// The number in an amount's cell, which is a fraction, or <, any spaces and a fraction above 0.
// It's none for any other text.
pub spec fn amount_value(text: [u8]) -> Ratio? {
  if not is_limit_text(text) { return fraction_value(text) }
  limit = try fraction_value(text[1..].trim_start_chars(" "))
  if limit.top > 0 { limit } else { none }
}

// How many micrograms a nutrient's unit is. It's none for a unit that's never converted.
pub spec fn unit_weight(unit: [u8]) -> Ratio? {
  if unit == "g".bytes { return Ratio { top: 1000 * 1000, bottom: 1 } }
  if unit == "mg".bytes { return Ratio { top: 1000, bottom: 1 } }
  is_microgram = unit == "mcg".bytes or unit == "\u{b5}g".bytes or unit == "\u{3bc}g".bytes
  if is_microgram { Ratio { top: 1, bottom: 1 } } else { none }
}

// How many of the unit `to` make `number` of the unit `from`. It's none if they don't convert.
pub spec fn converted_value(number: Ratio, from: [u8], to: [u8]) -> Ratio? {
  if from == to { return number }
  number.times(try unit_weight(from)).over(try unit_weight(to))
}

pub spec data SizeParts { count: Ratio, measure: List<u8> }

// A number above 0, one or more spaces and a measure that can't be more of that number. It's none
// for any other text.
pub spec fn size_parts(text: [u8]) -> SizeParts? {
  (number, rest) = text.cut(' ')
  count = try fraction_value(number)
  measure = (try rest).trim_start_chars(" ")
  if count.top == 0 or starts_as_number(measure) { return none }
  SizeParts { count, measure }
}

// Whether it begins with a digit, a point or a fraction character, such as ½.
pub spec fn starts_as_number(text: [u8]) -> Bool {
  code = utf8_chars(text).first() else return false
  0x30 <= code <= 0x39 or code == 0x2e or 0xbc <= code <= 0xbe or 0x2150 <= code <= 0x215e
}

// How many grams or milliliters a size's unit is. It's none for any other measure.
pub spec fn unit_extent(unit: [u8]) -> Extent? {
  is_large = unit == "kg".bytes or unit == "l".bytes or unit == "L".bytes
  quantity = Ratio { top: if is_large { 1000 } else { 1 }, bottom: 1 }
  if unit == "g".bytes or unit == "kg".bytes { return Extent { quantity, dimension: :weight } }
  is_volume = is_large or unit == "ml".bytes or unit == "mL".bytes
  if is_volume { Extent { quantity, dimension: :volume } } else { none }
}

pub spec fn size_in_units(text: [u8]) -> Extent? {
  parts = try size_parts(text)
  unit_extent(parts.measure)?.times(parts.count)
}

// Whether a numeral starts as 0.5 and 7 do, and not as .5 and 07 do.
pub spec fn starts_plainly(text: [u8]) -> Bool {
  text.size > 0 and text[0] != '.' and (text[0] != '0' or text.size == 1 or text[1] == '.')
}

// Each digit that follows `first` makes it worth ten times as much.
pub proof fn joined_digits(first: [u8], second: [u8]) {
  decreases second.size

  claim value_of_digits(first + second, 10)
    == value_of_digits(first, 10) * big.power(10, second.size) + value_of_digits(second, 10)

  if second.size > 0 { joined_digits(first, second[..second.size - 1]) }
}

pub proof fn leading_zeros(count: Int, digits: [u8]) {
  claim value_of_digits(repeated_byte('0', count) + digits, 10) == value_of_digits(digits, 10)
}

proof fn zeros_are_worth_nothing(zeros: [u8]) {
  require every byte in zeros { byte == '0' }

  claim value_of_digits(zeros, 10) == 0
}

pub proof fn point_between(whole: [u8], decimals: [u8]) {
  require are_digits(whole), are_digits(decimals), decimals.size > 0

  claim numeral_value(whole + "." + decimals)
    == Ratio { top: value_of_digits(whole + decimals, 10), bottom: big.power(10, decimals.size) }
}

pub proof fn one_char_for_each_digit(digits: [u8]) {
  require are_digits(digits)
  decreases digits.size

  claim digits.char_count() == digits.size

  if digits.size > 0 { one_char_for_each_digit(digits[..digits.size - 1]) }
}

// Zeros at the end of the decimals can go, and so can the point if that leaves none.
pub proof fn trailing_zeros(whole: [u8], decimals: [u8], needed: Int) {
  require are_digits(whole), are_digits(decimals), whole.size > 0, decimals.size > 0
  require 0 <= needed <= decimals.size, every at in needed..decimals.size { decimals[at] == '0' }

  claim numeral_value(if needed == 0 { whole } else { whole + "." + decimals[..needed] })
      is some(short)
    and numeral_value(whole + "." + decimals) is some(long)
    and short.equals(long)

  (kept, zeros) = (decimals[..needed], decimals[needed..])
  if needed > 0 { point_between(whole, kept) }
  joined_digits(whole + kept, zeros)
  zeros_are_worth_nothing(zeros)
  big.exponents_add(10, needed, zeros.size)
}
