// Numbers that are 0 or more, of any size and precision. Nothing here rounds.
import big { Nat }
import system
import ./notation { fraction_value, numeral_value, starts_plainly }

// A number in decimal notation. 2.50 has the digits 250, and 2 places.
pub data Numeral { digits: Nat, places: Size }

// Any amount, including one such as 10/3 that no Numeral can hold. It isn't kept in lowest terms,
// so use `compare` and not `==`.
pub data Fraction { numerator: Nat, denominator: Nat } where not denominator.is_zero()

// What a number means in a claim: `top` divided by `bottom`.
pub spec data Ratio { top: Int, bottom: Int }

pub spec fn Numeral.value(self) -> Ratio {
  Ratio { top: @digits.value(), bottom: big.power(10, @places) }
}

pub spec fn Fraction.value(self) -> Ratio {
  Ratio { top: @numerator.value(), bottom: @denominator.value() }
}

pub spec fn Ratio.is_below(self, other: Ratio) -> Bool { @top * other.bottom < other.top * @bottom }

// Neither end counts.
pub spec fn Ratio.is_between(self, low: Ratio, high: Ratio) -> Bool {
  @bottom > 0 and low.is_below(self) and @is_below(high)
}

pub spec fn Ratio.equals(self, other: Ratio) -> Bool { @top * other.bottom == other.top * @bottom }

pub spec fn Ratio.times(self, other: Ratio) -> Ratio {
  Ratio { top: @top * other.top, bottom: @bottom * other.bottom }
}

pub spec fn Ratio.over(self, other: Ratio) -> Ratio {
  Ratio { top: @top * other.bottom, bottom: @bottom * other.top }
}

// Reads digits with an optional decimal point, such as 12, 0.50 or .5.
pub fn Numeral.read(text: Str) -> Numeral? {
  // Every numeral is read with no digit lost, and any other text is refused.
  claim result?.value() == numeral_value(text)

  (whole, after_point) = text.cut('.')
  if after_point == "" { return none }
  decimals = after_point else ""
  proof notation.joined_digits(whole, decimals)
  digits = try Nat.parse_decimal("{whole}{decimals}", system.no_limit)
  Numeral { digits, places: decimals.size }
}

// Writes the number with all of its places.
pub fn Numeral.text(self) -> Text {
  claim numeral_value(result) == @value() and starts_plainly(result)

  spec digits = decimal(@digits.value())
  proof notation.one_char_for_each_digit(digits)
  if @places == 0 { return @digits.decimal() }
  padded = @digits.decimal().pad_start(@places + 1, '0')
  point = padded.size - @places
  proof notation.leading_zeros(@places + 1 - digits.size, digits)
  proof notation.point_between(padded.bytes[..point], padded.bytes[point..])
  "{padded[..point]}.{padded[point..]}"
}

pub fn Numeral.fraction(self) -> Fraction {
  claim result.value() == @value()

  Fraction { numerator: @digits, denominator: Nat.from_u64(10).pow(@places) }
}

pub fn Fraction.zero() -> Fraction {
  Fraction { numerator: Nat.zero(), denominator: Nat.from_u64(1) }
}

pub fn Fraction.whole(number: u64) -> Fraction {
  claim result.value() == Ratio { top: number, bottom: 1 }

  Fraction { numerator: Nat.from_u64(number), denominator: Nat.from_u64(1) }
}

// Reads a numeral, or one numeral divided by another, such as 12.5/3.
pub fn Fraction.read(text: Str) -> Fraction? {
  // Every number is read as exactly what it says, and any other text is refused.
  claim result?.value() == fraction_value(text)

  (before_slash, after_slash) = text.cut('/')
  dividend = try Numeral.read(before_slash)
  divisor_text = after_slash else return dividend.fraction()
  divisor = try Numeral.read(divisor_text)
  if divisor.digits.is_zero() { return none }
  dividend.fraction().divided_by(divisor.fraction())
}

pub fn Fraction.times(self, factor: Fraction) -> Fraction {
  claim result.value() == @value().times(factor.value())

  Fraction {
    numerator: @numerator.mul(factor.numerator),
    denominator: @denominator.mul(factor.denominator),
  }
}

pub fn Fraction.divided_by(self, divisor: Fraction) -> Fraction {
  require not divisor.numerator.is_zero()

  claim result.value().top == @value().top * divisor.value().bottom
  claim result.value().bottom == @value().bottom * divisor.value().top

  Fraction {
    numerator: @numerator.mul(divisor.denominator),
    denominator: @denominator.mul(divisor.numerator),
  }
}

pub fn Fraction.halfway_to(self, other: Fraction) -> Fraction {
  claim if @value().is_below(other.value()) { result.value().is_between(@value(), other.value()) }

  Fraction {
    numerator: @numerator.mul(other.denominator).add(other.numerator.mul(@denominator)),
    denominator: @denominator.mul(other.denominator).mul(Nat.from_u64(2)),
  }
}

// Finding a common divisor takes quadratic time, so it only pays for numbers up to about this long.
const max_bits_to_simplify = 512

// Returns the same number, in lowest terms unless it's very long.
pub fn Fraction.simplified(self) -> Fraction {
  claim result.value().equals(@value())
  claim result.numerator.is_zero() == @numerator.is_zero()

  if max(@numerator.bit_length(), @denominator.bit_length()) > max_bits_to_simplify { return self }
  common = @numerator.gcd(@denominator)
  Fraction {
    numerator: exact_quotient(@numerator, common),
    denominator: exact_quotient(@denominator, common),
  }
}

// Nat.gcd isn't proved, so its answer is checked here.
fn exact_quotient(number: Nat, divisor: Nat) -> Nat {
  claim divisor.value() > 0 and result.value() * divisor.value() == number.value()

  division = number.div_rem(divisor) else panic("a common divisor isn't 0")
  if not division.remainder.is_zero() { panic("a common divisor leaves no remainder") }
  division.quotient
}

pub fn Fraction.percent_of(self, whole: Fraction) -> Fraction {
  require not whole.numerator.is_zero()

  claim result.value().top == 100 * @value().top * whole.value().bottom
  claim result.value().bottom == @value().bottom * whole.value().top

  Fraction { ..self, numerator: @numerator.mul(Nat.from_u64(100)) }.divided_by(whole)
}

pub fn Fraction.is_below(self, other: Fraction) -> Bool {
  claim result == @value().is_below(other.value())

  @compare(other) < 0
}

// Returns -1, 0 or 1, as this number is less than, equal to or greater than `other`.
pub fn Fraction.compare(self, other: Fraction) -> Int {
  claim (result < 0) == @value().is_below(other.value())
  claim (result > 0) == other.value().is_below(@value())

  @numerator.mul(other.denominator).compare(other.numerator.mul(@denominator))
}
