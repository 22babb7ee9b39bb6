import ./helpers { fraction, numeral }

fn rewritten(text: Str) -> Text { numeral(text).text() }

test rewritten {
  "0"     => "0"
  "0.00"  => "0.00"
  "2.50"  => "2.50"
  ".05"   => "0.05"
  "007"   => "7"
  "120.0" => "120.0"
}

test "only plain numbers are read" {
  text = each("", ".", "5.", "-1", "+1", "1,5", "1e3", "1.2.3", " 1", "1. 5", "1_000", "½", "NaN")
  expect Numeral.read(text) is none
  expect Fraction.read(text) is none
}

test "a limit isn't a number, so a table or a size can't have one" {
  expect Numeral.read("<1") is none
  expect Fraction.read("<1") is none
}

test "a fraction needs two numbers, and a divisor above 0" {
  expect Fraction.read(each("1/", "/2", "1/0", "1/0.00", "1/2/3", "1 1/2")) is none
}

test "a numeral reads back from its text" (digits: u64, places: u8) {
  number = Numeral { digits: Nat.from_u64(digits), places: Int(places) }
  expect Numeral.read(number.text()) == number
}

test "a number may have thousands of digits" {
  text = "{"9".repeat(3000)}.{"0".repeat(3000)}1"
  expect rewritten(text) == text
}

fn compared(a: Str, b: Str) -> Int { fraction(a).compare(fraction(b)) }

test compared {
  "0.5", "0.500"                            => 0
  "0.5", "1/2"                              => 0
  "1.5/0.3", "5"                            => 0
  "0.499999999999999999999999999999", "0.5" => -1
  "1/3", "0.333333333333333333333333333333" => 1
  "10", "9.99"                              => 1
}

test "a simplified fraction is the same number" {
  expect fraction("2.50/15").simplified() == fraction("1/6")
  expect fraction("0.00").simplified() == Fraction.zero()
  long = fraction("{"9".repeat(3000)}.0")
  expect long.simplified().compare(long) == 0
}
