import ./helpers { fraction }

fn is_same(quantity: Str, from: Str, expected: Str, to: Str) -> Bool {
  convert(fraction(quantity), from, to)?.compare(fraction(expected)) == 0
}

test "weights convert exactly, either way" {
  microgram = each("mcg", "\u{b5}g", "\u{3bc}g")
  expect is_same("1/3", "g", "1000/3", "mg") and is_same("1000/3", "mg", "1/3", "g")
  expect is_same("2.5", "mg", "2500", microgram) and is_same("7", microgram, "0.000007", "g")
  expect is_same("7", microgram, "7", "mcg")
}

test "any other unit converts only to itself" {
  other = each("IU", "kJ", "MG", "kg", "ug", "ml", "")
  expect is_same("2", other, "2", other)
  expect convert(fraction("2"), other, "mg") is none
  expect convert(fraction("2"), "mg", other) is none
}
