import ./helpers { fraction, nearest, numeral, tier, scale_of }

// Its tiers are out of order, and there's a gap from 50 to 60.
fn sample() -> Scale {
  scale_of([
    tier("60", "100", nearest("10")),
    tier("0", "0.5", :fixed(numeral("0"))),
    tier("0.5", "1", :say(Wording { text: "less than 1" })),
    tier("1", "5", nearest("0.5")),
    tier("5", "50", nearest("2")),
  ])
}

fn printed(exact: Str) -> Text? { sample().figure_for(fraction(exact))?.text("") }

test "a number just under a boundary gets the lower range's rule" {
  expect printed("0.49999999999999999999") == "0"
  expect printed("0.5") == "less than 1"
  expect printed("0.99999999999999999999") == "less than 1"
  expect printed("1") == "1.0"
}

test "a number that rounds onto a boundary isn't rounded again by the next range" {
  expect printed("4.9") == "5.0"
  expect printed("5") == "6"
}

test "a number in no range has no figure" {
  expect printed(each("50", "59.9", "100")) is none
  expect Scale.new().figure_for(fraction("0")) is none
}

test "a steady stretch stops at the next boundary or half step, or else at its end" {
  (start, end, until) = each(
    ("0", "0.3", "0.3"),
    ("0", "9", "0.5"),
    ("0.5", "9", "1"),
    ("1", "9", "1.25"),
    ("1.25", "9", "1.5"),
    ("4/3", "1.4", "1.4"),
    ("50", "900", "60"),
    ("100", "900", "900"),
  )
  expect sample().steady_until(fraction(start), fraction(end)).compare(fraction(until)) == 0
}

test "a steady stretch stops at a boundary that's between two half steps" {
  scale = scale_of([tier("0", "7", nearest("10"))])
  expect scale.steady_until(fraction("5"), fraction("20")).compare(fraction("7")) == 0
}

test "an empty or overlapping range is refused" {
  var scale = sample()
  expect scale.add(tier("55", "55", nearest("1"))) fails :empty_range
  expect scale.add(tier("49.9", "60", nearest("1"))) fails :overlap
  expect scale.add(tier("50", "60", nearest("1"))) succeeds
}
