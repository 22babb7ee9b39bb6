import ./figures { Wording }
import ./helpers { food_size, fraction, nearest, numeral, row, scale_of }

fn fiber(basis: Basis, reference: Str = "30") -> Nutrient {
  amounts = scale_of([
    row("0", "0.5", :say(Wording { text: "a trace" })),
    row("0.5", "1", :say(Wording { text: "less than 1 g", counts_as: numeral("1") })),
    row("1", "1000", nearest("1")),
  ])
  percents = scale_of([row("0", "50", nearest("1")), row("50", "200", nearest("20"))])
  daily_value = DailyValue { reference: numeral(reference), basis, percents }
  Nutrient { unit: "g", amounts, daily_value }
}

fn grams(quantity: Str) -> Amount { Amount { quantity: fraction(quantity), unit: "g" } }

fn printed(nutrient: Nutrient, quantity: Str, unit: Str = "g") -> Text {
  values = nutrient.declare(Amount { quantity: fraction(quantity), unit })
  "{values.amount_text()}, {values.percent_text() else "no percentage"}"
}

test "the basis decides the percentage" {
  expect printed(fiber(:exact), "2.5") == "3 g, 8%"
  expect printed(fiber(:declared), "2.5") == "3 g, 10%"
}

test "a percentage isn't rounded on its way to a range or a step" {
  expect printed(fiber(:exact), "14.99999999999999999999") == "15 g, 50%"
  expect printed(fiber(:exact), "15") == "15 g, 60%"
  expect printed(fiber(:exact), "1.34999999999999999999") == "1 g, 4%"
  expect printed(fiber(:exact), "1.35") == "1 g, 5%"
  expect printed(fiber(:exact, reference: "2.4"), "1/3") == "a trace, 14%"
}

test "wording counts as its number only on the declared basis" {
  expect printed(fiber(:declared), "0.6") == "less than 1 g, 3%"
  expect printed(fiber(:exact), "0.6") == "less than 1 g, 2%"
}

test "wording with no number doesn't fall back on the exact amount" {
  expect fiber(:declared).declare(grams("0.3")) fails :for_wording
}

test "a nutrient with no daily value has no percentage" {
  expect printed(Nutrient { ..fiber(:exact), daily_value: none }, "2.5") == "3 g, no percentage"
}

test "an amount is converted before its range is picked, and is shown in the table's unit" {
  (unit, below, at) = each(
    ("mg", "499.999", "500"),
    ("mcg", "499999.9", "500000"),
    ("\u{b5}g", "1499999/3", "500000"),
    ("\u{3bc}g", "499999", "500000"),
  )
  expect printed(fiber(:exact), below, unit) == "a trace, 2%"
  expect printed(fiber(:exact), at, unit) == "less than 1 g, 2%"
  expect printed(fiber(:exact), "2500", "mg") == "3 g, 8%"
}

test "a missing range or a unit that doesn't convert is an error" {
  nutrient = fiber(each(Basis.all))
  expect nutrient.declare(grams("1000")) fails :for_amount
  expect nutrient.declare(grams("60")) fails :for_percent
  unit = each("kg", "MG", "ug", "IU", "G", "g ", "")
  expect nutrient.declare(Amount { ..grams("2"), unit }) fails :for_unit("g")
}

test "an amount is scaled to a portion with no digit lost" {
  (per, portion) = each(("300 g", "0.1 kg"), ("1 l", "1000/3 mL"))
  scaled = grams("2.5").in_portion(food_size(per), food_size(portion))
  expect scaled.quantity.compare(fraction("5/6")) == 0 and scaled.unit == "g"
}

test "a weight is never taken for a volume, or the reverse" {
  (weight, volume) = (food_size("100 g"), food_size("100 ml"))
  expect grams("0").in_portion(weight, volume) fails MixedSizes { per: :weight, portion: :volume }
  expect grams("1").in_portion(volume, weight) fails MixedSizes { per: :volume, portion: :weight }
}
