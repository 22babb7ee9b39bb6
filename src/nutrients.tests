import ./amounts { Amount }
import ./figures { Wording }
import ./helpers { food_size, fraction, grams, nearest, numeral, tier, scale_of }

fn fiber(basis: Basis, reference: Str = "30") -> Nutrient {
  amounts = scale_of([
    tier("0", "0.5", :say(Wording { text: "a trace" })),
    tier("0.5", "1", :say(Wording { text: "less than 1 g", counts_as: numeral("1") })),
    tier("1", "1000", nearest("1")),
  ])
  percents = scale_of([tier("0", "50", nearest("1")), tier("50", "200", nearest("20"))])
  daily_value = DailyValue { reference: numeral(reference), basis, percents }
  Nutrient { unit: "g", amounts, daily_value }
}

fn printed(nutrient: Nutrient, quantity: Str, unit: Str = "g") -> Text {
  values = nutrient.declare(Amount { quantity: fraction(quantity), unit })
  "{values.amount_text()}, {values.percent_text() else "no percentage"}"
}

test "the basis decides the percentage" {
  expect printed(fiber(:exact), "2.5") == "3 g, 8%"
  expect printed(fiber(:declared), "2.5") == "3 g, 10%"
}

test "a percentage isn't rounded on its way to a range or a step" {
  expect printed(fiber(:exact), "14.99999999999999999999") == "15 g, 50%"
  expect printed(fiber(:exact), "15") == "15 g, 60%"
  expect printed(fiber(:exact), "1.34999999999999999999") == "1 g, 4%"
  expect printed(fiber(:exact), "1.35") == "1 g, 5%"
  expect printed(fiber(:exact, reference: "2.4"), "1/3") == "a trace, 14%"
}

test "wording counts as its number only on the declared basis" {
  expect printed(fiber(:declared), "0.6") == "less than 1 g, 3%"
  expect printed(fiber(:exact), "0.6") == "less than 1 g, 2%"
}

test "wording with no number doesn't fall back on the exact amount" {
  expect fiber(:declared).declare(grams("0.3")) fails :for_wording
}

test "a nutrient with no daily value has no percentage" {
  expect printed(Nutrient { ..fiber(:exact), daily_value: none }, "2.5") == "3 g, no percentage"
}

test "an amount is converted before its range is picked, and is shown in the table's unit" {
  (unit, below, at) = each(
    ("mg", "499.999", "500"),
    ("mcg", "499999.9", "500000"),
    ("\u{b5}g", "1499999/3", "500000"),
    ("\u{3bc}g", "499999", "500000"),
  )
  expect printed(fiber(:exact), below, unit) == "a trace, 2%"
  expect printed(fiber(:exact), at, unit) == "less than 1 g, 2%"
  expect printed(fiber(:exact), "2500", "mg") == "3 g, 8%"
}

test "a missing range or a unit that doesn't convert is an error" {
  nutrient = fiber(each(Basis.all))
  expect nutrient.declare(grams("1000")) fails :for_amount
  expect nutrient.declare(grams("60")) fails :for_percent
  unit = each("kg", "MG", "ug", "IU", "G", "g ", "")
  expect nutrient.declare(Amount { ..grams("2"), unit }) fails :for_unit("g")
}

test "a limit is converted and scaled as an amount is, and is still a limit" {
  limit = Amount { quantity: fraction("75"), unit: "mg", is_limit: true }
  per = food_size("100 g")
  expect fiber(:exact).declare(limit.in_portion(per, food_size("200 g"))).summary()
    == "a trace (0%)"
  expect fiber(:exact).declare(limit.in_portion(per, food_size("201 g"))) fails :for_limit(
    "a trace (0%)",
    "a trace (1%)",
  )
}
