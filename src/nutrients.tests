import ./amounts { Amount }
import ./figures { Wording }
import ./helpers { food_size, fraction, grams, nearest, numeral, tier, scale_of }
import ./table_file

fn fiber(basis: Basis, reference: Str = "30") -> Nutrient {
  amounts = scale_of([
    tier("0", "0.5", :say(Wording { text: "a trace" })),
    tier("0.5", "1", :say(Wording { text: "less than 1 g", counts_as: numeral("1") })),
    tier("1", "1000", nearest("1")),
  ])
  percents = scale_of([tier("0", "50", nearest("1")), tier("50", "200", nearest("20"))])
  daily_value = DailyValue { reference: numeral(reference), basis, percents }
  Nutrient { unit: "g", amounts, daily_value }
}

fn printed(nutrient: Nutrient, quantity: Str, unit: Str = "g") -> Text {
  values = nutrient.declare(Amount { quantity: fraction(quantity), unit })
  "{values.amount_text()}, {values.percent_text() else "no percentage"}"
}

test "the basis decides the percentage" {
  expect printed(fiber(:exact), "2.5") == "3 g, 8%"
  expect printed(fiber(:declared), "2.5") == "3 g, 10%"
}

test "a percentage isn't rounded on its way to a range or a step" {
  expect printed(fiber(:exact), "14.99999999999999999999") == "15 g, 50%"
  expect printed(fiber(:exact), "15") == "15 g, 60%"
  expect printed(fiber(:exact), "1.34999999999999999999") == "1 g, 4%"
  expect printed(fiber(:exact), "1.35") == "1 g, 5%"
  expect printed(fiber(:exact, reference: "2.4"), "1/3") == "a trace, 14%"
}

test "wording counts as its number only on the declared basis" {
  expect printed(fiber(:declared), "0.6") == "less than 1 g, 3%"
  expect printed(fiber(:exact), "0.6") == "less than 1 g, 2%"
}

test "wording with no number doesn't fall back on the exact amount" {
  expect fiber(:declared).declare(grams("0.3")) fails :for_wording
}

test "a nutrient with no daily value has no percentage" {
  expect printed(Nutrient { ..fiber(:exact), daily_value: none }, "2.5") == "3 g, no percentage"
}

test "an amount is converted before its range is picked, and is shown in the table's unit" {
  (unit, below, at) = each(
    ("mg", "499.999", "500"),
    ("mcg", "499999.9", "500000"),
    ("\u{b5}g", "1499999/3", "500000"),
    ("\u{3bc}g", "499999", "500000"),
  )
  expect printed(fiber(:exact), below, unit) == "a trace, 2%"
  expect printed(fiber(:exact), at, unit) == "less than 1 g, 2%"
  expect printed(fiber(:exact), "2500", "mg") == "3 g, 8%"
}

test "a missing range or a unit that doesn't convert is an error" {
  nutrient = fiber(each(Basis.all))
  expect nutrient.declare(grams("1000")) fails :for_amount
  expect nutrient.declare(grams("60")) fails :for_percent
  unit = each("kg", "MG", "ug", "IU", "G", "g ", "")
  expect nutrient.declare(Amount { ..grams("2"), unit }) fails :for_unit("g")
}

// Declares a result below `limit` grams, by these lines of a table. Returns any error's text.
fn below(limit: Str, amounts: [Str], reference: Str = "none", percents: [Str] = []) -> Text {
  lines = amounts.map(line => "amount {line}") + percents.map(line => "percent {line}")
  text = "version 1\nnutrient fat in g\nreference {reference}\n{lines.join("\n")}"
  tables = table_file.read(text)
  version = tables.version("1")
  version.declare("fat", Amount { ..grams(limit), is_limit: true }).summary() catch e { "{e}" }
}

fn differ(labels: Str) -> Text {
  "amounts below the limit get different labels, such as {labels}"
}

test "a limit may reach a boundary, but not pass it" {
  amounts = each(
    ["below 0.5 -> fixed 0", "from 0.5 -> fixed 1"],
    ["above 0.5 -> fixed 1", "through 0.5 -> fixed 0"],
  )
  expect below(each("0.000001", "0.5"), amounts) == "0 g"
  expect below(each("0.50000000000000000000001", "900"), amounts) == differ("0 g and 1 g")
}

test "a limit may reach the first number that rounds to a step, but not pass it" {
  (rule, reach) = each(
    ("nearest 2 ties up", "1"),
    ("nearest 2 ties down", "1"),
    ("nearest 2 ties even", "1"),
    ("down to 2", "2"),
  )
  expect below(reach, ["any -> {rule}"]) == "0 g"
  expect below("{reach}.00000000000000000000001", ["any -> {rule}"]) == differ("0 g and 2 g")
}

test "a huge limit isn't walked to a step at a time" {
  expect below("9".repeat(100), ["any -> down to 0.001"]) == differ("0.000 g and 0.001 g")
  expect below("9".repeat(100), ["any -> say trace"]) == "trace"
}

test "the food may have none" {
  expect below("0.01", ["any -> up to 1"]) == differ("0 g and 1 g")
  expect below("0.01", ["through 0 -> fixed 0", "above 0 -> say trace"]) == differ("0 g and trace")
  expect below("0.01", ["through 0 -> fixed 1", "above 0 -> up to 1"]) == "1 g"
  expect below("0.01", ["above 0 -> fixed 0"]) == "no range covers the amount"
}

test "a limit may reach over ranges that print the same" {
  rule = each("fixed 0", "down to 1", "down to 1.0 trim", `say "0 g"`)
  expect below("1", ["below 0.5 -> fixed 0", "from 0.5 -> {rule}"]) == "0 g"
  expect below("1", ["below 0.5 -> fixed 0", "from 0.5 -> down to 1.0"]) == differ("0 g and 0.0 g")
}

test "a gap or another label isn't missed between ends that agree, even at a single number" {
  ends = ["below 0.3 -> fixed 0", "above 0.3 -> fixed 0"]
  expect below("0.3", ends) == "0 g"
  expect below("1", ends) == "no range covers the amount"
  expect below("1", ends + ["from 0.3 through 0.3 -> fixed 1"]) == differ("0 g and 1 g")
}

test "on the exact basis, the amounts below a limit have to share their percentage too" {
  (amounts, percents) = (["below 0.5 -> fixed 0"], ["any -> nearest 1 ties up"])
  expect below("0.39", amounts, "78 g basis exact", percents) == "0 g (0%)"
  expect below("0.391", amounts, "78 g basis exact", percents) == differ("0 g (0%) and 0 g (1%)")
  expect below("0.5", amounts, "78 g basis declared", percents) == "0 g (0%)"
  expect below("0.5", amounts, "25 g basis exact", ["below 2 -> say little"]) == "0 g (little)"
  expect below("0.5", amounts, "24 g basis exact", ["below 2 -> say little"])
    == "no range covers the percentage"
}

test "on the declared basis, wording below a limit counts as its number" {
  amounts = [
    "below 1 -> say low counts as 1",
    "from 1 below 2 -> say low counts as 1.1",
    "from 2 -> say low counts as 2",
  ]
  (reference, percents) = ("28 g basis declared", ["any -> nearest 1 ties up"])
  expect below("2", amounts, reference, percents) == "low (4%)"
  expect below("3", amounts, reference, percents) == differ("low (4%) and low (7%)")
  expect below("1", ["any -> say low"], reference, percents) == "{MissingRule.for_wording}"
}

test "a limit is converted and scaled as an amount is, and is still a limit" {
  limit = Amount { quantity: fraction("75"), unit: "mg", is_limit: true }
  per = food_size("100 g")
  expect fiber(:exact).declare(limit.in_portion(per, food_size("200 g"))).summary()
    == "a trace (0%)"
  expect fiber(:exact).declare(limit.in_portion(per, food_size("201 g"))) fails :for_limit(
    "a trace (0%)",
    "a trace (1%)",
  )
}
