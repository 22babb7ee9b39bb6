import ./amounts { Amount }
import ./helpers { grams }
import ./table_file

// Declares a result below `limit` grams, by these lines of a table. Returns any error's text.
fn below(limit: Str, amounts: [Str], reference: Str = "none", percents: [Str] = []) -> Text {
  lines = amounts.map(line => "amount {line}") + percents.map(line => "percent {line}")
  text = "version 1\nnutrient fat in g\nreference {reference}\n{lines.join("\n")}"
  tables = table_file.read(text)
  version = tables.version("1")
  version.declare("fat", Amount { ..grams(limit), is_limit: true }).summary() catch e { "{e}" }
}

fn differ(labels: Str) -> Text {
  "amounts below the limit get different labels, such as {labels}"
}

test "a limit may reach a boundary, but not pass it" {
  amounts = each(
    ["below 0.5 -> fixed 0", "from 0.5 -> fixed 1"],
    ["above 0.5 -> fixed 1", "through 0.5 -> fixed 0"],
  )
  expect below(each("0.000001", "0.5"), amounts) == "0 g"
  expect below(each("0.50000000000000000000001", "900"), amounts) == differ("0 g and 1 g")
}

test "a limit may reach the first number that rounds to a step, but not pass it" {
  (rule, reach) = each(
    ("nearest 2 ties up", "1"),
    ("nearest 2 ties down", "1"),
    ("nearest 2 ties even", "1"),
    ("down to 2", "2"),
  )
  expect below(reach, ["any -> {rule}"]) == "0 g"
  expect below("{reach}.00000000000000000000001", ["any -> {rule}"]) == differ("0 g and 2 g")
}

test "a huge limit isn't walked to a step at a time" {
  expect below("9".repeat(100), ["any -> down to 0.001"]) == differ("0.000 g and 0.001 g")
  expect below("9".repeat(100), ["any -> say trace"]) == "trace"
}

test "the food may have none" {
  expect below("0.01", ["any -> up to 1"]) == differ("0 g and 1 g")
  expect below("0.01", ["through 0 -> fixed 0", "above 0 -> say trace"]) == differ("0 g and trace")
  expect below("0.01", ["through 0 -> fixed 1", "above 0 -> up to 1"]) == "1 g"
  expect below("0.01", ["above 0 -> fixed 0"]) == "no range covers the amount"
}

test "a limit may reach over ranges that print the same" {
  rule = each("fixed 0", "down to 1", "down to 1.0 trim", `say "0 g"`)
  expect below("1", ["below 0.5 -> fixed 0", "from 0.5 -> {rule}"]) == "0 g"
  expect below("1", ["below 0.5 -> fixed 0", "from 0.5 -> down to 1.0"]) == differ("0 g and 0.0 g")
}

test "a gap or another label isn't missed between ends that agree, even at a single number" {
  ends = ["below 0.3 -> fixed 0", "above 0.3 -> fixed 0"]
  expect below("0.3", ends) == "0 g"
  expect below("1", ends) == "no range covers the amount"
  expect below("1", ends + ["from 0.3 through 0.3 -> fixed 1"]) == differ("0 g and 1 g")
}

test "on the exact basis, the amounts below a limit have to share their percentage too" {
  (amounts, percents) = (["below 0.5 -> fixed 0"], ["any -> nearest 1 ties up"])
  expect below("0.39", amounts, "78 g basis exact", percents) == "0 g (0%)"
  expect below("0.391", amounts, "78 g basis exact", percents) == differ("0 g (0%) and 0 g (1%)")
  expect below("0.5", amounts, "78 g basis declared", percents) == "0 g (0%)"
  expect below("0.5", amounts, "25 g basis exact", ["below 2 -> say little"]) == "0 g (little)"
  expect below("0.5", amounts, "24 g basis exact", ["below 2 -> say little"])
    == "no range covers the percentage"
}

test "on the declared basis, wording below a limit counts as its number" {
  amounts = [
    "below 1 -> say low counts as 1",
    "from 1 below 2 -> say low counts as 1.1",
    "from 2 -> say low counts as 2",
  ]
  (reference, percents) = ("28 g basis declared", ["any -> nearest 1 ties up"])
  expect below("2", amounts, reference, percents) == "low (4%)"
  expect below("3", amounts, reference, percents) == differ("low (4%) and low (7%)")
  expect below("1", ["any -> say low"], reference, percents) == "{MissingRule.for_wording}"
}
