const sample: Str = embed "examples/tables.txt"

test "the call that README.md shows" {
  rules = read_tables(sample)
  quantity = Fraction.read("2.25") else panic("that's a number")
  values = rules.version("2010").declare("fat", Amount { quantity, unit: "g" })
  expect values.amount_text() == "2.5 g"
  expect values.percent_text() == "4%"
}
