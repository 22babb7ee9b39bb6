const sample: Str = embed "examples/tables.txt"

test "the call that README.md shows" {
  rules = read_tables(sample)
  quantity = Fraction.read("2.25") else panic("that's a number")
  values = rules.version("2010").declare("fat", Amount { quantity, unit: "g" })
  expect values.amount_text() == "2.5 g"
  expect values.percent_text() == "4%"
}

fn refusal_text(rows: Str) -> Text {
  declare_sheet(read_tables(sample).version("2010"), "food,nutrient,amount,unit\n{rows}") catch e {
    "{e}"
  }
}

test "a refused sheet's text is its problems in order, one to a line" {
  expect refusal_text(",fat,1,g") == "line 2: the food is missing"
  expect refusal_text("bar,fat,1,IU\nbar,fiber,1,g\n,fat,1,g\n")
    == "line 2: fat: the amount has to be in g\nline 4: the food is missing"
}

test "a line break in a cell doesn't split its problem" {
  line_break = each("\n", "\r", "\u{b}", "\u{c}", "\u{85}", "\u{2028}", "\u{2029}")
  expect refusal_text("bar,\"sea{line_break}salt\",1,g")
    == "line 2: sea\u{fffd}salt: this version has no rules for the nutrient"
}
