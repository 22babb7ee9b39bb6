const sample: Str = embed "examples/tables.txt"

const first_table: Str = embed "examples/first_table.txt"
const first_amounts: Str = embed "examples/first_amounts.csv"

test "the first label that README.md shows" {
  expect declare_sheet(read_tables(first_table).version("2020"), first_amounts)
    == "food,nutrient,declared,percent\noat bar,fat,2.5 g,3%\nsoup,fat,0 g,0%\n"
}

test "the call that README.md shows" {
  rules = read_tables(sample)
  quantity = Fraction.read("2.25") else panic("that's a number")
  values = rules.version("2010").declare("fat", Amount { quantity, unit: "g" })
  expect values.amount_text() == "2.5 g"
  expect values.percent_text() == "4%"
}

const sample_portions: Str = embed "examples/portions.csv"
const sample_results: Str = embed "examples/results.csv"

test "the lab results that README.md shows" {
  rules = read_tables(sample)
  portions = read_portions(sample_portions)
  expect declare_portions(rules.version("2020"), portions, sample_results) == """
    food,portion,nutrient,declared,percent
    oat bar,serving,fat,0 g,1%
    oat bar,serving,vitamin C,1.8 mg,less than 2%
    oat bar,box,fat,3 g,4%
    oat bar,box,vitamin C,10.7 mg,10%
    soup,can,fiber,3 g,12%

    """

  per = FoodSize.read("100 g") else panic("that's a weight")
  box = portions.read_size("oat bar", "1 box") else panic("the bar has a box")
  amount = Amount { quantity: Fraction.whole(1200), unit: "mg" }
  values = rules.version("2020").declare("fat", amount.in_portion(per, box))
  expect values.amount_text() == "3 g" and values.percent_text() == "4%"
}

test "the results below a limit that README.md shows" {
  rules = read_tables(sample)
  sheet = "food,nutrient,amount,unit\ntea,fat,<0.1,g\ntea,sugars,< 1/4,g\n"
  expect declare_sheet(rules.version("2020"), sheet)
    == "food,nutrient,declared,percent\ntea,fat,0 g,0%\ntea,sugars,trace,\n"

  result = Amount.read("<0.1", "g") else panic("that's a limit")
  values = rules.version("2020").declare("fat", result)
  expect values.amount_text() == "0 g" and values.percent_text() == "0%"

  high = Amount.read("<0.5", "g") else panic("that's a limit")
  expect rules.version("2020").declare("fat", high) fails :for_limit("0 g (0%)", "0 g (1%)")
}

fn refusal_text(rows: Str) -> Text {
  declare_sheet(read_tables(sample).version("2010"), "food,nutrient,amount,unit\n{rows}") catch e {
    "{e}"
  }
}

test "a refused sheet's text is its problems in order, one to a line" {
  expect refusal_text(",fat,1,g") == "line 2: the food is missing"
  expect refusal_text("bar,fat,1,IU\nbar,fiber,1,g\n,fat,1,g\n")
    == "line 2: fat: the amount has to be in g\nline 4: the food is missing"
}

test "a line break in a cell doesn't split its problem" {
  line_break = each("\n", "\r", "\u{b}", "\u{c}", "\u{85}", "\u{2028}", "\u{2029}")
  expect refusal_text("bar,\"sea{line_break}salt\",1,g")
    == "line 2: sea\u{fffd}salt: this version has no rules for the nutrient"
}

// What a person may write after a number's first part and a space, as in 1 100, 1 1/2 or 1 .5.
type SecondPart = thousands(Group) | fraction(u8, u8) | decimals(u8) | one_char(FractionIndex)
type Group = Int where 0 <= it <= 999
type FractionIndex = Int where 0 <= it < 18

fn SecondPart.written(self) -> Text {
  match self {
    :thousands(group) => group.zero_pad(3)
    :fraction(top, bottom) => "{top}/{bottom}"
    :decimals(digits) => ".{digits}"
    :one_char(at) => "{"¼½¾⅐⅑⅒⅓⅔⅕⅖⅗⅘⅙⅚⅛⅜⅝⅞".char_list()[at]}"
  }
}

test "the second part of a number is never taken for a portion's name" (
  first: u8,
  second: SecondPart,
) {
  name = "{second.written()} {each("g", "cup")}"
  size = "{first}{each(" ", "  ")}{name}"
  file = "food,portion,size\nrice,cup,180 g\nrice,{name},7 g\n"
  (rules, portions) = (read_tables(sample), read_portions(file))
  sheet = "food,nutrient,amount,unit,per\nrice,fat,10,g,{size}\n"
  expect portions.read_size("rice", size) is none
  expect read_portions("{file}rice,bowl,{size}\n") fails Refused { .. }
  expect declare_portions(rules.version("2020"), portions, sheet) fails Refused { .. }
}

// Joins the cells, with a quote that opens at one of them and a quote that closes on a later line.
// One that opens in the header closes in the same column, since it would otherwise change how many
// headings there are.
fn with_stray_quotes(lines: [Str]) -> Text {
  var rows: List<List<Text>> = lines.map(line => line.split(',').map(cell => "{cell}"))
  (first_row, first_column) = (each(0..rows.size - 1), each(0..rows[0].size))
  last_row = each(first_row + 1..rows.size)
  last_column = if first_row == 0 { first_column } else { each(0..rows[0].size) }
  rows[first_row][first_column].insert(0, "\"")
  rows[last_row][last_column].add("\"")
  rows.map(cells => cells.join(",")).join(each("\n", "\r\n"))
}

test "stray quotes never hide a row of amounts" {
  sheet = with_stray_quotes([
    ",food,nutrient,amount,unit,note", ",bar,fat,2,g,", ",bar,fiber,3,g,", "7,bar,sugars,4,g,new",
  ])
  expect declare_sheet(read_tables(sample).version("2020"), sheet) fails Refused { .. }
}

test "stray quotes never hide a lab result" {
  sheet = with_stray_quotes([
    "food,nutrient,amount,unit,note,per",
    "oat bar,fat,2,g,,100 g",
    "oat bar,fiber,3,g,,1 box",
  ])
  (rules, portions) = (read_tables(sample), read_portions(sample_portions))
  expect declare_portions(rules.version("2020"), portions, sheet) fails Refused { .. }
}

test "stray quotes never hide a portion" {
  file = with_stray_quotes([
    "food,portion,size,note", "bar,serving,40 g,", "bar,box,240 g,", "soup,can,0.4 L,new",
  ])
  expect read_portions(file) fails Refused { .. }
}
