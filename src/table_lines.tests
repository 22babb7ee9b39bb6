import ./helpers { fraction, numeral }

fn amount_row(text: Str) -> Row {
  some(:detail(:amount(row))) = read("amount {text}") else panic("not an amount line")
  row
}

// Which of the numbers 0 to 4 are in a range.
fn members(range: Str) -> Text {
  row = amount_row("{range} -> fixed 0")
  ["0", "1", "2", "3", "4"].filter(number => row.range.contains(fraction(number))).join("")
}

test members {
  "any"               => "01234"
  "from 1"            => "1234"
  "above 1"           => "234"
  "below 3"           => "012"
  "through 3"         => "0123"
  "from 1 below 3"    => "12"
  "from 1 through 3"  => "123"
  "above 1 below 3"   => "2"
  "above 1 through 3" => "23"
}

fn rule(text: Str) -> Rule { amount_row("any -> {text}").rule }

fn in_halves(direction: Direction, zeros: Zeros = :kept) -> Rule {
  :round(Rounding { step: numeral("0.5"), direction }, zeros)
}

test "each kind of rule is read" {
  expect rule("nearest 0.5 ties up") == in_halves(:nearest(:up))
  expect rule("nearest 0.5 ties down") == in_halves(:nearest(:down))
  expect rule("nearest 0.5 ties even trim") == in_halves(:nearest(:even), :trimmed)
  expect rule("up to 0.5") == in_halves(:up)
  expect rule("down to 0.5 trim") == in_halves(:down, :trimmed)
  expect rule("fixed 0.0") == :fixed(numeral("0.0"))
  expect rule(`say "-> #1 µg" # why`) == :say(Wording { text: "-> #1 µg" })
  expect rule(`say "<1 g" counts as 1`) == :say(Wording { text: "<1 g", counts_as: numeral("1") })
}

test "the other kinds of line are read" {
  expect read(each("", " \t", `  # a " comment`)) is none
  expect read("version 2020") == :version("2020")
  expect read("\tnutrient \"Total fat\" in g") == :nutrient("Total fat", "g")
  expect read("reference none") == :detail(:reference(none))
  basis = each(Basis.all)
  expect read("reference 2.4 mcg basis {basis.name}")
    == :detail(:reference(Reference { amount: numeral("2.4"), unit: "mcg", basis }))
}

fn complaint(text: Str) -> Text {
  _ = read(text) catch e { return e.message }
  "accepted"
}

test "ties and the basis have no default" {
  expect complaint(each("amount any -> nearest 1", "amount any -> nearest 1 ties odd"))
    == "expected nearest STEP ties up|down|even"
  expect complaint("reference 78 g").starts_with("expected reference NUMBER UNIT basis")
  expect complaint("reference 78 g basis either") == "expected basis exact or basis declared"
}

test complaint {
  "versoin 1"                   => "expected version, nutrient, amount, reference or percent"
  "version 1 2"                 => "expected version NAME"
  `version "1`                  => "expected a closing quote"
  `version ""`                  => "expected some text between the quotes"
  "nutrient total fat in g"     => "expected nutrient NAME in UNIT"
  "amount any fixed 0"          => "expected RANGE -> RULE"
  "amount below 1,5 -> fixed 0" => `expected a number such as 2.5, but found "1,5"`
  "amount any -> up to 0.0"     => "expected a number above 0"
  "reference 0 g basis exact"   => "expected a number above 0"
}

test "a word that's missing or left over is refused" {
  expect complaint(each("amount -> fixed 0", "amount below 5 from 1 -> fixed 0"))
    .starts_with("expected a range")
  expect complaint(each("amount any ->", "amount any -> trim", "amount any -> fixed 0 g"))
    .starts_with("expected a rule")
  expect complaint("amount any -> say less than 1").starts_with("expected say")
}
