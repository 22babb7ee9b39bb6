import ./helpers { fraction, numeral }

fn amount_tier(text: Str) -> Tier {
  some(:detail(:amount(tier))) = read("amount {text}") else panic("not an amount line")
  tier
}

// Which of the numbers 0 to 4 are in a range.
fn members(range: Str) -> Text {
  tier = amount_tier("{range} -> fixed 0")
  ["0", "1", "2", "3", "4"].filter(number => tier.range.contains(fraction(number))).join("")
}

test members {
  "any"               => "01234"
  "from 1"            => "1234"
  "above 1"           => "234"
  "below 3"           => "012"
  "through 3"         => "0123"
  "from 1 below 3"    => "12"
  "from 1 through 3"  => "123"
  "above 1 below 3"   => "2"
  "above 1 through 3" => "23"
}

fn rule(text: Str) -> Rule { amount_tier("any -> {text}").rule }

fn in_halves(direction: Direction, zeros: Zeros = :kept) -> Rule {
  :round(Rounding { step: numeral("0.5"), direction }, zeros)
}

test "each kind of rule is read" {
  expect rule("nearest 0.5 ties up") == in_halves(:nearest(:up))
  expect rule("nearest 0.5 ties down") == in_halves(:nearest(:down))
  expect rule("nearest 0.5 ties even trim") == in_halves(:nearest(:even), :trimmed)
  expect rule("up to 0.5") == in_halves(:up)
  expect rule("down to 0.5 trim") == in_halves(:down, :trimmed)
  expect rule("fixed 0.0") == :fixed(numeral("0.0"))
  expect rule(`say "-> #1 µg" # why`) == :say(Wording { text: "-> #1 µg" })
  expect rule(`say "<1 g" counts as 1`) == :say(Wording { text: "<1 g", counts_as: numeral("1") })
}

test "the other kinds of line are read" {
  expect read(each("", " \t", `  # a " comment`)) is none
  expect read("version 2020") == :version("2020")
  expect read("\tnutrient \"Total fat\" in g") == :nutrient("Total fat", "g")
  expect read("reference none") == :detail(:reference(none))
  basis = each(Basis.all)
  expect read("reference 2.4 mcg basis {basis.name}")
    == :detail(:reference(Reference { amount: numeral("2.4"), unit: "mcg", basis }))
}

fn complaint(text: Str) -> Text {
  _ = read(text) catch e { return e.message }
  "accepted"
}

test "ties and the basis have no default" {
  expect complaint(each("amount any -> nearest 1", "amount any -> nearest 1 ties odd"))
    == "expected nearest STEP ties up|down|even"
  expect complaint("reference 78 g").starts_with("expected reference NUMBER UNIT basis")
  expect complaint("reference 78 g basis either") == "expected basis exact or basis declared"
}

test complaint {
  "versoin 1"                   => "expected version, nutrient, amount, reference or percent"
  "version 1 2"                 => "expected version NAME"
  `version "1`                  => "expected a closing quote"
  `version ""`                  => "expected some text between the quotes"
  `version " "`                 => "expected some text between the quotes"
  "nutrient total fat in g"     => "expected nutrient NAME in UNIT"
  "amount any fixed 0"          => "expected RANGE -> RULE"
  "amount below 1,5 -> fixed 0" => `expected a number such as 2.5, but found "1,5"`
  "amount any -> up to 0.0"     => "expected a number above 0"
  "reference 0 g basis exact"   => "expected a number above 0"
}

test "a word that's missing or left over is refused" {
  expect complaint(each("amount -> fixed 0", "amount below 5 from 1 -> fixed 0"))
    .starts_with("expected a range")
  expect complaint(each("amount any ->", "amount any -> trim", "amount any -> fixed 0 g"))
    .starts_with("expected a rule")
  expect complaint("amount any -> say less than 1").starts_with("expected say")
}

// A line of each form. A rounding rule may go on with `trim`, but with nothing else.
const each_form: List<Text> = [
  "version 1",
  "nutrient fat in g",
  "reference none",
  "reference 9 g basis exact",
  "amount any -> fixed 0",
  "amount from 1 -> say x",
  "amount below 1 -> say x counts as 1",
  "amount above 1 through 2 -> nearest 1 ties up",
  "percent any -> up to 1",
  "percent any -> down to 1",
  "percent any -> nearest 1 ties even trim",
]

test "a stray word is refused anywhere in any line" {
  line = each_form[each(0..each_form.size)]
  expect read(line) is not none
  words = line.words().list()
  for at in 0..=words.size {
    var longer = copy words
    longer.insert(at, "5")
    expect read(longer.join(" ")) fails BadLine { .. }
  }
}

test "a tab separates words as a space does" {
  line = each_form[each(0..each_form.size)]
  expect read(line.replace(" ", "\t")) == read(line)
}

test "names and wording are kept exactly" {
  expect read("version Rev#2") == :version("Rev#2")
  expect read(`nutrient " Vitamin  D " in IU`) == :nutrient(" Vitamin  D ", "IU")
  expect rule(`say " Under 1 IU" counts as 1`)
    == :say(Wording { text: " Under 1 IU", counts_as: numeral("1") })
}

// Each place where a table has a number.
fn lines_with(number: Str) -> List<Text> {
  [
    "amount from {number} -> fixed 0",
    "amount from 0 through {number} -> fixed 0",
    "amount any -> fixed {number}",
    "amount any -> say x counts as {number}",
    "amount any -> nearest {number} ties up",
    "amount any -> up to {number}",
    "amount any -> down to {number}",
    "reference {number} g basis exact",
  ]
}

test "the last digit of a table's number counts, however long it is" {
  start = "1.{"0".repeat(100)}"
  for at, line in lines_with("{start}1") { expect read(line) != read(lines_with("{start}2")[at]) }
}

test "a table's number is never a fraction, and has no sign or exponent" {
  number = each("1/2", "-1", "+1", "1e3", "1,000")
  for line in lines_with(number) {
    expect complaint(line) == "expected a number such as 2.5, but found \"{number}\""
  }
}
