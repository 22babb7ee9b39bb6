import ./amounts { Amount }
import ./helpers { fraction }

const sample: Str = embed "../examples/tables.txt"

fn fat(text: Str, version: Str) -> Text {
  amount = Amount { quantity: fraction("2.25"), unit: "g" }
  values = read(text).version(version).declare("fat", amount)
  "{values.amount_text()}, {values.percent_text() else "no percentage"}"
}

test "each version of the sample gets its own lines" {
  expect read(sample).versions.keys() == ["2010", "2020"]
  expect read(sample).version("2020").nutrients.keys() == ["fat", "fiber", "sugars", "vitamin C"]
  expect fat(sample, "2010") == "2.5 g, 4%"
  expect fat(sample, "2020") == "2 g, 3%"
}

test "a file from Windows reads the same" {
  expect read("\u{feff}{sample.replace("\n", "\r\n")}") == read(sample)
}

// In these cases, a semicolon stands for a line break.
fn complaint(lines: Str) -> Text {
  _ = read(lines.replace("; ", "\n")) catch e { return "{e}" }
  "accepted"
}

test complaint {
  "# nothing"                                    => "line 1: there's no version"
  "version 1; ; version"                         => "line 3: expected version NAME"
  "version 1; version 1"                         => `line 2: there's already a version "1"`
  "nutrient fat in g"                            => "line 1: a version line has to come first"
  "version 1; reference none"                    => "line 2: a nutrient line has to come first"
  "version 1; nutrient fat in g; reference none" => `line 2: "fat" has no amount line`
}

// The complaint about these lines, which start at line 4.
fn after_fat(lines: Str) -> Text {
  complaint("version 1; nutrient fat in g; amount through 5 -> fixed 0; {lines}")
}

test "a nutrient that lacks a rule is refused, wherever it ends" {
  next = each("", "version 2", "nutrient salt in g")
  expect after_fat(next).starts_with(`line 2: "fat" has no reference line`)
  expect after_fat("reference 9 g basis exact; {next}")
    == `line 2: "fat" has a reference amount, but no percent line`
  expect after_fat("reference none; percent any -> fixed 0; {next}")
    == `line 2: "fat" has a percent line, but no reference amount`
}

test "a rule can't be given twice" {
  expect after_fat("amount from 5 -> fixed 1") == "line 4: this range overlaps an earlier one"
  expect after_fat("percent any -> fixed 1; percent above 9 -> fixed 1")
    == "line 5: this range overlaps an earlier one"
  expect after_fat("reference none; reference 9 g basis exact")
    == "line 5: this nutrient already has a reference line"
  expect after_fat("reference none; nutrient fat in mg") == `line 5: this version already has "fat"`
}

test "a repeat is refused even if it isn't next to the first" {
  expect complaint("version 1; version 2; version 1") == `line 3: there's already a version "1"`
  salt = "nutrient salt in g; amount any -> fixed 0; reference none"
  expect after_fat("reference none; {salt}; nutrient fat in g")
    == `line 8: this version already has "fat"`
  second = each("reference none", "reference 9 g basis declared")
  expect after_fat("reference 9 g basis exact; percent any -> fixed 0; {second}")
    == "line 6: this nutrient already has a reference line"
}

test "a nutrient's lines may come in any order" {
  lines = ["amount any -> up to 1", "reference 9 g basis declared", "percent any -> down to 1"]
  order = each([0, 1, 2], [0, 2, 1], [1, 0, 2], [1, 2, 0], [2, 0, 1], [2, 1, 0])
  text = "version 1\nnutrient fat in g\n{order.map(at => lines[at]).join("\n")}"
  expect fat(text, "1") == "3 g, 33%"
}

test "a new version doesn't carry on the last one's nutrient" {
  expect after_fat("reference none; version 2; amount above 5 -> fixed 1")
    == "line 6: a nutrient line has to come first"
}

test after_fat {
  "amount above 5 -> fixed 1; reference none" => "accepted"
  "amount from 9 below 7 -> fixed 1"          => "line 4: no number is in this range"
  "percent above 7 through 7 -> fixed 1"      => "line 4: no number is in this range"
  "reference 9 mg basis exact"                => "line 4: the reference has to be in g"
  "reference 9 G basis exact"                 => "line 4: the reference has to be in g"
  "percent any -> say x counts as 1"          => "line 4: only an amount's wording can count as a number"
}

test "a comment doesn't hide the version that an editor shows below it" {
  rules = "amount any -> up to 1; reference none"
  older = "version 2010; nutrient fat in g; {rules}"
  newer = "version 2020; nutrient salt in g; {rules}"
  expect complaint("{older}; # The new rules\r{newer}")
    == "line 5: expected LF or CR LF to end the line, but found U+000D"
}

// Unicode has these ways to end a line, besides LF and CR LF. Editors differ on which they obey.
table OtherBreak      | text: Str  | code: Str {
  vertical_tab        | "\u{b}"    | "U+000B"
  form_feed           | "\u{c}"    | "U+000C"
  lone_cr             | "\r"       | "U+000D"
  next_line           | "\u{85}"   | "U+0085"
  line_separator      | "\u{2028}" | "U+2028"
  paragraph_separator | "\u{2029}" | "U+2029"
}

test "a file is refused wherever editors could disagree on its lines" {
  other = each(OtherBreak.all)
  lines = sample.lines().map(line => "{line} # checked")
  expect read(lines.join("\n")) == read(sample)
  for number, line in lines {
    for at in 0..=line.size {
      var changed = copy lines
      changed[number].insert(at, "{other.text} ")
      expect read(changed.join("\n")) fails TableError {
        line: number + 1,
        message: "expected LF or CR LF to end the line, but found {other.code}",
      }
    }
  }
}
