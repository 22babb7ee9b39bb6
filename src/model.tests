// A slow model of a nutrient's rules, which shares no code with the library. Its tables count in
// hundredths, and it rounds by walking through the multiples. The tests in model_amounts.tests,
// model_sheets.tests and model_portions.tests compare the two, from table text to printed sheet.

pub table Step | text: Str | hundredths: Int | places: Int {
  twentieth    | "0.05"    | 5               | 2
  tenth        | "0.1"     | 10              | 1
  quarter      | "0.25"    | 25              | 2
  half         | "0.5"     | 50              | 1
  one          | "1"       | 100             | 0
  two          | "2.0"     | 200             | 1
  ten          | "10"      | 1000            | 0
}

pub type Way = ties_up | ties_down | ties_even | up | down
pub data Rounds { step: Step, way: Way, trims: Bool }

pub type BandRule = rounds(Rounds) | zero | bare_wording | counted_wording | missing

// A range that starts where the one before it ends. The first starts at 0.
pub type Halves = Int where 1 <= it <= 10
pub data Band { width: Halves, has_its_end: Bool, rule: BandRule }
pub type Bands = List<Band> where it.size <= 3

// `rest` is the rule for the numbers beyond the last band.
pub data ModelScale { bands: Bands, rest: Rounds, is_written_backward: Bool }

pub data ModelNutrient {
  amounts: ModelScale,
  percents: ModelScale,
  reference: Halves,
  is_exact: Bool,
}

// What's printed, and how many hundredths that declares.
pub data Printed { text: Text, hundredths: Int? }

pub fn decimal_text(hundredths: Int, places: Int) -> Text {
  match places {
    0 => "{hundredths / 100}"
    1 => "{hundredths / 100}.{hundredths % 100 / 10}"
    else => "{hundredths / 100}.{(hundredths % 100).zero_pad(2)}"
  }
}

fn Rounds.text(self) -> Text {
  rule = match @way {
    :ties_up => "nearest {@step.text} ties up"
    :ties_down => "nearest {@step.text} ties down"
    :ties_even => "nearest {@step.text} ties even"
    :up => "up to {@step.text}"
    :down => "down to {@step.text}"
  }

  if @trims { "{rule} trim" } else { rule }
}

// Returns none if the table leaves this range out.
fn BandRule.text(self, keyword: Str) -> Text? {
  match self {
    :rounds(rounds) => rounds.text()
    :zero => "fixed 0"
    :counted_wording if keyword == "amount" => "say little counts as 0.75"
    :counted_wording | :bare_wording => "say little"
    :missing => none
  }
}

pub fn ModelScale.text(self, keyword: Str) -> Text {
  var lines = List<Text>(), low_end = "", boundary = 0
  for band in @bands {
    boundary += band.width * 50
    number = decimal_text(boundary, 1)
    (ends, starts) = if band.has_its_end { ("through", "above") } else { ("below", "from") }
    if band.rule.text(keyword) is some(rule) {
      lines.push("{keyword} {low_end} {ends} {number} -> {rule}\n")
    }

    low_end = "{starts} {number}"
  }

  if @bands.is_empty() { low_end = "any" }
  lines.push("{keyword} {low_end} -> {@rest.text()}\n")
  if @is_written_backward { lines.reverse() }
  lines.join("")
}

pub fn ModelNutrient.text(self, name: Str = "fat", unit: Str = "g") -> Text {
  basis = if @is_exact { "exact" } else { "declared" }
  "nutrient \"{name}\" in {unit}\n{@amounts.text("amount")}{@percents.text("percent")}"
    + "reference {decimal_text(@reference * 750, 1)} {unit} basis {basis}\n"
}

// Here and below, the exact number is `top / bottom` hundredths.
fn Rounds.print(self, top: Int, bottom: Int, suffix: Str) -> Printed {
  step = @step.hundredths
  var count = 0
  while (count + 1) * step * bottom <= top { count += 1 }
  (to_lower, to_upper) = (top - count * step * bottom, (count + 1) * step * bottom - top)
  goes_up = match @way {
    :up => to_lower > 0
    :down => false
    _ if to_lower != to_upper => to_upper < to_lower
    :ties_up => true
    :ties_down => false
    :ties_even => count % 2 == 1
  }

  hundredths = step * if goes_up { count + 1 } else { count }
  places_needed = if hundredths % 100 == 0 { 0 } else if hundredths % 10 == 0 { 1 } else { 2 }
  places = if @trims { places_needed } else { @step.places }
  Printed { text: "{decimal_text(hundredths, places)}{suffix}", hundredths }
}

fn ModelScale.rule_for(self, top: Int, bottom: Int) -> BandRule {
  var boundary = 0
  for band in @bands {
    boundary += band.width * 50 * bottom
    if top < boundary or (top == boundary and band.has_its_end) { return band.rule }
  }

  :rounds(@rest)
}

pub fn ModelScale.print(self, top: Int, bottom: Int, suffix: Str) -> Printed? {
  match @rule_for(top, bottom) {
    :rounds(rounds) => rounds.print(top, bottom, suffix)
    :zero => Printed { text: "0{suffix}", hundredths: 0 }
    :bare_wording => Printed { text: "little", hundredths: none }
    :counted_wording => Printed { text: "little", hundredths: 75 }
    :missing => none
  }
}

// Returns none if a rule is missing.
pub fn ModelNutrient.print(self, top: Int, bottom: Int, unit: Str = "g") -> Text? {
  declared = try @amounts.print(top, bottom, " {unit}")
  (part, divisor) = if @is_exact { (top, bottom) } else { (try declared.hundredths, 1) }
  percent = try @percents.print(part * 100 * 100, divisor * @reference * 750, "%")
  "{declared.text},{percent.text}"
}

// Returns the highest limit, in millionths of the unit, whose amounts all get one label. Each
// boundary and tie is a multiple of `spacing`, so it tries all of those, and a number after each.
pub fn ModelNutrient.highest_limit(self) -> Int {
  spacing = if @is_exact { 25_000.gcd(@reference * 1875) } else { 25_000 }
  label = @print(0, 1) else return 0
  var at = 0
  while @print(at, 10_000) == label and @print(at + 1, 10_000) == label { at += spacing }
  at
}

pub table Weight | text: Str  | micrograms: Int {
  gram           | "g"        | 1_000_000
  milligram      | "mg"       | 1000
  mcg            | "mcg"      | 1
  micro_sign     | "\u{b5}g"  | 1
  greek_mu       | "\u{3bc}g" | 1
}
