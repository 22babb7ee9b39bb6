// Compares the library, from table text to printed sheet, with a slow model that shares no code
// with it. The model's tables count in hundredths, and it rounds by walking through the multiples.
import ./sheets
import ./table_file

table Step  | text: Str | hundredths: Int | places: Int {
  twentieth | "0.05"    | 5               | 2
  tenth     | "0.1"     | 10              | 1
  quarter   | "0.25"    | 25              | 2
  half      | "0.5"     | 50              | 1
  one       | "1"       | 100             | 0
  two       | "2.0"     | 200             | 1
  ten       | "10"      | 1000            | 0
}

type Way = ties_up | ties_down | ties_even | up | down
data Rounds { step: Step, way: Way, trims: Bool }

// The rule for the numbers below a scale's boundary.
type LowRule = rounds(Rounds) | zero | bare_wording | counted_wording | missing

type Halves = Int where 1 <= it <= 10
data ModelScale { boundary: Halves, is_boundary_low: Bool, low: LowRule, high: Rounds }
data ModelNutrient { amounts: ModelScale, percents: ModelScale, reference: Halves, is_exact: Bool }

// What's printed, and how many hundredths that declares.
data Printed { text: Text, hundredths: Int? }

fn decimal_text(hundredths: Int, places: Int) -> Text {
  match places {
    0 => "{hundredths / 100}"
    1 => "{hundredths / 100}.{hundredths % 100 / 10}"
    else => "{hundredths / 100}.{(hundredths % 100).zero_pad(2)}"
  }
}

fn Rounds.text(self) -> Text {
  rule = match @way {
    :ties_up => "nearest {@step.text} ties up"
    :ties_down => "nearest {@step.text} ties down"
    :ties_even => "nearest {@step.text} ties even"
    :up => "up to {@step.text}"
    :down => "down to {@step.text}"
  }

  if @trims { "{rule} trim" } else { rule }
}

fn ModelScale.text(self, keyword: Str) -> Text {
  boundary = decimal_text(@boundary * 50, 1)
  (low_end, high_start) = if @is_boundary_low { ("through", "above") } else { ("below", "from") }
  high_line = "{keyword} {high_start} {boundary} -> {@high.text()}\n"
  low_rule: Text = match @low {
    :rounds(rounds) => rounds.text()
    :zero => "fixed 0"
    :counted_wording if keyword == "amount" => "say little counts as 0.75"
    :counted_wording | :bare_wording => "say little"
    :missing => return high_line
  }

  "{high_line}{keyword} {low_end} {boundary} -> {low_rule}\n"
}

fn ModelNutrient.text(self) -> Text {
  basis = if @is_exact { "exact" } else { "declared" }
  "nutrient fat in g\n{@amounts.text("amount")}{@percents.text("percent")}"
    + "reference {decimal_text(@reference * 750, 1)} g basis {basis}\n"
}

// Here and below, the exact number is `top / bottom` hundredths.
fn Rounds.print(self, top: Int, bottom: Int, suffix: Str) -> Printed {
  step = @step.hundredths
  var count = 0
  while (count + 1) * step * bottom <= top { count += 1 }
  (to_lower, to_upper) = (top - count * step * bottom, (count + 1) * step * bottom - top)
  goes_up = match @way {
    :up => to_lower > 0
    :down => false
    _ if to_lower != to_upper => to_upper < to_lower
    :ties_up => true
    :ties_down => false
    :ties_even => count % 2 == 1
  }

  hundredths = step * if goes_up { count + 1 } else { count }
  places_needed = if hundredths % 100 == 0 { 0 } else if hundredths % 10 == 0 { 1 } else { 2 }
  places = if @trims { places_needed } else { @step.places }
  Printed { text: "{decimal_text(hundredths, places)}{suffix}", hundredths }
}

fn ModelScale.print(self, top: Int, bottom: Int, suffix: Str) -> Printed? {
  boundary = @boundary * 50 * bottom
  is_low = top < boundary or (top == boundary and @is_boundary_low)
  if not is_low { return @high.print(top, bottom, suffix) }
  match @low {
    :rounds(rounds) => rounds.print(top, bottom, suffix)
    :zero => Printed { text: "0{suffix}", hundredths: 0 }
    :bare_wording => Printed { text: "little", hundredths: none }
    :counted_wording => Printed { text: "little", hundredths: 75 }
    :missing => none
  }
}

// Returns none if a rule is missing.
fn ModelNutrient.print(self, top: Int, bottom: Int) -> Text? {
  declared = try @amounts.print(top, bottom, " g")
  (part, divisor) = if @is_exact { (top, bottom) } else { (try declared.hundredths, 1) }
  percent = try @percents.print(part * 100 * 100, divisor * @reference * 750, "%")
  "{declared.text},{percent.text}"
}

test "the named version's labels match the model" (named: ModelNutrient, other: ModelNutrient) {
  text = "version a\n{other.text()}version b\n{named.text()}version c\n{other.text()}"
  tables = table_file.read(text)
  version = tables.version("b")

  // Every boundary and every tie of an amount up to 6 g is a multiple of 0.025 g. Each is tried,
  // along with the amounts a millionth of a gram to either side.
  for fortieths in 0..=240 {
    for offset in -1..=1 {
      micrograms = fortieths * 25_000 + offset
      if micrograms < 0 { continue }
      grams = "{micrograms / 1_000_000}.{(micrograms % 1_000_000).zero_pad(6)}"
      sheet = "food,nutrient,amount,unit\nbar,fat,{grams},g\n"
      if named.print(micrograms, 10_000) is some(row) {
        expect sheets.declare(version, sheet) == "food,nutrient,declared,percent\nbar,fat,{row}\n"
      } else {
        expect sheets.declare(version, sheet) fails sheets.Refused { .. }
      }
    }
  }
}
