// Reads one line of a table file. README.md describes the format.
import scan
import ./exact { Fraction, Numeral }
import ./figures { Wording, Zeros }
import ./nutrients { Basis }
import ./ranges { Boundary, Range }
import ./rounding { Direction, Rounding, Ties }
import ./scales { Rule, Tier }

pub type Line = version(name: Text) | nutrient(name: Text, unit: Text) | detail(Detail)

// A line that belongs to the nutrient above it.
pub type Detail = amount(Tier) | percent(Tier) | reference(Reference?)

pub data Reference { amount: Numeral, unit: Text, basis: Basis }

pub data BadLine { message: Text }

const spaces = ascii_set(" \t")
const word_ends = ascii_set(" \t\"")

// Returns none for a line that's blank or only a comment.
pub fn read(text: Str) -> Line? {
  refuse_line_breaks(text)
  words = split_words(text)
  keyword = try words.first()
  rest = words[1..]
  match keyword {
    "version" => {
      [name] = rest else fail expected("version NAME")
      :version(name)
    }
    "nutrient" => {
      [name, "in", unit] = rest else fail expected("nutrient NAME in UNIT")
      :nutrient(name, unit)
    }
    "amount" => :detail(:amount(read_tier(rest)))
    "percent" => :detail(:percent(read_tier(rest)))
    "reference" => :detail(:reference(read_reference(rest)))
    else => fail expected("version, nutrient, amount, reference or percent")
  }
}

// Some editors start a new line at these, and others don't. So what looks like a line of its own,
// such as a version, could be the end of a comment.
fn refuse_line_breaks(text: Str) {
  for char in text.chars {
    if char is '\u{b}' | '\u{c}' | '\r' | '\u{85}' | '\u{2028}' | '\u{2029}' {
      fail expected("LF or CR LF to end the line, but found U+{Int(char).hex(4).upper_ascii()}")
    }
  }
}

// Text in double quotes is one word. A word that starts with # begins a comment.
fn split_words(text: Str) -> List<Str> {
  var scanner = scan.new(text), words = List<Str>()
  loop {
    scanner.skip_while(spaces)
    if scanner.is_at_end() or scanner.eat("#") { return words }
    if scanner.eat("\"") {
      quoted = scanner.eat_until('"')
      if not scanner.eat("\"") { fail expected("a closing quote") }
      if quoted.is_blank() { fail expected("some text between the quotes") }
      words.push(quoted)
    } else {
      words.push(scanner.eat_until_one_of(word_ends))
    }
  }
}

fn read_reference(words: [Str]) -> Reference? {
  if words is ["none"] { return none }
  [amount, unit, "basis", basis_name] =
    words else fail expected("reference NUMBER UNIT basis exact|declared, or reference none")
  basis = Basis.from_name(basis_name) else fail expected("basis exact or basis declared")
  Reference { amount: read_above_zero(amount), unit, basis }
}

fn read_tier(words: [Str]) -> Tier {
  arrow = words.find("->") else fail expected("RANGE -> RULE")
  Tier { range: read_range(words[..arrow]), rule: read_rule(words[arrow + 1..]) }
}

fn read_range(words: [Str]) -> Range {
  from_zero = Boundary { at: Fraction.zero(), is_included: true }
  match words {
    ["any"] => Range { low: from_zero, high: none }
    ["from" | "above", low] => Range { low: read_boundary(words[0], low), high: none }
    ["below" | "through", high] => Range { low: from_zero, high: read_boundary(words[0], high) }
    ["from" | "above", low, "below" | "through", high] => Range {
      low: read_boundary(words[0], low),
      high: read_boundary(words[2], high),
    }
    else => fail expected("a range: from|above NUMBER, below|through NUMBER, both, or any")
  }
}

fn read_boundary(keyword: Str, number: Str) -> Boundary {
  Boundary { at: read_number(number).fraction(), is_included: keyword is "from" | "through" }
}

fn read_rule(words: [Str]) -> Rule {
  match words {
    ["fixed", number] => :fixed(read_number(number))
    ["say", text] => :say(Wording { text })
    ["say", text, "counts", "as", number] => :say(Wording { text, counts_as: read_number(number) })
    ["say", ..] => fail expected(`say "WORDING", or say "WORDING" counts as NUMBER`)
    else => if words.last() == "trim" {
      :round(read_rounding(words[..words.size - 1]), Zeros.trimmed)
    } else {
      :round(read_rounding(words), Zeros.kept)
    }
  }
}

fn read_rounding(words: [Str]) -> Rounding {
  (step, direction) = match words {
    ["nearest", size, "ties", name] if Ties.from_name(name) is some(ties) =>
      (size, Direction.nearest(ties))
    ["nearest", ..] => fail expected("nearest STEP ties up|down|even")
    ["up", "to", size] => (size, Direction.up)
    ["down", "to", size] => (size, Direction.down)
    else => fail expected("a rule: nearest STEP, up to STEP, down to STEP, fixed NUMBER or say")
  }

  Rounding { step: read_above_zero(step), direction }
}

fn read_number(word: Str) -> Numeral {
  Numeral.read(word) else fail expected("a number such as 2.5, but found \"{word}\"")
}

fn read_above_zero(word: Str) -> Numeral {
  number = read_number(word)
  if number.digits.is_zero() { fail expected("a number above 0") }
  number
}

fn expected(form: Str) -> BadLine { BadLine { message: "expected {form}" } }
