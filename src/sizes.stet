// How much of a food there is, by weight or by volume.
import ./exact { Fraction, Ratio }
import ./notation { size_parts, unit_extent }

pub type Dimension = weight | volume

// `quantity` is in grams or in milliliters.
pub data FoodSize { quantity: Fraction, dimension: Dimension }
  where not quantity.numerator.is_zero()

// What a size means in a claim.
pub spec data Extent { quantity: Ratio, dimension: Dimension }

pub spec fn FoodSize.value(self) -> Extent {
  Extent { quantity: @quantity.value(), dimension: @dimension }
}

pub spec fn Extent.times(self, count: Ratio) -> Extent {
  Extent { quantity: @quantity.times(count), dimension: @dimension }
}

pub spec fn Extent.equals(self, other: Extent) -> Bool {
  @quantity.equals(other.quantity) and @dimension == other.dimension
}

// A size as it's written. Its measure may be a unit or the name of a portion.
pub data WrittenSize { count: Fraction, measure: Str } where not count.numerator.is_zero()

pub fn WrittenSize.read(text: Str) -> WrittenSize? {
  claim match (result, size_parts(text)) {
    (some(written), some(parts)) =>
      written.count.value() == parts.count and written.measure == parts.measure
    (none, none) => true
    else => false
  }

  (number, measure) = try cut_size(text)
  count = try Fraction.read(number)
  if count.numerator.is_zero() or begins_with_number(measure) { return none }
  WrittenSize { count, measure }
}

// What to add to the message for an invalid size, if its measure may be the rest of its number.
pub fn size_advice(text: Str) -> Text {
  if cut_size(text) is some((_, measure)) and begins_with_number(measure) {
    "; a measure can't begin with a number, so write one number, such as 1.5 or 3/2"
  } else {
    ""
  }
}

// Returns the number and the measure.
fn cut_size(text: Str) -> (Str, Str)? {
  (number, rest) = text.cut(' ')
  (number, (try rest).trim_start_chars(" "))
}

fn begins_with_number(measure: Str) -> Bool {
  claim result == notation.starts_as_number(measure)

  var rest = measure
  rest.next_char() is some('0'..='9' | '.' | '¼'..='¾' | '⅐'..='⅞')
}

// Reads a weight or a volume, such as 100 g or 1/3 L.
pub fn FoodSize.read(text: Str) -> FoodSize? {
  claim result?.value() == notation.size_in_units(text)

  written = try WrittenSize.read(text)
  size_of_unit(written.measure)?.times(written.count)
}

pub fn size_of_unit(unit: Str) -> FoodSize? {
  claim result?.value() == unit_extent(unit)

  match unit {
    "g" => FoodSize { quantity: Fraction.whole(1), dimension: :weight }
    "kg" => FoodSize { quantity: Fraction.whole(1000), dimension: :weight }
    "ml" | "mL" => FoodSize { quantity: Fraction.whole(1), dimension: :volume }
    "l" | "L" => FoodSize { quantity: Fraction.whole(1000), dimension: :volume }
    else => none
  }
}

pub fn FoodSize.times(self, count: Fraction) -> FoodSize {
  require not count.numerator.is_zero()

  claim result.value() == @value().times(count.value())

  FoodSize { quantity: @quantity.times(count), dimension: @dimension }
}
