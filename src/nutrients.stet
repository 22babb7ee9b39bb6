// One nutrient's rules in one version, and the values that they declare for an amount.
import ./exact { Fraction, Numeral, Ratio }
import ./figures { Figure }
import ./notation { converted_value, is_limit_text, amount_value }
import ./sameness
import ./scales { Scale }
import ./sizes { Dimension, FoodSize }
import ./steadiness
import ./units

// A nutrient with no `daily_value` has no percentage on the label.
pub data Nutrient { unit: Text, amounts: Scale, daily_value: DailyValue? }

// Which amount a percentage is worked out from.
pub type Basis = exact | declared

// `reference` is the daily reference amount, in the nutrient's unit.
pub data DailyValue { reference: Numeral, basis: Basis, percents: Scale }
  where not reference.digits.is_zero()

// An exact amount of a nutrient. If it `is_limit`, the food has less than that, and perhaps none.
pub data Amount { quantity: Fraction, unit: Text, is_limit: Bool = false }
  where not (is_limit and quantity.numerator.is_zero())

pub data Declaration { amount: Figure, unit: Text, percent: Figure? }

pub type MissingRule =
  | for_nutrient
  | for_unit(expected: Text)
  | for_amount
  | for_wording
  | for_percent
  | for_limit(label_for_zero: Text, other_label: Text)

pub MissingRule is Shown {
  fn text(self) -> Text {
    match self {
      :for_nutrient => "this version has no rules for the nutrient"
      :for_unit(expected) => "the amount has to be in {expected}"
      :for_amount => "no range covers the amount"
      :for_wording =>
        "the percentage is based on the declared amount, but its wording has no number"
      :for_percent => "no range covers the percentage"
      :for_limit(label_for_zero, other_label) =>
        "amounts below the limit get different labels, such as {label_for_zero} and {other_label}"
    }
  }
}

// One size is a weight and the other is a volume, and nothing says how dense the food is.
pub data MixedSizes { per: Dimension, portion: Dimension }

pub MixedSizes is Shown {
  fn text(self) -> Text {
    "the amount is per {@per.name}, but the portion is a {@portion.name}"
  }
}

// Reads a number such as 2.5 or 10/3, or a limit above 0 such as <0.1 or < 1/4.
pub fn Amount.read(text: Str, unit: Str) -> Amount? {
  // A limit is never taken for an exact amount, or the reverse, and any other text is refused.
  claim result?.quantity.value() == amount_value(text)
  claim if result is some(amount) {
    amount.is_limit == is_limit_text(text) and amount.unit == unit
  }

  rest = text.strip_prefix("<") else return Amount { quantity: try Fraction.read(text), unit }
  limit = try Fraction.read(rest.trim_start_chars(" "))
  if limit.numerator.is_zero() { return none }
  Amount { quantity: limit, unit, is_limit: true }
}

// If `per` of a food has this amount, returns the exact amount that `portion` of it has.
pub fn Amount.in_portion(self, per: FoodSize, portion: FoodSize) -> Amount fails MixedSizes {
  // A weight is never taken for a volume, or the reverse.
  claim succeeds == (per.dimension == portion.dimension)
  claim if succeeds {
    scaled = @quantity.value().times(portion.quantity.value()).over(per.quantity.value())
    result.quantity.value() == scaled and result.unit == @unit and result.is_limit == @is_limit
  }

  if per.dimension != portion.dimension {
    fail MixedSizes { per: per.dimension, portion: portion.dimension }
  }

  quantity = @quantity.times(portion.quantity).divided_by(per.quantity)
  Amount { quantity, unit: @unit, is_limit: @is_limit }
}

pub fn Declaration.amount_text(self) -> Text {
  claim @amount.is_printed_as(result, " " + @unit)

  @amount.text(" {@unit}")
}

pub fn Declaration.percent_text(self) -> Text? {
  claim if @percent is some(figure) {
    result is some(text) and figure.is_printed_as(text, "%")
  } else {
    result is none
  }

  @percent?.text("%")
}

pub spec fn Declaration.looks_like(self, other: Declaration) -> Bool {
  opaque
  self == other
    or (@amount_text() == other.amount_text() and @percent_text() == other.percent_text())
}

// Different figures may print the same, as those of `fixed 0` and `down to 1.0 trim` do.
fn Declaration.prints_like(self, other: Declaration) -> Bool {
  claim result == @looks_like(other)

  self == other
    or (@amount_text() == other.amount_text() and @percent_text() == other.percent_text())
}

fn Declaration.summary(self) -> Text {
  if @percent_text() is some(percent) { "{@amount_text()} ({percent})" } else { @amount_text() }
}

// The unrounded percentage, or none if its basis is wording that counts as no number.
pub spec fn DailyValue.exact_percent(self, exact: Ratio, declared: Figure) -> Ratio? {
  part = match (@basis, declared) {
    (:exact, _) => exact
    (:declared, :number(number, _)) => number.value()
    (:declared, :wording(wording)) => (try wording.counts_as).value()
  }

  whole = @reference.value()
  Ratio { top: 100 * part.top * whole.bottom, bottom: part.bottom * whole.top }
}

// Whether these are the values that the rules give for the amount.
pub spec fn Nutrient.gives(self, amount: Amount, values: Declaration) -> Bool {
  exact = converted_value(amount.quantity.value(), amount.unit, @unit) else return false
  if amount.is_limit { @gives_below(exact, values) } else { @gives_for(exact, values) }
}

// Whether they're the values for none at all, and every amount below the limit prints as they do.
pub spec fn Nutrient.gives_below(self, limit: Ratio, values: Declaration) -> Bool {
  @gives_for(Ratio { top: 0, bottom: 1 }, values) and every exact: Ratio {
    if exact.top >= 0 and exact.bottom > 0 and exact.is_below(limit) { @prints_as(exact, values) }
  }
}

pub spec fn Nutrient.prints_as(self, exact: Ratio, values: Declaration) -> Bool {
  any own: Declaration { @gives_for(exact, own) and own.looks_like(values) }
}

pub spec fn Nutrient.gives_for(self, exact: Ratio, values: Declaration) -> Bool {
  is_percent_right = match (@daily_value, values.percent) {
    (some(daily), some(figure)) => daily.exact_percent(exact, values.amount) is some(percent)
      and daily.percents.gives(percent, figure)
    (none, none) => true
    else => false
  }

  values.unit == @unit and @amounts.gives(exact, values.amount) and is_percent_right
}

// Whether every rule that the amount needs is there, and a limit has one label.
pub spec fn Nutrient.covers(self, amount: Amount) -> Bool {
  exact = units.convert(amount.quantity, amount.unit, @unit) else return false
  if not amount.is_limit { return @has_rules_for(exact) }
  any values: Declaration { @gives_below(exact.value(), values) }
}

pub spec fn Nutrient.has_rules_for(self, exact: Fraction) -> Bool {
  declared = @amounts.figure_for(exact) else return false
  daily = @daily_value else return true
  percent = daily.exact_percent(exact.value(), declared) else return false
  daily.percents.covers(percent)
}

pub fn Nutrient.declare(self, amount: Amount) -> Declaration {
  claim succeeds == @covers(amount)
  claim if succeeds { @gives(amount, result) }

  // A label shows an amount in a unit that it wasn't measured in only if both are known weights.
  claim if succeeds and result.unit != amount.unit {
    notation.unit_weight(amount.unit) is not none and notation.unit_weight(result.unit) is not none
  }

  // The usual case needs no copy of the quantity.
  if amount.unit == @unit { return @values_of(amount.quantity, amount.is_limit) }
  exact = units.convert(amount.quantity, amount.unit, @unit) else fail MissingRule.for_unit(@unit)
  @values_of(exact, amount.is_limit)
}

// Here and below, numbers are in the nutrient's own unit.
fn Nutrient.values_of(self, quantity: Fraction, is_limit: Bool) -> Declaration {
  proved require not is_limit or quantity.value().top > 0

  if is_limit { @values_below(quantity) } else { @values_for(quantity) }
}

fn Nutrient.values_for(self, exact: Fraction) -> Declaration {
  claim succeeds == @has_rules_for(exact)
  claim if succeeds { @gives_for(exact.value(), result) }

  // The rules leave no choice.
  claim every other: Declaration {
    if @gives_for(exact.value(), other) { succeeds and other == result }
  }

  proof sameness.has_one_answer(self, exact)
  declared = @amounts.figure_for(exact) else fail MissingRule.for_amount
  percent = @daily_value?.percent_figure(exact, declared)
  Declaration { amount: declared, unit: @unit, percent }
}

// Returns the label that every amount below the limit gets. If they don't share one, any choice
// would be a guess. It tries each place where a label may change, and one amount between each two.
fn Nutrient.values_below(self, limit: Fraction) -> Declaration {
  proved require limit.value().top > 0
  claim succeeds == any values: Declaration { @gives_below(limit.value(), values) }
  claim if succeeds { @gives_below(limit.value(), result) }

  var start = Fraction.zero()
  values = @values_for(start)
  loop {
    // The search never reaches the limit.
    invariant start.value().is_below(limit.value())

    // Every amount from 0 through `start` has this label.
    invariant @gives_below(start.value(), values) and @prints_as(start.value(), values)

    end = @steady_until(start, limit)
    middle = start.halfway_to(end)
    @check_label(middle, values)
    proof steadiness.label_reaches(self, start.value(), middle.value(), end.value(), values)
    if not end.is_below(limit) { return values }
    @check_label(end, values)
    start = end
  }
}

fn Nutrient.check_label(self, exact: Fraction, expected: Declaration) {
  claim succeeds == @prints_as(exact.value(), expected)

  values = @values_for(exact)
  if not values.prints_like(expected) {
    fail MissingRule.for_limit(expected.summary(), values.summary())
  }
}

// As Scale.steady_until, but for both figures of a label.
fn Nutrient.steady_until(self, start: Fraction, end: Fraction) -> Fraction {
  proved require start.value().is_below(end.value())
  claim start.value().is_below(result.value()) and not end.value().is_below(result.value())
  claim steadiness.has_one_label(self, start.value(), result.value())

  until = @amounts.steady_until(start, end)
  proof steadiness.amounts_decide(self, start.value(), until.value())
  daily = @daily_value else return until
  if daily.basis == :declared { return until }
  reference = daily.reference.fraction()
  proof steadiness.percents_keep_order(daily, start.value(), until.value())
  percent = daily.percents.steady_until(start.percent_of(reference), until.percent_of(reference))
  amount = percent.times(reference).divided_by(Fraction.whole(100))
  proof steadiness.both_scales_decide(
    self,
    daily,
    start.value(),
    until.value(),
    percent.value(),
    amount.value(),
  )
  amount
}

// Whatever the food really has, a limit above that never gets it another label than its own.
pub proof fn limit_hides_nothing(nutrient: Nutrient, limit: Amount, actual: Amount) {
  require limit.is_limit, not actual.is_limit, actual.unit == limit.unit
  require actual.quantity.value().is_below(limit.quantity.value())

  claim if nutrient.declare(limit) returns shown {
    nutrient.declare(actual) returns own
      and own.amount_text() == shown.amount_text()
      and own.percent_text() == shown.percent_text()
  }

  if nutrient.declare(limit) returns values
      and units.convert(actual.quantity, actual.unit, nutrient.unit) is some(exact)
      and units.convert(limit.quantity, limit.unit, nutrient.unit) is some(high) {
    prove exact.value().is_below(high.value())
    prove nutrient.prints_as(exact.value(), values)
    sameness.has_one_answer(nutrient, exact)
    prove nutrient.covers(actual)
    if nutrient.declare(actual) returns real { prove real.looks_like(values) }
  }
}

// On the declared basis, two labels that show the same amount never disagree on its percentage.
pub proof fn same_amount_has_same_percent(nutrient: Nutrient, a: Amount, b: Amount) {
  require nutrient.daily_value is some(daily) and daily.basis == :declared

  claim if nutrient.declare(a) returns first and nutrient.declare(b) returns second {
    if first.amount == second.amount { first.percent == second.percent }
  } by {
    // Both percentages are what the scale makes of one number.
    if nutrient.declare(a) returns one
        and nutrient.daily_value is some(rules)
        and rules.exact_percent(a.quantity.value(), one.amount) is some(percent) {
      sameness.scale_is_alike(rules.percents, percent, percent)
    }
  }
}

fn DailyValue.percent_figure(self, exact: Fraction, declared: Figure) -> Figure {
  claim if @exact_percent(exact.value(), declared) is some(percent) and @percents.covers(percent) {
    succeeds and @percents.gives(percent, result)
  } else {
    fails
  }

  part = match @basis {
    :exact => exact
    :declared => (declared.number_declared() else fail MissingRule.for_wording).fraction()
  }

  @percents.figure_for(part.percent_of(@reference.fraction())) else fail MissingRule.for_percent
}
