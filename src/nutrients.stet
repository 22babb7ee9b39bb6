// One nutrient's rules in one version, and the values that they declare for an amount.
import ./amounts { Amount }
import ./declarations { Declaration }
import ./exact { Fraction, Numeral, Ratio }
import ./figures { Figure }
import ./notation { converted_value }
import ./sameness
import ./scales { Scale }
import ./steadiness
import ./units

// A nutrient with no `daily_value` has no percentage on the label.
pub data Nutrient { unit: Text, amounts: Scale, daily_value: DailyValue? }

// Which amount a percentage is worked out from.
pub type Basis = exact | declared

// `reference` is the daily reference amount, in the nutrient's unit.
pub data DailyValue { reference: Numeral, basis: Basis, percents: Scale }
  where not reference.digits.is_zero()

pub type MissingRule =
  | for_nutrient
  | for_unit(expected: Text)
  | for_amount
  | for_wording
  | for_percent
  | for_limit(label_for_zero: Text, other_label: Text)

pub MissingRule is Shown {
  fn text(self) -> Text {
    match self {
      :for_nutrient => "this version has no rules for the nutrient"
      :for_unit(expected) => "the amount has to be in {expected}"
      :for_amount => "no range covers the amount"
      :for_wording =>
        "the percentage is based on the declared amount, but its wording has no number"
      :for_percent => "no range covers the percentage"
      :for_limit(label_for_zero, other_label) =>
        "amounts below the limit get different labels, such as {label_for_zero} and {other_label}"
    }
  }
}

// The unrounded percentage, or none if its basis is wording that counts as no number.
pub spec fn DailyValue.exact_percent(self, exact: Ratio, declared: Figure) -> Ratio? {
  part = match (@basis, declared) {
    (:exact, _) => exact
    (:declared, :number(number, _)) => number.value()
    (:declared, :wording(wording)) => (try wording.counts_as).value()
  }

  whole = @reference.value()
  Ratio { top: 100 * part.top * whole.bottom, bottom: part.bottom * whole.top }
}

// Whether these are the values that the rules give for the amount.
pub spec fn Nutrient.gives(self, amount: Amount, values: Declaration) -> Bool {
  exact = converted_value(amount.quantity.value(), amount.unit, @unit) else return false
  if amount.is_limit { @gives_below(exact, values) } else { @gives_for(exact, values) }
}

// Whether they're the values for none at all, and every amount below the limit prints as they do.
pub spec fn Nutrient.gives_below(self, limit: Ratio, values: Declaration) -> Bool {
  @gives_for(Ratio { top: 0, bottom: 1 }, values) and every exact: Ratio {
    if exact.top >= 0 and exact.bottom > 0 and exact.is_below(limit) { @prints_as(exact, values) }
  }
}

pub spec fn Nutrient.prints_as(self, exact: Ratio, values: Declaration) -> Bool {
  any own: Declaration { @gives_for(exact, own) and own.looks_like(values) }
}

pub spec fn Nutrient.gives_for(self, exact: Ratio, values: Declaration) -> Bool {
  is_percent_right = match (@daily_value, values.percent) {
    (some(daily), some(figure)) => daily.exact_percent(exact, values.amount) is some(percent)
      and daily.percents.gives(percent, figure)
    (none, none) => true
    else => false
  }

  values.unit == @unit and @amounts.gives(exact, values.amount) and is_percent_right
}

// Whether every rule that the amount needs is there, and a limit has one label.
pub spec fn Nutrient.covers(self, amount: Amount) -> Bool {
  exact = units.convert(amount.quantity, amount.unit, @unit) else return false
  if not amount.is_limit { return @has_rules_for(exact) }
  any values: Declaration { @gives_below(exact.value(), values) }
}

pub spec fn Nutrient.has_rules_for(self, exact: Fraction) -> Bool {
  declared = @amounts.figure_for(exact) else return false
  daily = @daily_value else return true
  percent = daily.exact_percent(exact.value(), declared) else return false
  daily.percents.covers(percent)
}

pub fn Nutrient.declare(self, amount: Amount) -> Declaration {
  claim succeeds == @covers(amount)
  claim if succeeds { @gives(amount, result) }

  // A label shows an amount in a unit that it wasn't measured in only if both are known weights.
  claim if succeeds and result.unit != amount.unit {
    notation.unit_weight(amount.unit) is not none and notation.unit_weight(result.unit) is not none
  }

  // The usual case needs no copy of the quantity.
  if amount.unit == @unit { return @values_of(amount.quantity, amount.is_limit) }
  exact = units.convert(amount.quantity, amount.unit, @unit) else fail MissingRule.for_unit(@unit)
  @values_of(exact, amount.is_limit)
}

// Here and below, numbers are in the nutrient's own unit.
fn Nutrient.values_of(self, quantity: Fraction, is_limit: Bool) -> Declaration {
  proved require not is_limit or quantity.value().top > 0

  if is_limit { @values_below(quantity) } else { @values_for(quantity) }
}

fn Nutrient.values_for(self, exact: Fraction) -> Declaration {
  claim succeeds == @has_rules_for(exact)
  claim if succeeds { @gives_for(exact.value(), result) }

  // The rules leave no choice.
  claim every other: Declaration {
    if @gives_for(exact.value(), other) { succeeds and other == result }
  }

  proof sameness.has_one_answer(self, exact)
  declared = @amounts.figure_for(exact) else fail MissingRule.for_amount
  percent = @daily_value?.percent_figure(exact, declared)
  Declaration { amount: declared, unit: @unit, percent }
}

// Returns the label that every amount below the limit gets. If they don't share one, any choice
// would be a guess. It tries each place where a label may change, and one amount between each two.
fn Nutrient.values_below(self, limit: Fraction) -> Declaration {
  proved require limit.value().top > 0
  claim succeeds == any values: Declaration { @gives_below(limit.value(), values) }
  claim if succeeds { @gives_below(limit.value(), result) }

  var start = Fraction.zero()
  values = @values_for(start)
  loop {
    // The search never reaches the limit.
    invariant start.value().is_below(limit.value())

    // Every amount from 0 through `start` has this label.
    invariant @gives_below(start.value(), values) and @prints_as(start.value(), values)

    end = @steady_until(start, limit)
    middle = start.halfway_to(end)
    @check_label(middle, values)
    proof steadiness.label_reaches(self, start.value(), middle.value(), end.value(), values)
    if not end.is_below(limit) { return values }
    @check_label(end, values)
    start = end
  }
}

fn Nutrient.check_label(self, exact: Fraction, expected: Declaration) {
  claim succeeds == @prints_as(exact.value(), expected)

  values = @values_for(exact)
  if not values.prints_like(expected) {
    fail MissingRule.for_limit(expected.summary(), values.summary())
  }
}

// As Scale.steady_until, but for both figures of a label.
fn Nutrient.steady_until(self, start: Fraction, end: Fraction) -> Fraction {
  proved require start.value().is_below(end.value())
  claim start.value().is_below(result.value()) and not end.value().is_below(result.value())
  claim steadiness.has_one_label(self, start.value(), result.value())

  until = @amounts.steady_until(start, end)
  proof steadiness.amounts_decide(self, start.value(), until.value())
  daily = @daily_value else return until
  if daily.basis == :declared { return until }
  reference = daily.reference.fraction()
  proof steadiness.percents_keep_order(daily, start.value(), until.value())
  percent = daily.percents.steady_until(start.percent_of(reference), until.percent_of(reference))
  amount = percent.times(reference).divided_by(Fraction.whole(100))
  proof steadiness.both_scales_decide(
    self,
    daily,
    start.value(),
    until.value(),
    percent.value(),
    amount.value(),
  )
  amount
}

fn DailyValue.percent_figure(self, exact: Fraction, declared: Figure) -> Figure {
  claim if @exact_percent(exact.value(), declared) is some(percent) and @percents.covers(percent) {
    succeeds and @percents.gives(percent, result)
  } else {
    fails
  }

  part = match @basis {
    :exact => exact
    :declared => (declared.number_declared() else fail MissingRule.for_wording).fraction()
  }

  @percents.figure_for(part.percent_of(@reference.fraction())) else fail MissingRule.for_percent
}
