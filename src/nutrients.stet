// One nutrient's rules in one version, and the values that they declare for an amount.
import ./amounts { Amount }
import ./declarations { Declaration }
import ./exact { Fraction, Numeral, Ratio }
import ./figures { Figure }
import ./limit_search
import ./notation { converted_value }
import ./sameness
import ./scales { Scale }
import ./units

// A nutrient with no `daily_value` has no percentage on the label.
pub data Nutrient { unit: Text, amounts: Scale, daily_value: DailyValue? }

// Which amount a percentage is worked out from.
pub type Basis = exact | declared

// `reference` is the daily reference amount, in the nutrient's unit.
pub data DailyValue { reference: Numeral, basis: Basis, percents: Scale }
  where not reference.digits.is_zero()

pub type MissingRule =
  | for_nutrient
  | for_unit(expected: Text)
  | for_amount
  | for_wording
  | for_percent
  | for_limit(label_for_zero: Text, other_label: Text)

pub MissingRule is Shown {
  fn text(self) -> Text {
    match self {
      :for_nutrient => "this version has no rules for the nutrient"
      :for_unit(expected) => "the amount has to be in {expected}"
      :for_amount => "no range covers the amount"
      :for_wording =>
        "the percentage is based on the declared amount, but its wording has no number"
      :for_percent => "no range covers the percentage"
      :for_limit(label_for_zero, other_label) =>
        "amounts below the limit get different labels, such as {label_for_zero} and {other_label}"
    }
  }
}

// The unrounded percentage, or none if its basis is wording that counts as no number.
pub spec fn DailyValue.exact_percent(self, exact: Ratio, declared: Figure) -> Ratio? {
  part = match (@basis, declared) {
    (:exact, _) => exact
    (:declared, :number(number, _)) => number.value()
    (:declared, :wording(wording)) => (try wording.counts_as).value()
  }

  whole = @reference.value()
  Ratio { top: 100 * part.top * whole.bottom, bottom: part.bottom * whole.top }
}

// Whether these are the values that the rules give for the amount, which may be a limit, or in
// another unit. The methods that end in _exact or _limit take a number in the nutrient's own unit.
pub spec fn Nutrient.gives(self, amount: Amount, values: Declaration) -> Bool {
  exact = converted_value(amount.quantity.value(), amount.unit, @unit) else return false
  if amount.is_limit { @gives_for_limit(exact, values) } else { @gives_for_exact(exact, values) }
}

// Whether they're the values for none at all, and every amount below the limit prints as they do.
pub spec fn Nutrient.gives_for_limit(self, limit: Ratio, values: Declaration) -> Bool {
  @gives_for_exact(Ratio { top: 0, bottom: 1 }, values) and every exact: Ratio {
    if exact.top >= 0 and exact.bottom > 0 and exact.is_below(limit) { @prints_as(exact, values) }
  }
}

pub spec fn Nutrient.prints_as(self, exact: Ratio, values: Declaration) -> Bool {
  any own: Declaration { @gives_for_exact(exact, own) and own.looks_like(values) }
}

pub spec fn Nutrient.gives_for_exact(self, exact: Ratio, values: Declaration) -> Bool {
  is_percent_right = match (@daily_value, values.percent) {
    (some(daily), some(figure)) => daily.exact_percent(exact, values.amount) is some(percent)
      and daily.percents.gives(percent, figure)
    (none, none) => true
    else => false
  }

  values.unit == @unit and @amounts.gives(exact, values.amount) and is_percent_right
}

// Whether every rule that the amount needs is there, and a limit has one label.
pub spec fn Nutrient.can_declare(self, amount: Amount) -> Bool {
  exact = units.convert(amount.quantity, amount.unit, @unit) else return false
  if not amount.is_limit { return @can_declare_exact(exact) }
  any values: Declaration { @gives_for_limit(exact.value(), values) }
}

pub spec fn Nutrient.can_declare_exact(self, exact: Fraction) -> Bool {
  declared = @amounts.figure_for(exact) else return false
  daily = @daily_value else return true
  percent = daily.exact_percent(exact.value(), declared) else return false
  daily.percents.covers(percent)
}

pub fn Nutrient.declare(self, amount: Amount) -> Declaration {
  claim succeeds == @can_declare(amount)
  claim if succeeds { @gives(amount, result) }

  // A label shows an amount in a unit that it wasn't measured in only if both are known weights.
  claim if succeeds and result.unit != amount.unit {
    notation.unit_weight(amount.unit) is not none and notation.unit_weight(result.unit) is not none
  }

  // The usual case needs no copy of the quantity.
  if amount.unit == @unit {
    return @declare_in_own_unit(amount.quantity, amount.is_limit)
  }

  exact = units.convert(amount.quantity, amount.unit, @unit) else fail MissingRule.for_unit(@unit)
  @declare_in_own_unit(exact, amount.is_limit)
}

fn Nutrient.declare_in_own_unit(self, quantity: Fraction, is_limit: Bool) -> Declaration {
  proved require not is_limit or quantity.value().top > 0

  if is_limit { limit_search.declare_limit(self, quantity) } else { @declare_exact(quantity) }
}

pub fn Nutrient.declare_exact(self, exact: Fraction) -> Declaration {
  claim succeeds == @can_declare_exact(exact)
  claim if succeeds { @gives_for_exact(exact.value(), result) }

  // The rules leave no choice.
  claim every other: Declaration {
    if @gives_for_exact(exact.value(), other) { succeeds and other == result }
  }

  proof sameness.has_one_answer(self, exact)
  declared = @amounts.figure_for(exact) else fail MissingRule.for_amount
  percent = @daily_value?.percent_figure(exact, declared)
  Declaration { amount: declared, unit: @unit, percent }
}

fn DailyValue.percent_figure(self, exact: Fraction, declared: Figure) -> Figure {
  claim if @exact_percent(exact.value(), declared) is some(percent) and @percents.covers(percent) {
    succeeds and @percents.gives(percent, result)
  } else {
    fails
  }

  part = match @basis {
    :exact => exact
    :declared => (declared.number_declared() else fail MissingRule.for_wording).fraction()
  }

  @percents.figure_for(part.percent_of(@reference.fraction())) else fail MissingRule.for_percent
}
