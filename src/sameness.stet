// Proves that a label depends on a quantity, and not on how it's written. None of this is built.
import ./amounts { Amount }
import ./declarations { Declaration }
import ./exact { Fraction, Numeral, Ratio }
import ./figures { Figure }
import ./notation { converted_value, unit_weight }
import ./nutrients { DailyValue, Nutrient }
import ./rounding { Rounding }
import ./scales { Rule, Scale }
import ./sizes { FoodSize }

// Whether it's the same number of one unit, or the same number of micrograms.
pub spec fn is_same_quantity(a: Ratio, a_unit: [u8], b: Ratio, b_unit: [u8]) -> Bool {
  if a_unit == b_unit { return a.equals(b) }
  unit_weight(a_unit) is some(a_weight)
    and unit_weight(b_unit) is some(b_weight)
    and a.times(a_weight).equals(b.times(b_weight))
}

// Whether they have the same quantity, and both are exact or both are limits.
pub spec fn are_same_amount(a: Amount, b: Amount) -> Bool {
  is_same_quantity(a.quantity.value(), a.unit, b.quantity.value(), b.unit)
    and a.is_limit == b.is_limit
}

// If two lab results give the same quantity for each gram or milliliter, they do for equal
// portions.
pub proof fn same_result_has_same_quantity(
  a: Amount,
  a_per: FoodSize,
  a_portion: FoodSize,
  b: Amount,
  b_per: FoodSize,
  b_portion: FoodSize,
) {
  require a_portion.value().equals(b_portion.value()), a.is_limit == b.is_limit
  require is_same_quantity(
    a.quantity.value().over(a_per.quantity.value()),
    a.unit,
    b.quantity.value().over(b_per.quantity.value()),
    b.unit,
  )

  claim if a.in_portion(a_per, a_portion) returns first
      and b.in_portion(b_per, b_portion) returns second {
    are_same_amount(first, second)
  }

  (x, y) = (
    a.quantity.value().over(a_per.quantity.value()),
    b.quantity.value().over(b_per.quantity.value()),
  )
  (x_size, y_size) = (a_portion.quantity.value(), b_portion.quantity.value())
  if a.unit == b.unit {
    // Equal amounts for each gram, times equal numbers of grams.
    products_are_equal(x, y, x_size, y_size)
  } else if unit_weight(a.unit) is some(x_weight) and unit_weight(b.unit) is some(y_weight) {
    products_are_equal(x.times(x_weight), y.times(y_weight), x_size, y_size)
    regroup(a.quantity.value(), a_per.quantity.value(), x_size, x_weight)
    regroup(b.quantity.value(), b_per.quantity.value(), y_size, y_weight)

    // So the two portions have as many micrograms.
    prove a.quantity.value()
      .times(x_size)
      .over(a_per.quantity.value())
      .times(x_weight)
      .equals(b.quantity.value().times(y_size).over(b_per.quantity.value()).times(y_weight))
  }
}

// Two ways to write one quantity are both refused, or both get the same values.
pub proof fn same_quantity_has_same_label(nutrient: Nutrient, a: Amount, b: Amount) {
  require are_same_amount(a, b)

  claim nutrient.can_declare(a) == nutrient.can_declare(b)
  claim every first: Declaration {
    every second: Declaration {
      if nutrient.gives(a, first) and nutrient.gives(b, second) { first == second }
    }
  }

  converts_alike(a.quantity.value(), a.unit, b.quantity.value(), b.unit, nutrient.unit)
  if converted_value(a.quantity.value(), a.unit, nutrient.unit) is some(x)
      and converted_value(b.quantity.value(), b.unit, nutrient.unit) is some(y) {
    if a.is_limit {
      limits_are_alike(nutrient, x, y)
    } else {
      scale_is_alike(nutrient.amounts, x, y)
      if nutrient.daily_value is some(daily) { percents_are_alike(daily, x, y) }
    }
  }
}

// An exact amount has values only if it has all of its rules, and then it has just one set.
pub proof fn has_one_answer(nutrient: Nutrient, exact: Fraction) {
  claim every values: Declaration {
    if nutrient.gives_for_exact(exact.value(), values) { nutrient.can_declare_exact(exact) }
  }

  claim gives_at_most_one(nutrient, exact.value())

  scale_is_alike(nutrient.amounts, exact.value(), exact.value())
  values_are_unique(nutrient, exact.value())
}

pub spec fn gives_at_most_one(nutrient: Nutrient, exact: Ratio) -> Bool {
  every first: Declaration {
    every second: Declaration {
      if nutrient.gives_for_exact(exact, first) and nutrient.gives_for_exact(exact, second) {
        first == second
      }
    }
  }
}

proof fn values_are_unique(nutrient: Nutrient, exact: Ratio) {
  require exact.top >= 0, exact.bottom > 0

  claim gives_at_most_one(nutrient, exact)

  scale_is_alike(nutrient.amounts, exact, exact)
  if nutrient.daily_value is some(daily) { percents_are_alike(daily, exact, exact) }
}

proof fn limits_are_alike(nutrient: Nutrient, a: Ratio, b: Ratio) {
  require are_same_number(a, b)

  claim gives_at_most_one(nutrient, Ratio { top: 0, bottom: 1 })
  claim every values: Declaration {
    nutrient.gives_for_limit(a, values) == nutrient.gives_for_limit(b, values)
  }

  values_are_unique(nutrient, Ratio { top: 0, bottom: 1 })
}

proof fn products_are_equal(a: Ratio, b: Ratio, c: Ratio, d: Ratio) {
  require a.equals(b), c.equals(d)

  claim a.times(c).equals(b.times(d))
}

proof fn regroup(amount: Ratio, per: Ratio, size: Ratio, weight: Ratio) {
  claim amount.over(per).times(weight).times(size) == amount.times(size).over(per).times(weight)
}

// Whether they're two ways to write one number that's 0 or more.
pub spec fn are_same_number(a: Ratio, b: Ratio) -> Bool {
  a.top >= 0 and a.bottom > 0 and b.bottom > 0 and a.equals(b)
}

proof fn converts_alike(a: Ratio, a_unit: [u8], b: Ratio, b_unit: [u8], unit: [u8]) {
  require a.top >= 0, a.bottom > 0, b.bottom > 0, is_same_quantity(a, a_unit, b, b_unit)

  claim match (converted_value(a, a_unit, unit), converted_value(b, b_unit, unit)) {
    (some(x), some(y)) => are_same_number(x, y)
    (none, none) => true
    else => false
  }
}

pub spec fn treats_alike(scale: Scale, a: Ratio, b: Ratio) -> Bool {
  scale.covers(a) == scale.covers(b) and every first: Figure {
    every second: Figure {
      if scale.gives(a, first) and scale.gives(b, second) { first == second }
    }
  }
}

proof fn percents_are_alike(daily: DailyValue, a: Ratio, b: Ratio) {
  require are_same_number(a, b)

  claim every declared: Figure {
    match (daily.exact_percent(a, declared), daily.exact_percent(b, declared)) {
      (some(x), some(y)) => treats_alike(daily.percents, x, y)
      (none, none) => true
      else => false
    }
  } by {
    if daily.exact_percent(a, declared) is some(x) and daily.exact_percent(b, declared) is some(y) {
      scale_is_alike(daily.percents, x, y)
    }
  }
}

pub proof fn scale_is_alike(scale: Scale, a: Ratio, b: Ratio) {
  require are_same_number(a, b)

  claim treats_alike(scale, a, b)

  prove every tier in scale.tiers { tier.range.covers(a) == tier.range.covers(b) }

  prove every tier in scale.tiers {
    every first: Figure {
      every second: Figure {
        if tier.rule.gives(a, first) and tier.rule.gives(b, second) { first == second }
      }
    }
  } by {
    rule_is_alike(tier.rule, a, b)
  }
}

proof fn rule_is_alike(rule: Rule, a: Ratio, b: Ratio) {
  require are_same_number(a, b)

  claim every first: Figure {
    every second: Figure {
      if rule.gives(a, first) and rule.gives(b, second) { first == second }
    }
  } by {
    if rule is :round(rounding, _) and first is :number(x, _) and second is :number(y, _) {
      rounding_has_one_answer(rounding, b, x, y)
    }
  }
}

proof fn rounding_has_one_answer(rounding: Rounding, a: Ratio, first: Numeral, second: Numeral) {
  require a.bottom > 0, rounding.gives(a, first), rounding.gives(a, second)

  claim first == second

  first.digits.equals_by_value(second.digits)
}

// On the declared basis, two labels that show the same amount never disagree on its percentage.
pub proof fn same_amount_has_same_percent(nutrient: Nutrient, a: Amount, b: Amount) {
  require nutrient.daily_value is some(daily) and daily.basis == :declared

  claim if nutrient.declare(a) returns first and nutrient.declare(b) returns second {
    if first.amount == second.amount { first.percent == second.percent }
  } by {
    // Both percentages are what the scale makes of one number.
    if nutrient.declare(a) returns one
        and nutrient.daily_value is some(rules)
        and rules.exact_percent(a.quantity.value(), one.amount) is some(percent) {
      scale_is_alike(rules.percents, percent, percent)
    }
  }
}
