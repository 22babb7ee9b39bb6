// Proves that a few amounts can stand for all of those below a limit. None of this is built.
import ./amounts { Amount }
import ./declarations { Declaration }
import ./exact { Numeral, Ratio }
import ./figures { Figure }
import ./nutrients { DailyValue, Nutrient }
import ./rounding { Rounding }
import ./sameness
import ./scales { Scale }
import ./units

pub spec fn half_steps(rounding: Rounding, count: Int) -> Ratio {
  Ratio { top: count * rounding.step.value().top, bottom: 2 * rounding.step.value().bottom }
}

pub proof fn half_step_is_steady(rounding: Rounding, count: Int, start: Ratio) {
  require start.bottom > 0, not start.is_below(half_steps(rounding, count))

  claim rounding.is_steady(start, half_steps(rounding, count + 1))

  (low, high) = (half_steps(rounding, count), half_steps(rounding, count + 1))
  prove every a: Ratio {
    if a.is_between(start, high) { a.is_between(low, high) }
  }

  prove every a: Ratio {
    every rounded: Numeral {
      if a.is_between(low, high) {
        rounding.gives(a, rounded) == gives_after(rounding, count, rounded)
      }
    }
  } by {
    if a.is_between(low, high) { count_decides(rounding, count, a, rounded) }
  }
}

// Whether `rounded` is right for a number that's a little over `count` half steps.
spec fn gives_after(rounding: Rounding, count: Int, rounded: Numeral) -> Bool {
  halves = 2 * (rounded.digits.value() / rounding.step.digits.value())
  lowest = match rounding.direction {
    :up => halves - 2
    :down => halves
    :nearest(_) => halves - 1
  }

  rounded.places == rounding.step.places
    and rounded.digits.value() % rounding.step.digits.value() == 0
    and lowest <= count <= lowest + 1
}

proof fn count_decides(rounding: Rounding, count: Int, number: Ratio, rounded: Numeral) {
  require number.is_between(half_steps(rounding, count), half_steps(rounding, count + 1))

  claim rounding.gives(number, rounded) == gives_after(rounding, count, rounded)

  size = rounding.step.digits.value()
  if rounded.digits.value() % size == 0 {
    (unit, twice) = (size * number.bottom, 2 * number.top * rounding.step.value().bottom)
    prove count * unit < twice < (count + 1) * unit
  }
}

// Whether the amounts between `start` and `end` all get the same values, or all have none.
pub spec fn has_one_label(nutrient: Nutrient, start: Ratio, end: Ratio) -> Bool {
  every a: Ratio {
    every b: Ratio {
      every values: Declaration {
        if a.is_between(start, end)
            and b.is_between(start, end)
            and nutrient.gives_for_exact(a, values) {
          nutrient.gives_for_exact(b, values)
        }
      }
    }
  }
}

// Whether `b` gets whatever figure `a` does.
spec fn follows(scale: Scale, a: Ratio, b: Ratio) -> Bool {
  every figure: Figure {
    if scale.gives(a, figure) { scale.gives(b, figure) }
  }
}

proof fn steady_scale_follows(scale: Scale, start: Ratio, end: Ratio, a: Ratio, b: Ratio) {
  require scale.is_steady(start, end), a.is_between(start, end), b.is_between(start, end)

  claim follows(scale, a, b)
}

spec fn percent_of(daily: DailyValue, amount: Ratio) -> Ratio {
  whole = daily.reference.value()
  Ratio { top: 100 * amount.top * whole.bottom, bottom: amount.bottom * whole.top }
}

pub proof fn amounts_decide(nutrient: Nutrient, start: Ratio, end: Ratio) {
  require nutrient.amounts.is_steady(start, end)

  claim if not (nutrient.daily_value is some(daily) and daily.basis == :exact) {
    has_one_label(nutrient, start, end)
  }
}

// `end` is the amount that has this `percent`.
pub proof fn both_scales_decide(
  nutrient: Nutrient,
  daily: DailyValue,
  start: Ratio,
  until: Ratio,
  percent: Ratio,
  end: Ratio,
) {
  require identical(nutrient.daily_value, daily),
    start.bottom > 0,
    until.bottom > 0,
    percent.bottom > 0
  require end == percent.times(daily.reference.value()).over(Ratio { top: 100, bottom: 1 })
  require percent_of(daily, start).is_below(percent), not percent_of(daily, until).is_below(percent)
  require nutrient.amounts.is_steady(start, until)
  require daily.percents.is_steady(percent_of(daily, start), percent)

  claim start.is_below(end) and not until.is_below(end)
  claim has_one_label(nutrient, start, end)

  compare_as_percents(daily, until, percent, end)
  prove every a: Ratio {
    if a.is_between(start, end) {
      a.is_between(start, until)
        and percent_of(daily, a).is_between(percent_of(daily, start), percent)
    }
  } by {
    // Amounts compare as their percentages do.
    compare_as_percents(daily, a, percent, end)
    percents_keep_order(daily, start, a)
  }

  prove every a: Ratio {
    every b: Ratio {
      if a.is_between(start, end) and b.is_between(start, end) {
        every values: Declaration {
          if nutrient.gives_for_exact(a, values) { nutrient.gives_for_exact(b, values) }
        }
      }
    }
  } by {
    steady_scale_follows(nutrient.amounts, start, until, a, b)
    steady_scale_follows(
      daily.percents,
      percent_of(daily, start),
      percent,
      percent_of(daily, a),
      percent_of(daily, b),
    )
  }
}

proof fn compare_as_percents(daily: DailyValue, amount: Ratio, percent: Ratio, end: Ratio) {
  require end == percent.times(daily.reference.value()).over(Ratio { top: 100, bottom: 1 })

  claim amount.is_below(end) == percent_of(daily, amount).is_below(percent)
}

pub proof fn percents_keep_order(daily: DailyValue, a: Ratio, b: Ratio) {
  claim a.is_below(b) == percent_of(daily, a).is_below(percent_of(daily, b))
}

proof fn equal_number_follows(scale: Scale, a: Ratio, b: Ratio) {
  require a.bottom > 0, b.bottom > 0, a.equals(b)

  claim follows(scale, a, b)

  prove every tier in scale.tiers { tier.range.covers(a) == tier.range.covers(b) }
}

// An amount below `end` is below `start`, is equal to it, or has the same values as `middle`.
pub proof fn label_reaches(
  nutrient: Nutrient,
  start: Ratio,
  middle: Ratio,
  end: Ratio,
  values: Declaration,
) {
  require start.bottom > 0, middle.is_between(start, end), has_one_label(nutrient, start, end)
  require nutrient.gives_for_limit(start, values),
    nutrient.prints_as(start, values),
    nutrient.prints_as(middle, values)

  claim nutrient.gives_for_limit(end, values)

  prove every exact: Ratio {
    if exact.bottom > 0 and start.equals(exact) { nutrient.prints_as(exact, values) }
  } by {
    equal_number_follows(nutrient.amounts, start, exact)
    if nutrient.daily_value is some(daily) {
      equal_number_follows(daily.percents, percent_of(daily, start), percent_of(daily, exact))
    }
  }
}

// Whatever the food really has, a limit above that never gets it another label than its own.
pub proof fn limit_hides_nothing(nutrient: Nutrient, limit: Amount, actual: Amount) {
  require limit.is_limit, not actual.is_limit, actual.unit == limit.unit
  require actual.quantity.value().is_below(limit.quantity.value())

  claim if nutrient.declare(limit) returns shown {
    nutrient.declare(actual) returns own
      and own.amount_text() == shown.amount_text()
      and own.percent_text() == shown.percent_text()
  }

  if nutrient.declare(limit) returns values
      and units.convert(actual.quantity, actual.unit, nutrient.unit) is some(exact)
      and units.convert(limit.quantity, limit.unit, nutrient.unit) is some(high) {
    prove exact.value().is_below(high.value())
    prove nutrient.prints_as(exact.value(), values)
    sameness.has_one_answer(nutrient, exact)
    prove nutrient.can_declare(actual)
    if nutrient.declare(actual) returns real { prove real.looks_like(values) }
  }
}
