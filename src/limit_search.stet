// Finds the label for a result below a limit. Every number here is in the nutrient's own unit, and
// steadiness.stet proves that the amounts which are tried can stand for all the others.
import ./declarations { Declaration }
import ./exact { Fraction }
import ./nutrients { MissingRule, Nutrient }
import ./steadiness

// Returns the label that every amount below the limit gets. If they don't share one, any choice
// would be a guess. It tries each place where a label may change, and one amount between each two.
pub fn declare_limit(nutrient: Nutrient, limit: Fraction) -> Declaration {
  proved require limit.value().top > 0
  claim succeeds == any values: Declaration { nutrient.gives_for_limit(limit.value(), values) }
  claim if succeeds { nutrient.gives_for_limit(limit.value(), result) }

  var start = Fraction.zero()
  values = nutrient.declare_exact(start)
  loop {
    // The search never reaches the limit.
    invariant start.value().is_below(limit.value())

    // Every amount from 0 through `start` has this label.
    invariant nutrient.gives_for_limit(start.value(), values)
      and nutrient.prints_as(start.value(), values)

    end = label_steady_until(nutrient, start, limit)
    middle = start.halfway_to(end)
    check_label(nutrient, middle, values)
    proof steadiness.label_reaches(nutrient, start.value(), middle.value(), end.value(), values)
    if not end.is_below(limit) { return values }
    check_label(nutrient, end, values)
    start = end
  }
}

fn check_label(nutrient: Nutrient, exact: Fraction, expected: Declaration) {
  claim succeeds == nutrient.prints_as(exact.value(), expected)

  values = nutrient.declare_exact(exact)
  if not values.prints_like(expected) {
    fail MissingRule.for_limit(expected.summary(), values.summary())
  }
}

// As Scale.steady_until, but for both figures of a label.
fn label_steady_until(nutrient: Nutrient, start: Fraction, end: Fraction) -> Fraction {
  proved require start.value().is_below(end.value())
  claim start.value().is_below(result.value()) and not end.value().is_below(result.value())
  claim steadiness.has_one_label(nutrient, start.value(), result.value())

  until = nutrient.amounts.steady_until(start, end)
  proof steadiness.amounts_decide(nutrient, start.value(), until.value())
  daily = nutrient.daily_value else return until
  if daily.basis == :declared { return until }
  reference = daily.reference.fraction()
  proof steadiness.percents_keep_order(daily, start.value(), until.value())
  percent = daily.percents.steady_until(start.percent_of(reference), until.percent_of(reference))
  amount = percent.times(reference).divided_by(Fraction.whole(100))
  proof steadiness.both_scales_decide(
    nutrient,
    daily,
    start.value(),
    until.value(),
    percent.value(),
    amount.value(),
  )
  amount
}
