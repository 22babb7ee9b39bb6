// Rounding to a multiple of a step. This is the only place where a number loses precision.
import big { Nat }
import ./exact { Fraction, Numeral, Ratio }
import ./steadiness

// Where a number goes if it's halfway between two multiples. `even` picks the one that's an even
// number of steps.
pub type Ties = up | down | even

pub type Direction = nearest(Ties) | up | down

pub data Rounding { step: Numeral, direction: Direction } where not step.digits.is_zero()

// Whether `rounded` is what this rounding makes of `exact`.
pub spec fn Rounding.gives(self, exact: Ratio, rounded: Numeral) -> Bool {
  // The step and the amount that was added, over one denominator.
  step = @step.digits.value() * exact.bottom
  added = rounded.digits.value() * exact.bottom - exact.top * @step.value().bottom

  is_even = (rounded.digits.value() / @step.digits.value()) % 2 == 0
  is_close = match @direction {
    :up => 0 <= added < step
    :down => -step < added <= 0
    :nearest(:up) => -step < 2 * added <= step
    :nearest(:down) => -step <= 2 * added < step
    :nearest(:even) => -step < 2 * added < step or (is_even and -step <= 2 * added <= step)
  }

  rounded.places == @step.places and rounded.digits.value() % @step.digits.value() == 0 and is_close
}

// Whether all the numbers between `start` and `end` round alike.
pub spec fn Rounding.is_steady(self, start: Ratio, end: Ratio) -> Bool {
  every a: Ratio {
    every b: Ratio {
      every rounded: Numeral {
        if a.is_between(start, end) and b.is_between(start, end) and @gives(a, rounded) {
          @gives(b, rounded)
        }
      }
    }
  }
}

// Returns a multiple of the step, with as many decimal places as the step has.
pub fn Rounding.apply(self, exact: Fraction) -> Numeral {
  claim @gives(exact.value(), result)

  // A number that's already a multiple of the step is never changed.
  claim if exact.divided_by(@step.fraction()) returns steps {
    if steps.value().top % steps.value().bottom == 0 {
      not result.value().is_below(exact.value()) and not exact.value().is_below(result.value())
    }
  }

  count = whole_number(exact.divided_by(@step.fraction()), @direction)
  Numeral { digits: count.mul(@step.digits), places: @step.places }
}

// Returns the first multiple of half a step that's above `number`. Whatever the direction, the
// numbers between two of those all round alike.
pub fn Rounding.next_half_step(self, number: Fraction) -> Fraction {
  claim number.value().is_below(result.value())
  claim @is_steady(number.value(), result.value())

  half_step = @step.fraction().divided_by(Fraction.whole(2))
  count = whole_number(number.divided_by(half_step), :down).add(Nat.from_u64(1))
  proof steadiness.half_step_is_steady(self, count.value() - 1, number.value())
  Fraction { ..half_step, numerator: count.mul(half_step.numerator) }
}

// A food with more of a nutrient never shows less of it by the same rule.
pub proof fn more_never_rounds_to_less(rounding: Rounding, less: Fraction, more: Fraction) {
  require not more.value().is_below(less.value())

  claim rounding.apply(less).digits.value() <= rounding.apply(more).digits.value()

  step = rounding.step.fraction()
  (few, many) = (less.divided_by(step), more.divided_by(step))
  scale_both_sides(
    step.value().top * step.value().bottom,
    less.value().top * more.value().bottom,
    more.value().top * less.value().bottom,
  )
  prove not many.value().is_below(few.value())
  low = whole_number(few, rounding.direction).value()
  high = whole_number(many, rounding.direction).value()
  whole_numbers_keep_order(few.value(), many.value(), low, high, mode(rounding.direction))
}

proof fn whole_numbers_keep_order(less: Ratio, more: Ratio, low: Int, high: Int, how: Round) {
  require less.top >= 0, more.top >= 0, less.bottom > 0, more.bottom > 0, not more.is_below(less)
  require big.is_rounded_quotient(low, less.top, less.bottom, how)
  require big.is_rounded_quotient(high, more.top, more.bottom, how)

  claim low <= high

  // Over one denominator, the two can be compared directly.
  common = less.bottom * more.bottom
  prove big.is_rounded_quotient(low, less.top * more.bottom, common, how)

  // The same goes for the larger number.
  prove big.is_rounded_quotient(high, more.top * less.bottom, common, how)
}

proof fn scale_both_sides(factor: Int, less: Int, more: Int) {
  require factor >= 0, less <= more

  claim factor * less <= factor * more
}

fn whole_number(exact: Fraction, direction: Direction) -> Nat {
  dividend = exact.numerator.to_integer()
  quotient = dividend.div_rounded(exact.denominator.to_integer(), mode(direction))
    else panic("a denominator is never 0")
  quotient.magnitude
}

table mode(direction: Direction) -> Round {
  :up             => :up
  :down           => :down
  :nearest(:up)   => :half_up
  :nearest(:down) => :half_down
  :nearest(:even) => :half_even
}
