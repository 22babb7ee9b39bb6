// Ranges of numbers, each of which says whether its ends are in it.
import ./exact { Fraction, Ratio }

pub data Boundary { at: Fraction, is_included: Bool }

// A range with no `high` goes on forever.
pub data Range { low: Boundary, high: Boundary? }

pub spec fn Range.covers(self, number: Ratio) -> Bool {
  low = @low.at.value()
  reaches_low = if @low.is_included { not number.is_below(low) } else { low.is_below(number) }
  end = @high else return reaches_low
  high = end.at.value()
  reaches_low and if end.is_included { not high.is_below(number) } else { number.is_below(high) }
}

pub fn Range.contains(self, number: Fraction) -> Bool {
  claim result == @covers(number.value())

  if not is_in_order(@low.at, number, may_be_equal: @low.is_included) { return false }
  high = @high else return true
  is_in_order(number, high.at, may_be_equal: high.is_included)
}

pub fn Range.is_empty(self) -> Bool { @ends_before(self) }

pub fn Range.overlaps(self, other: Range) -> Bool {
  // An overlap is never missed.
  claim every number: Ratio {
    if number.bottom > 0 and @covers(number) and other.covers(number) { result }
  }

  not @ends_before(other) and not other.ends_before(self)
}

fn Range.ends_before(self, other: Range) -> Bool {
  claim every number: Ratio {
    if number.bottom > 0 and @covers(number) and other.covers(number) { not result }
  }

  high = @high else return false
  is_in_order(high.at, other.low.at, may_be_equal: not (high.is_included and other.low.is_included))
}

fn is_in_order(first: Fraction, second: Fraction, may_be_equal: Bool) -> Bool {
  order = first.compare(second)
  order < 0 or (order == 0 and may_be_equal)
}
