// A scale turns an exact number into a figure, by the rule of the range that the number is in.
import ./exact { Fraction, Numeral, Ratio }
import ./figures { Figure, Wording, Zeros }
import ./ranges { Range }
import ./rounding { Rounding }

pub type Rule = round(Rounding, Zeros) | fixed(Numeral) | say(Wording)

// One `amount` or `percent` line of a table.
pub data Tier { range: Range, rule: Rule }

// The tiers may be in any order, and may leave gaps.
pub type Scale { pub readonly tiers: List<Tier> = [] }
  // No number has two rules.
  claim every number: Ratio {
    if number.bottom > 0 { @tiers.count(tier => tier.range.covers(number)) <= 1 }
  }

pub table TierError | message: Str {
  empty_range       | "no number is in this range"
  overlap           | "this range overlaps an earlier one"
}

pub spec fn Rule.gives(self, exact: Ratio, figure: Figure) -> Bool {
  match self {
    :round(rounding, zeros) =>
      figure is :number(rounded, shown) and rounding.gives(exact, rounded) and shown == zeros
    :fixed(number) => figure == :number(number, :kept)
    :say(wording) => figure == :wording(wording)
  }
}

pub spec fn Scale.covers(self, exact: Ratio) -> Bool {
  any tier in @tiers { tier.range.covers(exact) }
}

// Whether `figure` comes from `exact` by the rule of a range that `exact` itself is in.
pub spec fn Scale.gives(self, exact: Ratio, figure: Figure) -> Bool {
  any tier in @tiers { tier.range.covers(exact) and tier.rule.gives(exact, figure) }
}

// Whether nothing about the tier changes between `start` and `end`.
pub spec fn Tier.is_steady(self, start: Ratio, end: Ratio) -> Bool {
  every a: Ratio {
    every b: Ratio {
      if a.is_between(start, end) and b.is_between(start, end) and @range.covers(a) {
        @range.covers(b) and every figure: Figure {
          if @rule.gives(a, figure) { @rule.gives(b, figure) }
        }
      }
    }
  }
}

pub spec fn Scale.is_steady(self, start: Ratio, end: Ratio) -> Bool {
  every tier in @tiers { tier.is_steady(start, end) }
}

pub fn Scale.new() -> Scale { Scale {} }

pub fn Scale.add(edit self, take tier: Tier) {
  claim @tiers == if succeeds { old @tiers + [old tier] } else { old @tiers }

  if tier.range.is_empty() { fail TierError.empty_range }
  if @tiers.any(earlier => earlier.range.overlaps(tier.range)) { fail TierError.overlap }
  @tiers.push(tier)
}

// Returns none if no range has this number.
pub fn Scale.figure_for(self, exact: Fraction) -> Figure? {
  claim (result is not none) == @covers(exact.value())
  claim if result is some(figure) { @gives(exact.value(), figure) }

  tier = try @tiers.first_where(tier => tier.range.contains(exact))
  tier.rule.apply(exact)
}

// Returns a number above `start` and no higher than `end`. The numbers between `start` and that one
// all get one figure, or all have none. The two ends themselves may not.
pub fn Scale.steady_until(self, start: Fraction, end: Fraction) -> Fraction {
  proved require start.value().is_below(end.value())
  claim start.value().is_below(result.value()) and not end.value().is_below(result.value())
  claim @is_steady(start.value(), result.value())

  var until = end
  for at, tier in @tiers {
    invariant start.value().is_below(until.value()) and not end.value().is_below(until.value())
    invariant every done in @tiers[..at] { done.is_steady(start.value(), until.value()) }

    if tier.next_change(start) is some(change) and change.is_below(until) { until = change }
  }

  until
}

// Returns the first number above `start` at which the tier may begin, end or give another figure.
fn Tier.next_change(self, start: Fraction) -> Fraction? {
  claim if result is some(change) { start.value().is_below(change.value()) }
  claim every end: Ratio {
    if end.bottom > 0 and not (result is some(change) and change.value().is_below(end)) {
      @is_steady(start.value(), end)
    }
  }

  if start.is_below(@range.low.at) { return @range.low.at }
  if @range.high is some(high) and not start.is_below(high.at) { return none }
  :round(rounding, _) = @rule else return @range.high?.at
  half_step = rounding.next_half_step(start)
  if @range.high is some(high) and high.at.is_below(half_step) { high.at } else { half_step }
}

fn Rule.apply(self, exact: Fraction) -> Figure {
  claim @gives(exact.value(), result)

  match self {
    :round(rounding, zeros) => :number(rounding.apply(exact), zeros)
    :fixed(number) => :number(number, :kept)
    :say(wording) => :wording(wording)
  }
}
