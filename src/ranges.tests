import ./helpers { fraction }

fn between(low: Int, has_low: Bool, high: Int, has_high: Bool) -> Range {
  Range {
    low: Boundary { at: fraction("{low}"), is_included: has_low },
    high: Boundary { at: fraction("{high}"), is_included: has_high },
  }
}

test "a boundary is in a range only if the range says so" {
  (has_low, has_high) = (each(false, true), each(false, true))
  range = between(2, has_low, 5, has_high)
  expect range.contains(fraction("2.0")) == has_low
  expect range.contains(fraction("15/3")) == has_high
  expect range.contains(fraction("2.000000000000000000000001"))
  expect range.contains(fraction("4.999999999999999999999999"))
  expect not range.contains(fraction("1.999999999999999999999999"))
  expect not range.contains(fraction("5.000000000000000000000001"))
}

test "a range with no end overlaps every later one" {
  endless = Range { ..between(2, true, 3, true), high: none }
  expect not endless.is_empty()
  expect endless.contains(fraction("1000000000000000000000000"))
  expect endless.overlaps(between(7, true, 8, true))
  expect not endless.overlaps(between(1, true, 2, false))
}

test "ranges overlap exactly when they share a number" {
  var ranges = List<Range>()
  for low in 0..3 {
    for high in 0..3 {
      for ends in 0..4 { ranges.push(between(low, ends % 2 == 1, high, ends >= 2)) }
    }
  }

  halves = List.filled_by(5, count => fraction("{count}/2"))
  for a in ranges {
    expect a.is_empty() == not halves.any(x => a.contains(x))
    for b in ranges {
      if a.is_empty() or b.is_empty() { continue }
      expect a.overlaps(b) == halves.any(x => a.contains(x) and b.contains(x))
    }
  }
}
