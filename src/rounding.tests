import ./helpers { fraction, numeral }

fn rounded(exact: Str, step: Str, direction: Direction) -> Text {
  Rounding { step: numeral(step), direction }.apply(fraction(exact)).text()
}

test "a tie goes the way that's asked for" {
  expect rounded("2.25", "0.5", :nearest(:up)) == "2.5"
  expect rounded("2.25", "0.5", :nearest(:down)) == "2.0"
  expect rounded("2.25", "0.5", :nearest(:even)) == "2.0"
  expect rounded("2.75", "0.5", :nearest(:even)) == "3.0"
}

test "even means an even number of steps, and not an even last digit" {
  expect rounded("15", "10", :nearest(:even)) == "20"
  expect rounded("25", "10", :nearest(:even)) == "20"
  expect rounded("3", "2", :nearest(:even)) == "4"
}

test "a number that misses a tie by a hair goes to the nearer step" {
  direction = Direction.nearest(each(Ties.all))
  expect rounded("2.249999999999999999999999999999", "0.5", direction) == "2.0"
  expect rounded("2.250000000000000000000000000001", "0.5", direction) == "2.5"
}

test rounded {
  "1.005", "0.01", :nearest(:up)  => "1.01"  // A float is just below this tie.
  "1.449", "0.1", :nearest(:up)   => "1.4"   // Rounding a digit at a time gives 1.5.
  "10/3", "0.25", :nearest(:down) => "3.25"
  "0.001", "5", :up               => "5"
  "9.999", "5", :down             => "5"
  "10", "5", :up                  => "10"
  "10", "5", :down                => "10"
  "0", "0.1", :up                 => "0.0"
}
