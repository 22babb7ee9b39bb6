// The values that a label prints for one nutrient.
import ./figures { Figure }

pub data Declaration { amount: Figure, unit: Text, percent: Figure? }

pub fn Declaration.amount_text(self) -> Text {
  claim @amount.is_printed_as(result, " " + @unit)

  @amount.text(" {@unit}")
}

pub fn Declaration.percent_text(self) -> Text? {
  claim if @percent is some(figure) {
    result is some(text) and figure.is_printed_as(text, "%")
  } else {
    result is none
  }

  @percent?.text("%")
}

pub spec fn Declaration.looks_like(self, other: Declaration) -> Bool {
  opaque
  self == other
    or (@amount_text() == other.amount_text() and @percent_text() == other.percent_text())
}

// Different figures may print the same, as those of `fixed 0` and `down to 1.0 trim` do.
internal fn Declaration.prints_like(self, other: Declaration) -> Bool {
  claim result == @looks_like(other)

  self == other
    or (@amount_text() == other.amount_text() and @percent_text() == other.percent_text())
}

internal fn Declaration.summary(self) -> Text {
  if @percent_text() is some(percent) { "{@amount_text()} ({percent})" } else { @amount_text() }
}
