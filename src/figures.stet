// What a label prints for one amount or percentage.
import ./exact { Numeral }

// Whether 2.50 prints as it is, or as 2.5.
pub type Zeros = kept | trimmed

// Words that are printed in place of a number, such as "less than 1 g". `counts_as` is the amount
// that they declare, if the table gives one.
pub data Wording { text: Text, counts_as: Numeral? = none }

pub type Figure = number(Numeral, Zeros) | wording(Wording)

// The number that the figure declares, which wording may lack.
pub fn Figure.number_declared(self) -> Numeral? {
  match self {
    :number(number, _) => number
    :wording(wording) => wording.counts_as
  }
}

// `suffix` follows a number, as " g" or "%" does. Wording is printed just as it was given.
pub fn Figure.text(self, suffix: Str) -> Text {
  match self {
    :number(number, :kept) => "{number.text()}{suffix}"
    :number(number, :trimmed) => "{trimmed_text(number)}{suffix}"
    :wording(wording) => wording.text
  }
}

fn trimmed_text(number: Numeral) -> Text {
  text = number.text()
  if number.places == 0 { text } else { text.without_trailing_zeros() }
}
