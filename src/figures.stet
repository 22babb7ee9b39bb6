// What a label prints for one amount or percentage.
import ./exact { Numeral }
import ./notation { numeral_value, starts_plainly }

// Whether 2.50 prints as it is, or as 2.5.
pub type Zeros = kept | trimmed

// Words that are printed in place of a number, such as "less than 1 g". `counts_as` is the amount
// that they declare, if the table gives one.
pub data Wording { text: Text, counts_as: Numeral? = none }

pub type Figure = number(Numeral, Zeros) | wording(Wording)

// The number that the figure declares, which wording may lack.
pub fn Figure.number_declared(self) -> Numeral? {
  match self {
    :number(number, _) => number
    :wording(wording) => wording.counts_as
  }
}

// Whether `text` is exactly this number, with all of its places or with no zero to spare.
pub spec fn spells(text: [u8], number: Numeral, zeros: Zeros) -> Bool {
  written = numeral_value(text) else return false
  starts_plainly(text) and match zeros {
    :kept => written == number.value()
    :trimmed => written.equals(number.value()) and not (text.has('.') and text.last() == '0')
  }
}

pub spec fn Figure.is_printed_as(self, text: [u8], suffix: [u8]) -> Bool {
  match self {
    :number(number, zeros) => {
      end = text.size - suffix.size
      end >= 0 and text[end..] == suffix and spells(text[..end], number, zeros)
    }
    :wording(wording) => text == wording.text
  }
}

// `suffix` follows a number, as " g" or "%" does. Wording is printed just as it was given.
pub fn Figure.text(self, suffix: Str) -> Text {
  claim @is_printed_as(result, suffix)

  match self {
    :number(number, :kept) => "{number.text()}{suffix}"
    :number(number, :trimmed) => "{trimmed_text(number)}{suffix}"
    :wording(wording) => wording.text
  }
}

fn trimmed_text(number: Numeral) -> Text {
  claim spells(result, number, :trimmed)

  text = number.text()
  (whole, some(decimals)) = text.cut('.') else return text
  needed = decimals.trim_end_chars("0")
  prove text == whole + "." + decimals
  proof notation.trailing_zeros(whole, decimals, needed.size)
  if needed.is_empty() { whole } else { "{whole}.{needed}" }
}
