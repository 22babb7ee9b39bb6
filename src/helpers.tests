// Shorthand that the tests share.
import ./exact { Fraction, Numeral }

pub fn numeral(text: Str) -> Numeral { Numeral.read(text) else panic("not a numeral") }

pub fn fraction(text: Str) -> Fraction { Fraction.read(text) else panic("not a fraction") }
