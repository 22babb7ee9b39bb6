// Checks the names of foods and portions.
import ./faults { Fault }
import ./sheet_layout { has_invisible_end }

// A name with an invisible end looks just like one that it doesn't match.
pub fn check_ends(column: Str, name: Str) fails Fault {
  claim fails == has_invisible_end(name)

  (first, last) = ends_of(name) else return
  if is_invisible(first) { fail :invisible_end(column, first) }
  if is_invisible(last) { fail :invisible_end(column, last) }
}

fn ends_of(name: Str) -> (Char, Char)? {
  spec codes = utf8_chars(name)

  claim if result is some((first, last)) {
    codes.first() == Int(first) and codes.last() == Int(last)
  } else {
    codes.size == 0
  }

  var after_first = name, before_last = name
  (first, last) = (try after_first.next_char(), try before_last.next_back())
  proof utf8_chars_cut(name, before_last.size)
  (first, last)
}

// The spaces, and then the soft hyphen and the marks that set the direction of text.
fn is_invisible(char: Char) -> Bool {
  match Int(char) {
    0x9..=0xd | 0x20 | 0x85 | 0xa0 | 0x1680 | 0x2000..=0x200d | 0x2028 | 0x2029 | 0x202f => true
    0x205f | 0x2060 | 0x3000 | 0xfeff => true
    0xad | 0x61c | 0x200e | 0x200f | 0x202a..=0x202e | 0x2066..=0x2069 => true
    else => false
  }
}
