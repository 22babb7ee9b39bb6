import ./helpers { invisible_message }

fn complaint(name: Str) -> Text? {
  check_ends("food", name) catch e { return "{e}" }
  none
}

test "just the blank characters and the listed marks are invisible, and only at an end" {
  marks = "\u{ad}\u{61c}\u{200e}\u{200f}\u{202a}\u{202b}\u{202c}\u{202d}\u{202e}"
    + "\u{2066}\u{2067}\u{2068}\u{2069}"
  for code in 0..0x10100 {
    char = Char.of(u32(code)) else continue
    is_visible = not "{char}".is_blank() and not marks.chars.has(char)
    expect (complaint("{char}") is none) == is_visible
    expect (complaint("{char}é") is none) == is_visible
    expect (complaint("é{char}") is none) == is_visible
    expect complaint("a{char}b") is none
  }
}

test "the message gives the code of the first end that's invisible" {
  expect complaint("\u{200e}\u{ad}bar\u{a0}") == invisible_message("food", "200E")
  expect complaint("oat\u{a0}bar\u{feff}\u{b}") == invisible_message("food", "000B")
}
