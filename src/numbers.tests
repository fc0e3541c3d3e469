import unicode

// What a person makes of it: any space is a space, and what isn't drawn isn't there.
fn as_seen(number: Str) -> Text {
  var drawn = ""
  for c in number.chars {
    if c.is_space() {
      drawn.push(' ')
    } else if unicode.category(c) is not :control | :format
        and not unicode.is_default_ignorable(c) {
      drawn.push_char(c)
    }
  }

  unicode.nfc(drawn.trim())
}

// So two numbers that are seen as the same are the same, and the second is a duplicate.
test "a number is just what a person sees, whichever character is put in it" {
  set_time_limit(120s)
  for code in 0..=0x10ffff {
    c = Char.of(u32(code)) else continue
    for text in ["{c}A1", "A{c}1", "A1{c}"] {
      if Number.of(text) is some(number) { expect as_seen(number) == number }
    }
  }
}

// test/blanks.py finds the others by name. These are too new for it, or have no such name.
expect Number.of(each("A1\u{fffc}", "A1\u{13441}", "A1\u{13442}")) is none

test "an ordinary number is taken, in any language" {
  expect Number.of(each("7", "INV 2027/0042-b", "#1_2.3", "Nº 12", "Café-1", "伝票１２"))
    is not none
  expect Number.of(each("A\u{2801}", "A\u{1d158}")) is not none  // Each is next to a blank.
  expect Number.of("9".repeat(64)) is not none
  expect Number.of("9".repeat(each(0, 65))) is none
}
