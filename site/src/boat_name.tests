import ./commission { Commission }

// This is the rule for `Char` in XML 1.0, but for the tab and the line breaks.
table suits_xml(code: Int) -> Bool {
  0x20..=0xd7ff      => true
  0xe000..=0xfffd    => true
  0x10000..=0x10ffff => true
  else               => false
}

test "of all Unicode, a name keeps just the characters that an SVG file can hold" {
  set_time_limit(120s)
  for first in 0..0x110000 by 16 {
    var given = "", wanted = ""
    for code in first..first + 16 {
      letter = Char.of(u32(code)) else continue
      given.push_char(letter)
      if suits_xml(code) { wanted.push_char(letter) }
    }

    expect Commission.from_query(part => if part == "name" { given } else { none }).name == wanted
  }
}
