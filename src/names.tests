test "case, outer spaces and the way that an accent is typed don't count" {
  expect Name.read(each("béton b25", " Béton B25 ", "be\u{301}ton b25"))
    == Name { key: "béton b25" }
}

test "a name isn't blank, and can't move the cursor" {
  expect Name.read(each("", "  ", "a\nb", "a\u{1b}[2J")) is none
}

// Names are saved as their text.
test "a name reads back as itself" (text: Text) {
  name = Name.read(text) else return
  expect Name.read("{name}") == name
}

test "spacing and invisible characters don't count" {
  expect Name.read(each("ready  mix", "ready\u{a0}mix", "ready \u{200b} mix\u{feff}"))
    == Name { key: "ready mix" }
  expect Name.read("\u{200b}") is none
}

test "a mark of direction, as a web page leaves in pasted text, doesn't count" {
  expect Name.read(each("\u{200e}rebar", "\u{202a}rebar\u{202c}")) == Name { key: "rebar" }
}

fn all_chars() -> List<Char> {
  List.filled_by(0x110000, code => u32(code)).filter_map(Char.of)
}

test "no invisible character counts, wherever it is" {
  for char in all_chars().filter(unicode.is_default_ignorable) {
    for text in ["{char}ready mix", "rea{char}dy mix", "ready {char} mix", "ready mix{char}"] {
      expect Name.read(text) == Name { key: "ready mix" }
    }
  }
}

test "any other character that's unsafe to print is refused" {
  for char in all_chars().filter(char => char.is_unsafe_to_print()) {
    expect unicode.is_default_ignorable(char) or Name.read("a{char}b") is none
  }
}
