import unicode

// The name of a material, a quantity, a supplier, a section or a line. It's kept in lower case, so
// that a quote for "Rebar" can't slip past a search for "rebar".
pub type Name { key: Text }

pub Name is Equal
pub Name is Ordered

pub Name is Shown {
  fn text(self) -> Text { @key }
}

pub Name is FromText {
  misfit = "must be a name, on one line"

  fn read(text: Str) -> Name? {
    // Text that's pasted from a supplier's page often has odd spaces, or invisible characters.
    var visible = ""
    for char in text.chars {
      if unicode.is_default_ignorable(char) { continue }
      if char.is_unsafe_to_print() { return none }
      visible.push_char(char)
    }

    key = unicode.name_key(unicode.words(visible).join(" "))
    if key.is_empty() { return none }
    Name { key }
  }
}

// A name that's being given its first rate, quantity, quote or markup, and so may be misspelled. A
// supplier may also be one that was pulled.
pub type NewName = rate(Name) | quantity(Name) | quote(Name) | supplier(Name) | markup(Name)
