import unicode

// The name of a material, a quantity, a supplier, a section or a line. It's kept in lower case, so
// that a quote for "Rebar" can't slip past a search for "rebar".
pub type Name { key: Text }

pub Name is Equal
pub Name is Ordered

pub Name is Shown {
  fn text(self) -> Text { @key }
}

pub Name is FromText {
  misfit = "must be a name, on one line"

  fn read(text: Str) -> Name? {
    key = unicode.name_key(text)
    if key.is_empty() or key.char_list().any(char => char.is_unsafe_to_print()) { return none }
    Name { key }
  }
}
