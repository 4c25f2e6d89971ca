import ./samples { quantity, quote, rate, withdraw }

const header = "kind,name,value,supplier,lead\n"

test "each kind of row is read" {
  rows = """
    rate,Ready-Mix,142.50,,
    quantity, slab, 120,,
    quote,rebar,1.1,"Acme, Inc.",5
    ,,,,
    withdraw,rebar,,birch,
    """
  expect parse("{header}{rows}") == [
    rate("ready-mix", 142.5),
    quantity("slab", 120),
    quote("rebar", "acme, inc.", 1.1, lead: 5),
    withdraw("rebar", "birch"),
  ]
}

test "a bad row is reported by its line" {
  row = each(
    "price,sand,1,,",
    "rate,,1,,",
    "rate,sand,,,",
    "rate,sand,-1,,",
    "rate,sand,1.00001,,",
    "rate,sand,1,200,",
    "rate,sand,1,,3",
    "quote,sand,1,,",
    "quote,sand,1,pit,-1",
    "withdraw,sand,1,pit,",
  )
  _ = parse("{header}rate,lime,1,,\n{row}\n") catch e {
    expect e.reason.contains("line 3")
    return
  }

  panic("the row was accepted")
}

fn refusal(file: Str) -> Text {
  _ = parse(file) catch e { return e.reason }
  panic("the file was accepted")
}

test "two rows for one thing are refused, even if they agree" {
  (first, second) = each(
    ("rate,sand,1,,", "rate,sand,1,,"),
    ("quantity,ground slab,1,,", "quantity,Ground  Sl\u{200b}ab,2,,"),
    ("quote,sand,1,pit,20", "quote,sand,2,PIT,3"),
    ("quote,sand,1,pit,", "withdraw,sand,,pit,"),
    ("withdraw,sand,,pit,", "quote,sand,1,pit,"),
    ("withdraw,sand,,pit,", "withdraw,sand,,pit,"),
  )
  expect refusal("{header}{first}\n{second}\n").starts_with("line 3 repeats line 2:")
}

test "rows that share just a name or a supplier aren't repeats" {
  rows = """
    rate,sand,1,,
    quantity,sand,1,,
    quote,sand,1,pit,
    quote,sand,1,pit rush,
    quote,pit,1,sand,
    withdraw,lime,,pit,
    """
  expect parse("{header}{rows}").size == 6
}

test "the first repeat is reported by its lines in the file, blank ones and all" {
  file = [
    "\u{feff}kind,name,value,supplier,lead,note",
    "rate,lime,1,,,\"a note on",
    "two lines\"",
    "",
    "rate,sand,1,,,",
    ",,,,,",
    `"","",,,,`,
    "rate,sand,2,,,",
    "rate,lime,2,,,",
    "rate,sand,3,,,",
  ]
  expect refusal(file.join(each("\n", "\r\n"))).starts_with("line 8 repeats line 5:")
}

test "a misspelled heading is refused" {
  expect parse("kind,name,value,supplier,leed\n") fails Unreadable { .. }
}

test "a file in another encoding is refused, and not read with a garbled name" {
  expect parse(concat([header, "rate,b", [0xe9], "ton,1,,\n"])) fails Unreadable { .. }
}
