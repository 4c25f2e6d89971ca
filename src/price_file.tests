import ./samples { pull, quantity, quote, rate, withdraw }

const header = "kind,name,value,supplier,lead\n"

fn refusal(file: Str) -> Text {
  _ = parse(file) catch e { return e.reason }
  panic("the file was accepted")
}

test "each kind of row is read" {
  rows = """
    rate,Ready-Mix,142.50,,
    quantity, slab, 120,,
    quote,rebar,1.1,"Acme, Inc.",5
    ,,,,
    withdraw,rebar,,birch,
    pull, ,,Cole,
    """
  expect parse("{header}{rows}") == [
    rate("ready-mix", 142.5),
    quantity("slab", 120),
    quote("rebar", "acme, inc.", 1.1, lead: 5),
    withdraw("rebar", "birch"),
    pull("cole"),
  ]
}

test "a bad row is reported by its line" {
  row = each(
    "price,sand,1,,",
    "rate,,1,,",
    "rate,sand,,,",
    "rate,sand,-1,,",
    "rate,sand,1.00001,,",
    "rate,sand,1,200,",
    "rate,sand,1,,3",
    "quote,sand,1,,",
    "quote,sand,1,pit,-1",
    "withdraw,sand,1,pit,",
    "withdraw,,,pit,",
    "pull,,,,",
    "pull,pit,,,",
    "pull,sand,,pit,",
    "pull,,1,pit,",
    "pull,,,pit,0",
  )
  _ = parse("{header}rate,lime,1,,\n{row}\n") catch e {
    expect e.reason.contains("line 3")
    return
  }

  panic("the row was accepted")
}

test "a row with the wrong cells is refused for the first of its mistakes" {
  bad_pull = "a pull needs a supplier, and has no name, value or lead time"
  bad_name = "name: must be a name, on one line"
  bad_value = "every row but a withdrawal needs a value"
  bad_supplier = "only quotes and withdrawals have a supplier, and they need one"
  bad_lead = "only a quote has a lead time"
  for (rows, reason) in [
    (["pull,,,,", "pull,sand,,pit,", "pull,,1,pit,", "pull,,,pit,3"], bad_pull),
    (["rate,,,pit,3", "quantity,,1,,", "quote,,1,pit,", "withdraw,,1,,3"], bad_name),
    (["rate,sand,,pit,3", "quantity,sand,,,", "quote,sand,,,", "withdraw,sand,1,,3"], bad_value),
    (
      ["rate,sand,1,pit,3", "quantity,sand,1,pit,", "quote,sand,1,,", "withdraw,sand,,,3"],
      bad_supplier,
    ),
  ] {
    for row in rows { expect refusal("{header}{row}\n") == "{reason}, on line 2" }
  }

  for row in ["rate,sand,1,,3", "quantity,sand,1,,3", "withdraw,sand,,pit,3"] {
    expect refusal("{header}{row}\n") == "{bad_lead}, on line 2"
  }
}

test "of two bad rows the first is reported, and before any repeat" {
  bad_rows = ["rate,sand,,,", "rate,sand,x,,", "rate,sand", "rate,sa\"nd,1,,"]
  repeats = "{header}rate,lime,1,,\nrate,lime,2,,\n"
  for first in bad_rows {
    alone = refusal("{repeats}{first}\n")
    expect alone.contains("on line 4")
    for second in bad_rows { expect refusal("{repeats}{first}\n{second}\n") == alone }
  }
}

test "two rows for one thing are refused, even if they agree" {
  (first, second) = each(
    ("rate,sand,1,,", "rate,sand,1,,"),
    ("quantity,ground slab,1,,", "quantity,Ground  Sl\u{200b}ab,2,,"),
    ("quote,sand,1,pit,20", "quote,sand,2,PIT,3"),
    ("quote,sand,1,pit,", "withdraw,sand,,pit,"),
    ("withdraw,sand,,pit,", "quote,sand,1,pit,"),
    ("withdraw,sand,,pit,", "withdraw,sand,,pit,"),
    ("pull,,,pit,", "pull,,,PIT,"),
  )
  expect refusal("{header}{first}\n{second}\n").starts_with("line 3 repeats line 2:")
}

test "rows that share just a name or a supplier aren't repeats" {
  rows = """
    rate,sand,1,,
    quantity,sand,1,,
    quote,sand,1,pit,
    quote,sand,1,pit rush,
    quote,pit,1,sand,
    withdraw,lime,,pit,
    """
  expect parse("{header}{rows}").size == 6
}

test "a row that isn't a pull still needs a name" {
  expect refusal("{header}rate,,1,,\n") == "name: must be a name, on one line, on line 2"
  expect refusal("kind,value,supplier,lead\npull,,pit,\n").contains("no column")
}

test "a pull and a quote from that supplier are refused, in either order" {
  expect refusal("{header}quote,sand,1,pit,\n\nquote,lime,1,pit,\npull,,,PIT,\n")
    .starts_with("line 5 pulls pit, but line 2 is a quote from it:")
  expect refusal("{header}pull,,,pit,\nrate,sand,1,,\nquote,sand,1,Pit,\n")
    .starts_with("line 2 pulls pit, but line 4 is a quote from it:")
}

test "a pull may stand beside any row that leaves it in force" {
  rows = """
    withdraw,lime,,pit,
    pull,,,pit,
    pull,,,quarry,
    quote,sand,1,pit rush,
    quote,pit,1,sand,
    rate,pit,1,,
    """
  expect parse("{header}{rows}").size == 6
}

test "the first repeat is reported by its lines in the file, blank ones and all" {
  file = [
    "\u{feff}kind,name,value,supplier,lead,note",
    "rate,lime,1,,,\"a note on",
    "two lines\"",
    "",
    "rate,sand,1,,,",
    ",,,,,",
    `"","",,,,`,
    "rate,sand,2,,,",
    "rate,lime,2,,,",
    "rate,sand,3,,,",
  ]
  expect refusal(file.join(each("\n", "\r\n"))).starts_with("line 8 repeats line 5:")
}

table Blank    | text: Str {
  empty        | ""
  spaces       | "   "
  tab          | "\t"
  mixed        | " \t "
  quoted_empty | `""`
  quoted_space | `" "`
}

// A row of any number of cells, and the row of the file that it goes above.
data BlankRow { above: u8, cells: List<Blank> }

// Returns the updates, or else why the file was refused.
fn outcome(rows: [Text], ending: Str) -> (List<Update>, Text) {
  updates = parse(rows.join(ending)) catch e { return ([], e.reason) }
  (updates, "")
}

test "a blank row does just what an empty line does, wherever it is" (blanks: List<BlankRow>) {
  last = each(
    "quantity,slab,120,,,",
    "rate,Sand,2,,,",
    "pull,,,pit,,",
    "rate,lime,x,,,",
    "rate,lime,1",
    " , , , , ,a note",
    "rate,li\"me,1,,,",
    "rate,\"li\n \nme\",1,,,",
  )
  rows: List<Text> = [
    "kind,name,value,supplier,lead,note",
    "rate,sand,1,,,\"a note on\n , \nthree lines\"",
    "quote,sand,1,pit,,",
    last,
  ]
  var padded = List<Text>(), plain = List<Text>()
  for at in 0..=rows.size {
    for blank in blanks {
      if blank.above % (rows.size + 1) != at { continue }
      padded.push(blank.cells.map(cell => cell.text).join(","))
      plain.push("")
    }

    if rows.get(at) is some(row) {
      padded.push(row)
      plain.push(row)
    }
  }

  ending = each("\n", "\r\n")
  expect outcome(padded, ending) == outcome(plain, ending)
  expect outcome(padded, ending).0.size == if last.starts_with("quantity") { 3 } else { 0 }
}

test "a misspelled heading is refused" {
  expect parse("kind,name,value,supplier,leed\n") fails Unreadable { .. }
}

test "a missing column is reported on the heading's line, whatever is below it" {
  heading = each("kind,name,value,supplier", "kind,name,value,supplier,\"a\nnote\"")
  below = each("", "\n", "\r\n", "\nrate,sand,1,\n", "\nrate,sand,,,\n", "\nrate,\"sand\n")
  reason = refusal("\n \n{heading}{below}")
  expect reason.starts_with("lead: there's no column with this name")
  expect reason.ends_with("on line 3")
}

test "a file in another encoding is refused, and not read with a garbled name" {
  expect parse(concat([header, "rate,b", [0xe9], "ton,1,,\n"])) fails Unreadable { .. }
}
