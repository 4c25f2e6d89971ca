import ./samples { quantity, quote, rate, withdraw }

const header = "kind,name,value,supplier,lead\n"

test "each kind of row is read" {
  rows = """
    rate,Ready-Mix,142.50,,
    quantity, slab, 120,,
    quote,rebar,1.1,"Acme, Inc.",5
    ,,,,
    withdraw,rebar,,birch,
    """
  expect parse("{header}{rows}") == [
    rate("ready-mix", 142.5),
    quantity("slab", 120),
    quote("rebar", "acme, inc.", 1.1, lead: 5),
    withdraw("rebar", "birch"),
  ]
}

test "a bad row is reported by its line" {
  row = each(
    "price,sand,1,,",
    "rate,,1,,",
    "rate,sand,,,",
    "rate,sand,-1,,",
    "rate,sand,1.00001,,",
    "rate,sand,1,200,",
    "rate,sand,1,,3",
    "quote,sand,1,,",
    "quote,sand,1,pit,-1",
    "withdraw,sand,1,pit,",
  )
  _ = parse("{header}rate,lime,1,,\n{row}\n") catch e {
    expect e.reason.contains("line 3")
    return
  }

  panic("the row was accepted")
}

test "a misspelled heading is refused" {
  expect parse("kind,name,value,supplier,leed\n") fails Unreadable { .. }
}

test "a file in another encoding is refused, and not read with a garbled name" {
  expect parse(concat([header, "rate,b", [0xe9], "ton,1,,\n"])) fails Unreadable { .. }
}
