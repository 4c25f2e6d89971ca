import ./samples { cheapest, name, opening_prices, prices_after, rate, slab_sheet }

test "pricing a line records what it consulted" {
  sheet = slab_sheet()
  expect sheet.cost() == 3_007_500
  expect sheet.readings.keys()
    == [:quantity(name("slab")), :rate(name("ready-mix")), cheapest("rebar")]
}

test "a second line uses the first reading, though the rate has moved" {
  var sheet = slab_sheet()
  later = prices_after([rate("ready-mix", 999)])
  sheet.set_line(later, name("test cube"), Line { price: :rate(name("ready-mix")) })
  expect sheet.cost() == 3_007_500 + 14_250
}

test "a line whose reading found nothing is unpriced" {
  var sheet = slab_sheet()
  sheet.set_line(opening_prices(), name("sealer"), Line { price: :rate(name("sealer")) })
  sheet.set_line(opening_prices(), name("curb"), Line { quantity: name("curb"), price: :fixed(9) })
  expect sheet.unpriced_lines() == [name("sealer"), name("curb")]
  expect sheet.readings[:rate(name("sealer"))] == :nothing
}

test "a reading outlasts its line, until it's forgotten" {
  var sheet = slab_sheet()
  expect sheet.forget(cheapest("rebar")) fails :in_use(_)
  sheet.remove_line(name("steel"))
  expect sheet.remove_line(name("steel")) fails :no_line(_)
  expect sheet.readings.has(cheapest("rebar"))

  sheet.forget(cheapest("rebar"))
  expect sheet.forget(cheapest("rebar")) fails :not_consulted
  expect sheet.readings.size == 2 and sheet.cost() == 1_885_500
}

test "a saved sheet whose line has lost its reading is rejected" {
  saved = json.encode(slab_sheet())
  expect json.decode<Sheet>(saved) == slab_sheet()
  expect json.try_decode<Sheet>(saved.replace(`[{"rate":"ready-mix"}`, `[{"rate":"x"}`)) is none
  expect json.try_decode<Sheet>(saved.replace(`[{"quantity":"slab"}`, `[{"quantity":"x"}`)) is none
}
