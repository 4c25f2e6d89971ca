// The jobs that the tests of the commands start from.
import ./running { bidday, on_machine, run_all }

// There's a quantity, a rate and a quote, but no section.
pub fn with_prices(scene: fn()) {
  on_machine(() => {
    _ = bidday("init")
    _ = bidday("quantity slab 120")
    _ = bidday("rate ready-mix 142.50")
    _ = bidday("quote rebar acme 1.10 --lead 5")
    scene()
  })
}

// The concrete section comes to 30,075.00, and hasn't been submitted.
pub fn with_session(scene: fn()) {
  with_prices(() => {
    _ = bidday("open concrete")
    _ = bidday("line concrete pour --times 1.05 --quantity slab --rate ready-mix")
    _ = bidday("line concrete steel --times 85 --quantity slab --cheapest rebar --within 7")
    _ = bidday("line concrete pump --price 900")
    scene()
  })
}

// Concrete and doors have both been accepted, and come to 32,475.00.
pub fn with_bid(scene: fn()) {
  with_session(() => {
    _ = bidday("submit concrete")
    _ = bidday("open doors")
    _ = bidday("line doors fire-doors --times 4 --price 600")
    _ = bidday("submit doors")
    scene()
  })
}

// Three sections have been accepted, each on one search. Acme won rebar and mesh, but not plywood.
pub fn with_three_searches(scene: fn()) {
  on_machine(() => {
    run_all([
      "init",
      "rate ready-mix 150",
      "quote rebar acme 1.10 --lead 5",
      "quote rebar birch 1.20 --lead 7",
      "quote rebar 'acme rush' 1.30 --lead 1",
      "quote plywood acme 40",
      "quote plywood birch 38",
      "quote mesh acme 4",
    ])

    for (section, line) in [
      ("concrete", "steel --times 10000 --cheapest rebar"),
      ("framing", "sheets --times 100 --cheapest plywood"),
      ("paving", "mat --times 500 --cheapest mesh"),
    ] {
      _ = bidday("open {section}")
      _ = bidday("line {section} {line}")
      _ = bidday("submit {section}")
    }

    scene()
  })
}

// Concrete was accepted on acme's rebar, and acme has since been pulled. Its session also has a
// line that waits for a rate.
pub fn with_acme_pulled(scene: fn()) {
  on_machine(() => {
    run_all([
      "init",
      "quote rebar acme 1.10",
      "quote rebar birch 1.20",
      "open concrete",
      "line concrete steel --times 10000 --cheapest rebar",
      "submit concrete",
      "line concrete mat --times 500 --rate mesh",
      "pull acme",
    ])
    scene()
  })
}
