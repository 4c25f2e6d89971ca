// Opening a section, and pricing it in its session.
import server/scenarios { check_all_or_nothing, check_concurrent, run_command }
import ./running { bidday, complaint }
import ./saved_jobs { with_rebar_from_acme }
import ./scenes { with_acme_pulled, with_bid, with_prices, with_session }

test "a session records what it consults, and keeps its first reading" with scenarios {
  with_session(() => {
    expect bidday("look concrete cheapest precast") == "cheapest precast: none\n"
    _ = bidday("rate ready-mix 150")
    expect bidday("line concrete cubes --times 2 --rate ready-mix") == """
      rate ready-mix: 142.50 (stale, now 150.00)
      cubes  2 x 142.50 (rate ready-mix)  285.00

      """
    _ = bidday("remove concrete cubes")
    _ = bidday("look concrete quantity slab")
    _ = bidday("look concrete rate sand")
    _ = bidday("forget concrete rate sand")
    expect bidday("show concrete") == """
      pour   1.05 x 120 (slab) x 142.50 (rate ready-mix)            17,955.00
      steel  85 x 120 (slab) x 1.10 (cheapest rebar within 7 days)  11,220.00
      pump   900.00                                                    900.00
      Total                                                         30,075.00

      Consulted:
        quantity slab: 120
        rate ready-mix: 142.50 (stale, now 150.00)
        cheapest rebar within 7 days: 1.10 from acme
        cheapest precast: none

      """
  })
}

test "an estimator is shown the line that a new one replaces" with scenarios {
  with_acme_pulled(() => {
    _ = bidday("quote mesh acme 4")
    expect bidday("line concrete Steel --price 5") == """
      steel  5.00  5.00
      Replaced: steel  10,000 x 1.10 (cheapest rebar)  11,000.00

      """
    expect bidday("line concrete mat --times 500 --cheapest mesh") == """
      cheapest mesh: 4.00 from acme
      mat  500 x 4.00 (cheapest mesh)  2,000.00
      Replaced: mat  500 x ? (rate mesh)  unpriced

      """
    expect bidday("line concrete pump --price 900") == "pump  900.00  900.00\n"
    expect bidday("line concrete pump --price 900")
      == "pump  900.00  900.00\nReplaced: pump  900.00  900.00\n"
  })
}

test "work on a session leaves the accepted section as it was" with scenarios {
  with_rebar_from_acme(() => {
    expect bidday("withdraw Rebar acme") == "Saved: quote rebar withdrawn by acme\n"
    expect bidday("look concrete cheapest rebar")
      == "cheapest rebar: 1.10 from acme (stale, now 1.20 from birch)\n"
    expect bidday("refresh concrete") == """
      Repriced concrete. It still has to be submitted.
        Changed         Was             Now                   Cost
        cheapest rebar  1.10 from acme  1.20 from birch  +1,000.00
        Total           11,900.00       12,900.00        +1,000.00

      """
    expect bidday("remove concrete steel")
      == "Removed steel. What it consulted is still on record.\n"
    expect bidday("show concrete --accepted") == """
      steel  10,000 x 1.10 (cheapest rebar)  11,000.00
      pump   900.00                             900.00
      Total                                  11,900.00

      Consulted:
        cheapest rebar: 1.10 from acme (stale, now 1.20 from birch)

      """
  })
}

test "mistakes in a session are refused" with scenarios {
  with_session(() => {
    expect run_command("open Concrete") == complaint(1, "there's already a section called concrete")
    expect run_command("look roof rate tile") == complaint(1, "there's no section called roof")
    expect run_command("forget concrete quantity slab")
      == complaint(1, "the line pour uses that, so change or remove the line first")
    for pricing in ["", "--price 1 --rate sand", "--rate sand --within 3"] {
      expect run_command("line concrete extra {pricing}").exit_code == 2
    }
  })
}

test "a section that's dropped and opened again starts empty" with scenarios {
  with_bid(() => {
    _ = bidday("drop doors")
    _ = bidday("open doors")
    expect bidday("show doors") == "Total    0.00\n"
  })
}

test "sections that are opened at once each get a session" with scenarios {
  with_prices(() => {
    other = each("open roof", "open walls", "line roof tiles --price 5")
    check_concurrent("open roof", other, reads: ["summary", "show roof"], busy: ["locked"])
  })
}

test "two edits of one session are both kept" with scenarios {
  with_session(() => {
    second = each("line concrete mesh --price 5", "remove concrete pump", "rate ready-mix 150")
    check_concurrent(
      "line concrete cubes --rate ready-mix",
      second,
      reads: ["show concrete"],
      busy: ["busy"],
    )
  })
}

test "a discard and other work on its section act as if one came first" with scenarios {
  with_bid(() => {
    _ = bidday("line doors closers --price 200")
    other = each("submit doors", "line doors hinges --price 50", "seal 32475")
    (first, second) = each(("discard doors", other), (other, "discard doors"))
    check_concurrent(first, second, reads: ["summary", "show doors"], busy: ["locked", "busy"])
  })
}

test "whatever fails, a section is opened empty or not at all" with scenarios {
  with_bid(() => check_all_or_nothing("open roof", reads: ["summary", "show roof"]))
}

test "whatever fails, a line is saved with its reading or not at all" with scenarios {
  with_session(() => check_all_or_nothing("line concrete ties --cheapest rebar", reads: [
    "show concrete",
  ]))
}
