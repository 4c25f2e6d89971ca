// The summary of the bid, printed once or watched.
import tasks
import server/scenarios { becomes_true, run_command, start_command }
import ./running { bidday, complaint }
import ./scenes { with_bid }

test "the summary marks what has gone stale, and what hasn't been submitted" with scenarios {
  with_bid(() => {
    _ = bidday("quantity slab 130")
    _ = bidday("line doors closers --price 200")
    _ = bidday("open roof")
    expect bidday("summary") == """
      Section   Status          Accepted  Since then
      concrete  STALE          30,075.00   +2,431.25
      doors     being revised   2,400.00
      roof      not submitted
      Total                    32,475.00

      Since concrete was accepted:
        Changed        Was        Now             Cost
        quantity slab  120        130        +2,431.25
        Total          30,075.00  32,506.25  +2,431.25

      Not ready to seal: concrete is STALE.

      """
    expect bidday("show doors").contains("closers")
    expect not bidday("show doors --accepted").contains("closers")
    expect run_command("show roof --accepted") == complaint(1, "roof has never been accepted")
  })
}

test "a quantity's cost is unknown if one of its lines has lost its price" with scenarios {
  with_bid(() => {
    _ = bidday("quantity slab 130")
    _ = bidday("rate ready-mix 150")
    _ = bidday("withdraw rebar acme")
    expect bidday("summary").contains("""
        quantity slab                 120             130           unknown
        rate ready-mix                142.50          150.00      +1,023.75
        cheapest rebar within 7 days  1.10 from acme  none         unpriced
        Total                         30,075.00       incomplete    unknown
      """)
  })
}

test "the bid if refreshed counts only accepted lines, and needs them all priced" with scenarios {
  with_bid(() => {
    _ = bidday("markup overhead --of-cost 10")
    _ = bidday("open roof")
    _ = bidday("line concrete crane --rate crane")
    expect not bidday("summary").contains("If refreshed")
    _ = bidday("rate ready-mix 150")
    expect bidday("summary").contains("\nIf refreshed               36,762.00\n")
    _ = bidday("withdraw rebar acme")
    expect bidday("summary").contains("\nIf refreshed                 unknown\n")
  })
}

test "a watcher sees each new summary at once, and stops at the seal" with scenarios {
  with_bid(() => {
    watcher = start_command("watch")
    var expected = ""
    for command in [
      "prices",
      "rate ready-mix 150",
      "markup fee --add 80",
      "refresh concrete",
      "submit concrete",
      "seal 33500",
    ] {
      _ = bidday(command)
      summary = "\n{bidday("summary")}"
      if not expected.ends_with(summary) { expected += summary }
      expect becomes_true(1s, () => watcher.stdout() == expected)
      _ = tasks.sleep(12s)  // A quiet spell prints nothing, and doesn't end the watch.
    }

    expect watcher.wait_for_exit(1s) == 0 and watcher.stdout() == expected
  })
}
