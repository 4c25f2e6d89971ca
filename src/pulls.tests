// The pull command. imports.tests has the pulls that are rows of a file.
import server/scenarios {
  check_all_or_nothing, check_concurrent, read_file, run_command, write_file,
}
import ./running { bidday, complaint }
import ./scenes { with_bid, with_three_searches }

test "a pull takes off all of one supplier's quotes, and isn't a ban" with scenarios {
  with_three_searches(() => {
    expect bidday("pull ACME") == """
      Saved: quote mesh withdrawn by acme
      Saved: quote plywood withdrawn by acme
      Saved: quote rebar withdrawn by acme

      """
    expect bidday("prices") == """
      rate   ready-mix  150.00
      quote  plywood     38.00  from birch
      quote  rebar        1.20  from birch in 7 days
      quote  rebar        1.30  from acme rush in 1 day

      """
    expect bidday("summary") == """
      Section   Status    Accepted  Since then
      concrete  STALE    11,000.00   +1,000.00
      framing   current   3,800.00
      paving    STALE     2,000.00     unknown
      Total              16,800.00

      Since concrete was accepted:
        Changed         Was             Now                   Cost
        cheapest rebar  1.10 from acme  1.20 from birch  +1,000.00
        Total           11,000.00       12,000.00        +1,000.00

      Since paving was accepted:
        Changed        Was             Now             Cost
        cheapest mesh  4.00 from acme  none        unpriced
        Total          2,000.00        incomplete   unknown

      Not ready to seal: concrete is STALE.

      """
    expect run_command("pull acme") == complaint(1, "acme has no quote on offer")
    expect bidday("quote mesh acme 4.10")
      == "Saved: quote mesh 4.10 from acme\nNew name: quote mesh\nNew name: supplier acme\n"
  })
}

test "a pull saves just what its withdrawals would, so ties fall the same way" with scenarios {
  with_three_searches(() => {
    _ = bidday("quote rebar cole 1.20")
    before = read_file("job.json") else panic("the job was saved")
    printed = ["mesh", "plywood", "rebar"].map(material => bidday("withdraw {material} acme"))
    withdrawn = read_file("job.json")
    write_file("job.json", before)
    expect bidday("pull acme") == printed.join("")
    expect read_file("job.json") == withdrawn
  })
}

test "a pull and other work at once act as if one came first" with scenarios {
  with_bid(() => {
    _ = bidday("quote mesh acme 4")
    other =
      each("pull acme", "quote ties acme 2", "withdraw mesh acme", "submit concrete", "seal 32475")
    (first, second) = each(("pull acme", other), (other, "pull acme"))
    check_concurrent(first, second, reads: ["summary", "prices"], busy: ["locked"])
  })
}

test "whatever fails, all of a supplier's quotes are pulled or none" with scenarios {
  with_three_searches(() => check_all_or_nothing("pull acme", reads: ["prices"]))
}
