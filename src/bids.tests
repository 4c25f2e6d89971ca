// The commands that mark the cost up to a bid, and the bid form.
import server/scenarios {
  check_all_or_nothing, check_concurrent, read_file, run_command, write_file,
}
import ./running { bidday, complaint }
import ./saved_jobs { with_stale_paving }
import ./scenes { with_bid, with_prices, with_session }

test "a markup is set, replaced and removed by its name" with scenarios {
  with_prices(() => {
    expect bidday("markup 'Site  Fee' --add 2500")
      == "Saved: markup site fee add 2,500.00\nNew name: markup site fee\n"
    for (option, basis) in [
      ("--of-cost 100", "100% of cost"),
      ("--of-cost 0", "0% of cost"),
      ("--of-subtotal 0.0001", "0.0001% of subtotal"),
      ("--of-bid 50.00", "50% of bid"),
      ("--add 0", "add 0.00"),
      ("--cut 999,999,999.99", "cut 999,999,999.99"),
    ] {
      expect bidday("markup 'site fee' {option}") == "Saved: markup site fee {basis}\n"
    }

    expect bidday("unmark 'SITE FEE'") == "Removed markup site fee.\n"
    expect run_command("unmark 'site fee'") == complaint(1, "there's no markup called site fee")
    expect bidday("markup 'site fee' --cut 1.5").ends_with("1.50\nNew name: markup site fee\n")
  })
}

test "a markup needs exactly one basis, within its limits" with scenarios {
  with_prices(() => {
    saved = read_file("job.json")
    for options in [
      "",
      "--of-cost 1 --add 1",
      "--of-bid 1 --of-bid 2",
      "--of-cost 100.0001",
      "--of-subtotal -1",
      "--of-bid 101",
      "--of-cost 1.00001",
      "--of-cost 8%",
      "--add 1,000,000,000",
      "--add {"9".repeat(40)}",
      "--add -5",
      "--cut 1.005",
      "--cut 12,50",
    ] {
      expect run_command("markup profit {options}").exit_code == 2
    }

    expect read_file("job.json") == saved
  })
}

test "the percentages of the bid can't be taken over 50" with scenarios {
  with_prices(() => {
    _ = bidday("markup bond --of-bid 30")
    saved = read_file("job.json") else panic("the job was saved")
    expect run_command("markup {each("tax --of-bid 20.0001", "bond --of-bid 100")}")
      == complaint(1, "the --of-bid percentages would come to over 50")
    expect read_file("job.json") == saved

    write_file("job.json", saved.replace("30.0000", "100"))
    outcome = run_command("summary")
    expect outcome.exit_code == 3 and outcome.stderr.starts_with("bidday: job.json is damaged")
  })
}

test "a markup never sends a section back" with scenarios {
  with_session(() => {
    _ = bidday("markup ready-mix --of-cost 8")
    expect bidday("submit concrete") == "Accepted concrete at 30,075.00.\n"
    _ = bidday("unmark ready-mix")
    expect bidday("summary").ends_with("Ready to seal.\n")
  })
}

test "markups follow the cost, and the seal takes the bid" with scenarios {
  with_bid(() => {
    _ = bidday("markup overhead --of-cost 13")
    expect bidday("summary").contains("\nBid                    36,696.75\n")
    _ = bidday("rate ready-mix 167.50")
    _ = bidday("refresh concrete")
    _ = bidday("submit concrete")
    sections_and_markups = """
      Section   Status    Accepted  Since then
      concrete  current  33,225.00
      doors     current   2,400.00
      Total              35,625.00

      Markup    Basis           Amount
      overhead  13% of cost  +4,631.25
      Bid                    40,256.25

      """
    expect bidday("summary") == "{sections_and_markups}\nReady to seal.\n"
    for wrong in ["35,625.00", "36,696.75", "40,256.26"] {
      expect run_command("seal {wrong}") == complaint(1, "the bid comes to 40,256.25, not {wrong}")
    }

    expect bidday("seal 40,256.25") == "Sealed at 40,256.25.\n"
    expect run_command("unmark overhead") == complaint(1, "the bid is sealed")
    expect bidday("summary") == "{sections_and_markups}\nSealed at 40,256.25.\n"

    sealed = read_file("job.json") else panic("the job was saved")
    write_file("job.json", sealed.replace("13.0000", "12.0000"))
    expect run_command("summary")
      == complaint(3, "job.json is damaged: it has changed since it was sealed")
  })
}

test "a bid below zero isn't sealed, but one of zero is" with scenarios {
  with_bid(() => {
    _ = bidday("markup discount --cut 32,475.01")
    expect bidday("summary").ends_with("""
      discount  cut 32,475.01  -32,475.01
      Bid                           -0.01

      Not ready to seal: the bid is below zero.

      """)
    expect run_command("seal {each("0", "0.01")}") == complaint(1, "the bid is below zero")
    _ = bidday("open roof")
    expect run_command("seal 0") == complaint(1, "roof is not submitted")
    _ = bidday("drop roof")
    _ = bidday("markup discount --cut 32,475")
    expect bidday("seal 0") == "Sealed at 0.00.\n"
  })
}

test "a job from before markups is marked up and sealed" with scenarios {
  with_stale_paving(() => {
    expect bidday("markup Bond --of-bid 1.50")
      == "Saved: markup bond 1.5% of bid\nNew name: markup bond\n"
    expect bidday("markup overhead --of-cost 8")
      == "Saved: markup overhead 8% of cost\nNew name: markup overhead\n"
    expect bidday("markup discount --cut 1,000")
      == "Saved: markup discount cut 1,000.00\nNew name: markup discount\n"
    expect bidday("markup profit --of-subtotal 5.25")
      == "Saved: markup profit 5.25% of subtotal\nNew name: markup profit\n"
    expect bidday("summary") == """
      Section   Status    Accepted  Since then
      roofing   current  12,000.00
      concrete  current  30,510.00
      framing   current  12,000.00
      paving    STALE     4,500.00     +500.00
      Total              59,010.00

      Markup        Basis                 Amount
      overhead      8% of cost         +4,720.80
      discount      cut 1,000.00       -1,000.00
      profit        5.25% of subtotal  +3,293.37
      bond          1.5% of bid        +1,005.44
      Bid                              67,029.61
      If refreshed                     67,606.62

      Since paving was accepted:
        Changed       Was       Now          Cost
        rate asphalt  90.00     100.00    +500.00
        Total         4,500.00  5,000.00  +500.00

      Not ready to seal: paving is STALE.

      """
    expect bidday("drop paving") == "Dropped paving from the bid.\n"
    expect bidday("seal 61,836.57") == "Sealed at 61,836.57.\n"
    expect bidday("bid") == """
      Section        Cost     Markup      Price
      roofing   12,000.00  +1,612.90  13,612.90
      concrete  30,510.00  +4,100.78  34,610.78
      framing   12,000.00  +1,612.89  13,612.89
      Total     54,510.00  +7,326.57  61,836.57

      """
  })
}

test "markups at once, or with a seal, act as if one came first" with scenarios {
  with_bid(() => {
    _ = bidday("markup fee --add 25")
    other = each("markup tax --of-bid 30", "markup bond --add 1", "unmark fee", "seal 32500")
    bond = "markup bond --of-bid 30"
    (first, second) = each((bond, other), (other, bond), ("unmark fee", other))
    check_concurrent(first, second, reads: ["summary"], busy: ["locked"])
  })
}

test "whatever fails, a markup is changed or it isn't" with scenarios {
  with_bid(() => {
    _ = bidday("markup fee --add 25")
    check_all_or_nothing(each("markup fee --of-cost 2", "unmark fee"), reads: ["summary"])
  })
}

test "the bid form has each section at its cost, until it's marked up or down" with scenarios {
  with_bid(() => {
    expect bidday("bid") == """
      Section        Cost  Markup      Price
      concrete  30,075.00    0.00  30,075.00
      doors      2,400.00    0.00   2,400.00
      Total     32,475.00    0.00  32,475.00

      """
    _ = bidday("markup discount --cut 100")
    expect bidday("bid") == """
      Section        Cost   Markup      Price
      concrete  30,075.00   -92.61  29,982.39
      doors      2,400.00    -7.39   2,392.61
      Total     32,475.00  -100.00  32,375.00

      """
  })
}

test "there's no bid form while the summary says that the bid isn't ready" with scenarios {
  with_bid(() => {
    (commands, reason) = each<(List<Text>, Text)>(
      (["rate ready-mix 150"], "concrete is STALE"),
      (["line doors closers --price 200"], "doors is being revised"),
      (["open roof"], "roof is not submitted"),
      (["markup discount --cut 40,000"], "the bid is below zero"),
      (["drop concrete", "drop doors", "markup discount --cut 1"], "the bid has no sections"),
    )
    for command in commands { _ = bidday(command) }
    expect bidday("summary").ends_with("Not ready to seal: {reason}.\n")
    expect run_command("bid") == complaint(1, reason)
  })
}
