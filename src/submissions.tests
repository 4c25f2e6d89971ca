// Submitting a section, and the changes that it comes back with.
import server/scenarios { CommandResult, check_all_or_nothing, check_concurrent, run_command }
import ./running { bidday, complaint }
import ./saved_jobs { with_unmeasured_slab }
import ./scenes { with_prices, with_session }

test "changes to what a section never consulted don't reject it" with scenarios {
  with_session(() => {
    _ = bidday("rate rebar 0.10")
    _ = bidday("quantity roof 300")
    _ = bidday("quote rebar dearer 1.11 --lead 1")
    _ = bidday("quote rebar equal 1.10 --lead 1")
    _ = bidday("quote rebar slow 0.50 --lead 8")
    expect bidday("refresh concrete") == "Nothing that concrete consulted has changed.\n"
    expect bidday("submit concrete") == "Accepted concrete at 30,075.00.\n"
  })
}

test "a section comes back with each change and its cost, until it's refreshed" with scenarios {
  with_session(() => {
    _ = bidday("look concrete rate precast")
    _ = bidday("rate precast 210")
    _ = bidday("rate ready-mix 150")
    _ = bidday("quote rebar birch 1.05 --lead 7")
    changes = """
        Changed                       Was             Now                 Cost
        rate ready-mix                142.50          150.00           +945.00
        cheapest rebar within 7 days  1.10 from acme  1.05 from birch  -510.00
        rate precast                  none            210.00              0.00
        Total                         30,075.00       30,510.00        +435.00

      """
    advice = "To take these up, refresh the section and submit it again.\n"
    for _ in 0..2 {
      expect run_command("submit concrete")
        == CommandResult { exit_code: 1, stdout: "Returned concrete.\n{changes}{advice}" }
    }

    expect bidday("refresh concrete")
      == "Repriced concrete. It still has to be submitted.\n{changes}"
    expect bidday("submit concrete") == "Accepted concrete at 30,510.00.\n"
  })
}

test "a line that has lost its quote isn't shown as a saving, or accepted" with scenarios {
  with_session(() => {
    _ = bidday("withdraw rebar acme")
    expect run_command("submit concrete").stdout.contains("""
        cheapest rebar within 7 days  1.10 from acme  none        unpriced
        Total                         30,075.00       incomplete   unknown
      """)
    _ = bidday("refresh concrete")
    expect run_command("submit concrete") == complaint(1, "these lines are unpriced: steel")
    _ = bidday("line concrete steel --price 12000")
    expect bidday("submit concrete") == "Accepted concrete at 30,855.00.\n"
  })
}

test "a line that waits for its quantity comes back when that's measured" with scenarios {
  with_session(() => {
    expect bidday("line concrete curb --quantity curb --price 9")
      == "quantity curb: none\ncurb  ? (curb) x 9.00  unpriced\n"
    _ = bidday("rate ready-mix 150")
    _ = bidday("refresh concrete")
    expect run_command("submit concrete") == complaint(1, "these lines are unpriced: curb")
    _ = bidday("quantity curb 10")
    expect run_command("submit concrete").stdout.contains("""
        quantity curb  none        10          +90.00
        Total          incomplete  31,110.00  unknown
      """)
  })
}

test "a change has no known cost while its line still waits for something else" with scenarios {
  with_unmeasured_slab(() => {
    changes = """
        Changed         Was         Now            Cost
        rate ready-mix  none        150.00      unknown
        rate pump       400.00      450.00      +100.00
        Total           incomplete  incomplete  unknown

      """
    advice = "To take these up, refresh the section and submit it again.\n"
    expect run_command("submit concrete")
      == CommandResult { exit_code: 1, stdout: "Returned concrete.\n{changes}{advice}" }
    expect bidday("refresh concrete")
      == "Repriced concrete. It still has to be submitted.\n{changes}"
  })
}

test "an empty section isn't accepted" with scenarios {
  with_prices(() => {
    _ = bidday("open roof")
    expect run_command("submit roof") == complaint(1, "the section has no lines")
  })
}

test "a submission and a change at once act as if one came first" with scenarios {
  with_session(() => {
    other =
      each("rate ready-mix 150", "quote rebar birch 1 --lead 1", "remove concrete pump", "summary")
    (first, second) = each(("submit concrete", other), (other, "submit concrete"))
    check_concurrent(first, second, reads: ["summary", "prices"], busy: ["locked", "busy"])
  })
}

test "whatever fails, a section is accepted whole or not at all" with scenarios {
  with_session(() => check_all_or_nothing("submit concrete", reads: ["summary"]))
}
