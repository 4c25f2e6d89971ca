// The commands that set one price at a time, and the new names that a buyer is told of.
import server/scenarios {
  CommandResult, check_all_or_nothing, check_concurrent, run_command, write_file,
}
import ./running { bidday, complaint, csv_heading, import_rows }
import ./saved_jobs { pump_job, with_job }
import ./scenes { with_acme_pulled, with_prices }

test "buyers keep the price list" with scenarios {
  with_prices(() => {
    expect bidday("rate Ready-Mix 1450") == "Saved: rate ready-mix 1,450.00\n"
    expect bidday("quote rebar 'Birch Steel' 1.0825")
      == "Saved: quote rebar 1.0825 from birch steel\nNew name: supplier birch steel\n"
    _ = bidday("quote rebar cole 1")
    expect bidday("withdraw rebar cole") == "Saved: quote rebar withdrawn by cole\n"
    expect run_command("withdraw rebar cole") == complaint(1, "cole has no quote for rebar")
    expect bidday("prices") == """
      quantity  slab            120
      rate      ready-mix  1,450.00
      quote     rebar        1.0825  from birch steel
      quote     rebar          1.10  from acme in 5 days

      """
  })
}

test "a number that can't be held exactly is refused" with scenarios {
  with_prices(() => {
    price = each("-1", "1.00001", "1000000000", "12,50", "cheap")
    expect run_command("rate sand {price}").exit_code == 2
  })
}

test "two buyers at once both keep their changes" with scenarios {
  with_prices(() => {
    second = each("rate ready-mix 160", "withdraw rebar acme", "prices")
    check_concurrent("rate ready-mix 150", second, reads: ["prices"], busy: ["locked"])
  })
}

test "whatever fails, a price is the old one or the new one" with scenarios {
  with_prices(() => check_all_or_nothing("rate ready-mix 150", reads: ["prices"]))
}

test "a buyer is told of a name that's new, since it may be misspelled" with scenarios {
  with_job(pump_job, () => {
    rows = """
      quote,rebar,1.00,acme,20
      rate,plywood,39,,
      quote,ready-mix,149,birch,
      rate,ready-mix,151,,
      quote,Rebar,1.20,acme rush,3
      quantity,slab,120,,

      """
    expect import_rows(rows) == CommandResult {
      exit_code: 0,
      stdout: "Saved 6 changes.\nNew name: quote rebar\nNew name: supplier birch\n"
        + "New name: rate ready-mix\nNew name: supplier acme rush\nNew name: quantity slab\n",
    }

    expect bidday("quote 'Ready Mix' cole 130")
      == "Saved: quote ready mix 130.00 from cole\nNew name: quote ready mix\nNew name: supplier cole\n"
    expect bidday("rate plywod 39") == "Saved: rate plywod 39.00\nNew name: rate plywod\n"
    expect bidday("quantity slabs 9") == "Saved: quantity slabs 9\nNew name: quantity slabs\n"
  })
}

test "a material is new if it had no quote on offer just before the command" with scenarios {
  with_prices(() => {
    write_file("swap.csv", "{csv_heading}withdraw,rebar,,acme,\nquote,rebar,1,cole,\n")
    expect bidday("import swap.csv") == "Saved 2 changes.\nNew name: supplier cole\n"
    _ = bidday("withdraw rebar cole")
    expect bidday("quote rebar cole 1")
      == "Saved: quote rebar 1.00 from cole\nNew name: quote rebar\nNew name: supplier cole\n"
  })
}

test "a buyer is told of each supplier that comes on offer" with scenarios {
  with_acme_pulled(() => {
    rows = """
      quote,rebar,1.10,acme,
      rate,plywood,39,,
      quote,mesh,4,Acme,
      quote,rebar,1.19,birch,
      quote,nails,2,cole,

      """
    printed = """
      Saved 5 changes.
      New name: supplier acme
      New name: rate plywood
      New name: quote mesh
      New name: quote nails
      New name: supplier cole

      """
    expect import_rows(rows) == CommandResult { exit_code: 0, stdout: printed }
    expect bidday("quote rebar Dale 1.30")
      == "Saved: quote rebar 1.30 from dale\nNew name: supplier dale\n"
    expect bidday("quote nails ACME 2.10") == "Saved: quote nails 2.10 from acme\n"

    // Dale had a quote just before the command, though not just before its row.
    expect import_rows("withdraw,rebar,,dale,\nquote,mesh,5,dale,\n").stdout == "Saved 2 changes.\n"
  })
}
