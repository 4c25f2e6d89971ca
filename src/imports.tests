// The import command. price_file.tests has more on how a file is read.
import server/scenarios { CommandResult, read_file, run_command, write_file }
import ./running { bidday, complaint, csv_heading, import_rows }
import ./saved_jobs { pump_job, with_job, with_rebar_from_acme }
import ./scenes { with_acme_pulled, with_prices, with_three_searches }

test "an import makes all of its changes or none" with scenarios {
  with_prices(() => {
    before = bidday("prices")
    good = "rate,sand,30,,\nwithdraw,rebar,,acme,\n"
    expect import_rows("{good}rate,lime,x,,\n").exit_code == 2
    expect import_rows("{good}withdraw,rebar,,cole,\n")
      == complaint(1, "cole has no quote for rebar")
    expect bidday("prices") == before

    write_file("new.csv", "{csv_heading}{good}")
    expect bidday("import new.csv") == "Saved 2 changes.\nNew name: rate sand\n"
    expect bidday("prices") == """
      quantity  slab          120
      rate      ready-mix  142.50
      rate      sand        30.00

      """
  })
}

test "an import with two rows for one supplier's quote is refused, since one would be lost"
    with scenarios {
  with_job(pump_job, () => {
    rows = """
      quote,rebar,1.00,acme,20
      quote,rebar,1.10,birch,5
      quote,Rebar,1.20,ACME,3

      """
    expect import_rows(rows) == complaint(
      2,
      "nothing was imported: line 4 repeats line 2: "
        + "give each rate, each quantity and each supplier's quote just one row",
    )
    expect read_file("job.json") == pump_job
  })
}

test "an import skips rows that look blank, but counts their lines" with scenarios {
  with_acme_pulled(() => {
    _ = bidday("rate plywood 39")
    expect import_rows("   \nrate,plywood,40,,\n , , , , \n\t\nquantity,slab,120,,\n  ")
      == CommandResult { exit_code: 0, stdout: "Saved 2 changes.\nNew name: quantity slab\n" }
    expect import_rows("rate,plywood,41,,\n   \n , , , , \nrate,Plywood,42,,\n") == complaint(
      2,
      "nothing was imported: line 5 repeats line 2: "
        + "give each rate, each quantity and each supplier's quote just one row",
    )
  })
}

test "a refused import names the lines that are at fault" with scenarios {
  with_rebar_from_acme(() => {
    expect import_rows("quote,mesh,4,acme,\n \npull,,,ACME,\n") == complaint(
      2,
      "nothing was imported: line 4 pulls acme, but line 2 is a quote from it: "
        + "remove one, or import the pull first in a file of its own",
    )
    expect import_rows("rate,sand,30,,\nrate,,1,,\n")
      == complaint(2, "nothing was imported: name: must be a name, on one line, on line 3")
  })
}

test "a pull in an import is one change, and is made with the others or not at all" with scenarios {
  with_three_searches(() => {
    expect import_rows("rate,ready-mix,151,,\npull,,,Birch,\nquote,rebar,1.15,cole,3\n")
      == CommandResult { exit_code: 0, stdout: "Saved 3 changes.\nNew name: supplier cole\n" }
    expect import_rows("pull,,,acme,\npull,,,dale,\n") == complaint(1, "dale has no quote on offer")
    expect import_rows("pull,rebar,,acme,\n") == complaint(
      2,
      "nothing was imported: a pull needs a supplier, and has no name, value or lead time, on line 2",
    )
    expect bidday("prices") == """
      rate   ready-mix  151.00
      quote  mesh         4.00  from acme
      quote  plywood     40.00  from acme
      quote  rebar        1.10  from acme in 5 days
      quote  rebar        1.15  from cole in 3 days
      quote  rebar        1.30  from acme rush in 1 day

      """
  })
}

test "an import doesn't count a quote as saved and then pull it" with scenarios {
  with_prices(() => {
    saved = read_file("job.json")
    expect import_rows("quote,mesh,4,acme,\npull,,,acme,\n") == complaint(
      2,
      "nothing was imported: line 3 pulls acme, but line 2 is a quote from it: "
        + "remove one, or import the pull first in a file of its own",
    )
    expect read_file("job.json") == saved
  })
}

test "a pull in an import takes what the rows above it have left" with scenarios {
  with_three_searches(() => {
    expect import_rows("pull,,,acme,\nwithdraw,mesh,,acme,\n")
      == complaint(1, "acme has no quote for mesh")
    expect import_rows("withdraw,rebar,,acme rush,\npull,,,acme rush,\n")
      == complaint(1, "acme rush has no quote on offer")
    expect import_rows("withdraw,mesh,,acme,\npull,,,acme,\n").stdout == "Saved 2 changes.\n"
    expect run_command("pull acme") == complaint(1, "acme has no quote on offer")
  })
}
