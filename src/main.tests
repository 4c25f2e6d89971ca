// The command line, and finding the job. The tests of the commands are in a file for each subject.
import server/scenarios { read_file, run_command, write_file }
import ./running { bidday, complaint, on_machine }
import ./scenes { with_prices, with_session }

test "the folder comes from --job, or else the environment" with scenarios {
  with_prices(() => {
    _ = bidday("BIDDAY_JOB=school init")
    expect bidday("--job school prices") == "There are no prices yet.\n"
    expect bidday("BIDDAY_JOB=school prices --job .") == bidday("prices")
  })
}

test "a folder with no job is left alone" with scenarios {
  on_machine(() => {
    expect run_command(each("rate sand 30", "prices"))
      == complaint(3, "there's no job in this folder: name one with --job, or start one with init")
    expect read_file("job.lock") is none
  })
}

test "a job is never started over, and a damaged one is left alone" with scenarios {
  with_prices(() => {
    expect run_command("init") == complaint(3, "this folder already has a job")
    write_file("job.json", "\{")
    outcome = run_command("rate sand 30")
    expect outcome.exit_code == 3 and outcome.stderr.starts_with("bidday: job.json is damaged")
    expect read_file("job.json") == "\{"
  })
}

test "an option that's given twice is refused, since one of its values would be lost"
    with scenarios {
  with_session(() => {
    (command, option) = each(
      ("line concrete forms --times 2 --times 1.05 --price 100", "--times"),
      ("line concrete forms --quantity length --quantity slab --price 3", "--quantity"),
      ("line concrete forms --rate plywood --rate ready-mix", "--rate"),
      ("line concrete forms --cheapest mesh --cheapest rebar", "--cheapest"),
      ("line concrete forms --price 100 --price 20", "--price"),
      ("look concrete cheapest rebar --within 3 --within 9", "--within"),
      ("quote rebar birch 1 --lead 30 --lead 3", "--lead"),
    )
    before = bidday("show concrete") + bidday("prices")
    expect run_command(command) == complaint(2, "{option} was given twice (see --help)")
    expect bidday("show concrete") + bidday("prices") == before
  })
}
