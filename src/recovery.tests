// Sessions that are lost or damaged, and a job.json that's started over or restored.
import io
import server/scenarios { main_host, read_file, run_command, write_file }
import ./running { bidday, complaint, remove_file }
import ./saved_jobs { pump_job, with_job }
import ./scenes { with_bid, with_session }

const discard_advice = "discard takes the section back to what was last accepted"

test "a bid isn't sealed without the work in a session that was deleted" with scenarios {
  with_job(pump_job, () => {
    _ = bidday("discard concrete")
    _ = bidday("line concrete crane --price 5000")
    remove_file("session-1.json")
    for command in ["seal 900", "summary", "watch", "bid"] {
      expect run_command(command) == complaint(
        3,
        "session-1.json is missing, so the work on concrete can't be read: {discard_advice}",
      )
    }

    expect read_file("job.json") == pump_job and read_file("session-1.json") is none
    expect bidday("discard concrete")
      == "Discarded the work on concrete that hadn't been accepted.\n"
    expect bidday("seal 900") == "Sealed at 900.00.\n"
  })
}

test "a damaged session is reported with its section, and the way out" with scenarios {
  with_job(pump_job, () => {
    write_file("session-1.json", "\{\n")
    outcome = run_command("summary")
    expect outcome.exit_code == 3 and outcome.stdout == ""
    expect outcome.stderr.starts_with(
      "bidday: session-1.json is damaged, so the work on concrete can't be read: {discard_advice} ("
    )
  })
}

test "a section that was never accepted doesn't start over when its session is deleted"
    with scenarios {
  with_session(() => {
    remove_file("session-1.json")
    outcome = run_command("line concrete crane --price 5000")
    expect outcome.exit_code == 3 and outcome.stderr.contains("concrete")
    _ = bidday("discard concrete")
    expect bidday("show concrete") == "Total    0.00\n"
  })
}

test "a sealed bid needs no sessions" with scenarios {
  with_job(pump_job.replace(`"last_session"`, `"sealed_total":"90000","last_session"`), () => {
    if each<Str?>(none, "\{\n", `{"sheet":{}}`) is some(contents) {
      write_file("session-1.json", contents)
    }

    expect bidday("show concrete") == "pump   900.00  900.00\nTotal          900.00\n"
    expect bidday("bid").ends_with("Total     900.00    0.00  900.00\n")
    expect bidday("summary").ends_with("Sealed at 900.00.\n")
  })
}

test "a job that's started over has none of the last job's lines" with scenarios {
  with_bid(() => {
    main_host().run_function(() => io.rename("job.json", "last-week.json"))
    _ = bidday("init")
    _ = bidday("open roof")
    _ = bidday("line roof tiles --price 5000")
    expect bidday("show roof") == """
      tiles  5,000.00  5,000.00
      Total            5,000.00

      """
  })
}

test "a section that's opened after a backup is restored starts empty" with scenarios {
  with_bid(() => {
    backup = read_file("job.json") else panic("the job was saved")
    _ = bidday("open roof")
    _ = bidday("line roof tiles --price 5000")
    write_file("job.json", backup)
    _ = bidday("open windows")
    _ = bidday("line windows frames --price 600")
    expect bidday("submit windows") == "Accepted windows at 600.00.\n"
  })
}

test "a job whose session numbers have run out is reported as damaged" with scenarios {
  last = Int.max_value() - each(0, 1)
  job = pump_job.replace(`"last_session":1`, `"last_session":` + "{last}")
  with_job(job, () => {
    write_file("session-{Int.max_value()}.json", "")
    expect run_command("open floors")
      == complaint(3, "job.json is damaged: its last_session is too large")
    expect read_file("job.json") == job
  })
}
