// Sealing the bid, alone and while others work.
import io
import sim
import system { Disk }
import tasks
import server/scenarios {
  check_all_or_nothing, check_concurrent, main_host, read_file, run_command, start_command,
  write_file,
}
import ./running { bidday, complaint, import_rows }
import ./samples { name }
import ./saved_jobs { pump_job, with_job, with_rebar_from_acme }
import ./scenes { with_bid, with_prices }
import ./store { Store }

// Runs `others` while an estimator's command has hung in the middle of an edit.
fn during_edit(section: Str, others: fn()) {
  main_host().run_function(() => {
    store = Store.open(".", wait: 0s)
    store.change_session(name(section), (edit _, _) => others()) catch e {
      panic("the edit failed: {e}")
    }
  })
}

test "a bid is sealed only when it's all current, at its exact total" with scenarios {
  with_bid(() => {
    _ = bidday("quote rebar birch 1.05 --lead 7")
    expect run_command("seal 32475") == complaint(1, "concrete is STALE")
    _ = bidday("refresh concrete")
    expect run_command("seal 31965") == complaint(1, "concrete is STALE")
    _ = bidday("submit concrete")
    expect bidday("summary").ends_with("Ready to seal.\n")
    expect run_command("seal 31965.01")
      == complaint(1, "the sections come to 31,965.00, not 31,965.01")
    expect bidday("seal 31,965.00") == "Sealed at 31,965.00.\n"
    expect bidday("summary").ends_with("Sealed at 31,965.00.\n")
  })
}

test "a total that's a cent out is refused, and the right one is given" with scenarios {
  with_rebar_from_acme(() => {
    expect run_command("seal 11,900.01")
      == complaint(1, "the sections come to 11,900.00, not 11,900.01")
  })
}

test "a bid isn't sealed while it would leave work out" with scenarios {
  with_bid(() => {
    _ = bidday("open roof")
    expect run_command("seal 32475") == complaint(1, "roof is not submitted")
    _ = bidday("line doors closers --price 200")
    expect run_command("seal 32475") == complaint(1, "doors is being revised")
  })
}

test "an empty bid isn't sealed" with scenarios {
  with_prices(() => expect run_command("seal 0") == complaint(1, "the bid has no sections"))
}

test "abandoned work can be discarded or dropped, to let the bid be sealed" with scenarios {
  with_bid(() => {
    _ = bidday("line doors closers --price 200")
    _ = bidday("open roof")
    write_file("session-1.json", "")
    expect run_command("seal 32475").stderr.starts_with("bidday: session-1.json is damaged")
    _ = bidday("discard concrete")
    _ = bidday("discard doors")
    _ = bidday("drop roof")
    expect run_command("drop roof") == complaint(1, "there's no section called roof")
    expect bidday("seal 32475") == "Sealed at 32,475.00.\n"
  })
}

test "a sealed bid refuses every change" with scenarios {
  with_bid(() => {
    _ = bidday("seal 32475")
    sealed = read_file("job.json") else panic("the job was saved")
    for command in [
      "rate sand 1",
      "withdraw rebar acme",
      "pull acme",
      "open roof",
      "line doors x --price 1",
      "look doors rate sand",
      "remove doors fire-doors",
      "forget concrete rate ready-mix",
      "refresh doors",
      "submit doors",
      "discard doors",
      "drop doors",
      "markup profit --of-cost 5",
      "unmark profit",
      "seal 32475",
    ] {
      expect run_command(command) == complaint(1, "the bid is sealed")
    }

    expect import_rows("") == complaint(1, "the bid is sealed")
    expect read_file("job.json") == sealed

    write_file("job.json", sealed.replace("600.0000", "599.0000"))
    expect run_command("summary")
      == complaint(3, "job.json is damaged: it has changed since it was sealed")
  })
}

test "a total that was sealed as a 128-bit number is read as it was" with scenarios {
  total = each(`"90000"`, "90000")
  with_job(
    pump_job.replace(`"last_session"`, `"sealed_total":` + "{total}," + `"last_session"`),
    () => { expect bidday("summary").ends_with("Sealed at 900.00.\n") },
  )
}

test "a seal and a change at once act as if one came first" with scenarios {
  with_bid(() => {
    other =
      each("quote rebar birch 1 --lead 1", "open roof", "submit doors", "seal 1", "seal 32475")
    (first, second) = each(("seal 32475", other), (other, "seal 32475"))
    check_concurrent(first, second, reads: ["summary", "prices"], busy: ["locked"])
  })
}

test "a seal and an edit at once never both succeed" with scenarios {
  with_bid(() => {
    other = each("line doors closers --price 200", "look doors rate sand", "remove concrete pump")
    (first, second) = each(("seal 32475", other), (other, "seal 32475"))
    check_concurrent(first, second, reads: ["summary", "show doors"], busy: ["busy"])
  })
}

// A seal that's refused lets go of the folder a moment before it lets go of the sessions.
test "a seal doesn't take another seal's locks for an edit" with scenarios {
  with_bid(() => main_host().run_function(() => {
    locks = io.open_to_write("sessions.lock")
    expect Disk.lock(locks.handle, 0, 1 << 61, :shared) is :done
    expect Disk.lock(locks.handle, 1 << 61, 1 << 61, :shared) is :done
    expect run_command("--wait 0s look doors rate sand").exit_code == 3
    expect bidday("seal 32475") == "Sealed at 32,475.00.\n"
  }))
}

// The line is free, so the stated total is right whether or not it's submitted in time.
test "a sealed bid has every line that an estimator was told was saved" with scenarios {
  with_bid(() => {
    commands = ["line doors keys --price 0", "submit doors", "seal 32475"]
    outcomes = simulate(only: [], () => {
      sim.set_max_delay(1s)
      tasks.map_index(commands.size, at => run_command(commands[at]))
    })

    expect outcomes.all(outcome => outcome.exit_code <= 1)
    is_saved = outcomes[0].exit_code == 0
    is_sealed = outcomes[2].exit_code == 0
    expect is_saved or is_sealed
    expect bidday("show doors").contains("keys") == is_saved
    if is_sealed {
      expect bidday("show doors --accepted") == bidday("show doors")
    }
  })
}

test "an edit that hangs holds up only its own session" with scenarios {
  with_bid(() => {
    during_edit("doors", () => {
      discard = start_command("discard doors")
      _ = tasks.sleep(1s)
      for command in [
        "rate sand 30",
        "line concrete cubes --price 5",
        "submit concrete",
        "submit doors",
        "summary",
      ] {
        _ = bidday("--wait 0s {command}")
      }

      expect run_command("--wait 1h seal 32480") == complaint(1, "doors is being revised")
      expect run_command("line doors closers --price 200")
        == complaint(3, "doors is still busy with another command, so nothing was changed")
      expect discard.wait_for_exit(1s) == 3

      _ = bidday("drop doors")
      expect bidday("seal 30080") == "Sealed at 30,080.00.\n"
    })
  })
}

test "whatever fails, the bid is sealed or it isn't" with scenarios {
  with_bid(() => check_all_or_nothing("seal 32475", reads: ["summary"]))
}
