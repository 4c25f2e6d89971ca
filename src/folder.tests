// Several user accounts share a folder on the simulated machine. It records each file's owner,
// group and mode, but doesn't keep out other users, so these tests look at those. It has no ACLs,
// so test/acl.py tries those.
import server/scenarios {
  CommandResult, check_concurrent, main_host, read_file, run_command, write_file,
}
import system { FakeDisk }
import unix { FileInfo }
import ./main as program
import ./running { bidday, complaint, run_all }

const team = 50

fn with_folder(mode: Int, scene: fn()) {
  scenarios.run(program.main, autostart: false, settings: ["BIDDAY_JOB=job"], () => {
    main_host().run_function(() => {
      io.make_folders("job")
      file_details.chown("job", none, team)
      file_details.chmod("job", mode)
      io.sync("job")  // Or a simulated power cut could undo those two.
    })

    main_host().edit_disk((edit disk) => disk.default_umask = 0o077)
    scene()
  })
}

// The name, group and mode of each file.
fn listing() -> List<(Text, Int, Int)> {
  main_host().run_function(() => io.list_names("job").map(name => {
    file = file_details.metadata("job/{name}", follow: false) else panic("it was listed")
    (Text(name), file.group, file.mode)
  }))
}

test "new files have the folder's group, and are as open as it is" with scenarios {
  (mode, expected) = each((0o770, 0o660), (0o2770, 0o660), (0o775, 0o664), (0o700, 0o600))
  with_folder(mode, () => {
    run_all(["init", "open doors", "line doors frames --price 600", "submit doors"])
    expect listing() == ["job.json", "job.lock", "session-1.json", "sessions.lock"].map(
      name => (Text(name), team, expected)
    )
  })
}

test "two commands can make the same file at once" with scenarios {
  with_folder(0o770, () => {
    check_concurrent("init", "init", reads: ["summary"])
    _ = run_command("init")
    check_concurrent("open doors", "rate sand 30", reads: ["summary", "prices"], busy: ["locked"])
  })
}

test "whatever fails, no file appears that a colleague can't use" with scenarios {
  with_folder(0o770, () => {
    simulate(
      () => for command in ["init", "open doors", "line doors frames --price 600"] {
        _ = run_command(command)
      }
    )

    // A draft that a crash leaves behind is hidden, and doesn't stop a later save.
    expect listing()
      .all(((name, group, mode)) => name.starts_with(".") or (group, mode) == (team, 0o660))
  })
}

fn sign_in(user: Int, group: Int) {
  main_host().edit_disk((edit disk) => {
    disk.user = user
    disk.group = group
  })
}

test "colleagues save each other's files, and leave them open to the team" with scenarios {
  with_folder(0o770, () => {
    for at, command in [
      "init",
      "rate sand 30",
      "open doors",
      "line doors a --price 1",
      "line doors b --price 2",
      "submit doors",
      "seal 3",
    ] {
      sign_in(1000 + at, team)
      _ = bidday(command)
      expect listing().all(((_, group, mode)) => (group, mode) == (team, 0o660))
    }
  })
}

test "someone outside the folder's group can still work in it" with scenarios {
  with_folder(0o777, () => {
    for at, command in ["init", "rate sand 30", "rate lime 20"] {
      sign_in(1000 + at, 1000 + at)
      _ = bidday(command)
    }
  })
}

fn sticky_complaint() -> CommandResult { complaint(3, "{Sticky {}}") }

test "a job isn't started in a sticky folder that others share" with scenarios {
  with_folder(each(0o3770, 0o1777), () => {
    expect run_command("init") == sticky_complaint()
    expect listing().is_empty()
  })
}

// The simulated disk ignores the sticky bit, so a read-only file stands in for a colleague's.
test "a job in a folder that's made sticky goes on, and a save that's denied says why"
    with scenarios {
  with_folder(0o2770, () => {
    _ = bidday("init")
    main_host().run_function(() => file_details.chmod("job", 0o3770))
    _ = bidday("rate sand 30")
    main_host().run_function(() => file_details.chmod("job/job.json", 0o440))
    expect run_command("rate sand 31") == sticky_complaint()
    expect bidday("prices").contains("30.00")
  })
}

test "a link that leads out of the folder is never followed" with scenarios {
  planted = each("job.json", "job.lock", "sessions.lock", "session-1.json")
  with_folder(0o2770, () => {
    run_all(["init", "open doors", "line doors frames --price 600", "submit doors"])
    main_host().run_function(() => {
      io.rename("job/{planted}", "private")
      file_details.make_symlink("../private", "job/{planted}")
    })

    contents = read_file("private")
    for command in ["discard doors", "seal 600"] { expect run_command(command).exit_code == 3 }
    expect read_file("private") == contents
  })
}

test "a disk that has no attributes can still have a job"
    with Fs, Disk, FileInfo, FileControl = FakeDisk.new() {
  FileInfo.read_attributes.answer_next(:failed(:unsupported))
  check_shareable(io.Folder.open_or_create("job"))
  expect FileInfo.read_attributes called
}
