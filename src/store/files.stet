// Reads and saves job.json, and each section's session, which is a file of its own. A file is only
// ever replaced whole, so readers need no lock.
part of store

const job_file = "job.json"

data Session { sheet: Sheet }

Session is Json { is_saved = true }

fn session_file(session: Int) -> Text { "session-{session}.json" }

// Fails with :exists if the name is taken. If another command is making that file, this waits.
fn Store.save_new(self, name: Str, contents: [u8]) {
  is_saved = @keep_trying(() => {
    folder.save(@folder(), name, contents, :nothing) catch io.Error { reason: :busy, .. } {
      return false
    }

    true
  })

  if not is_saved { fail Trouble.busy }
}

pub fn Store.create(self) {
  folder.check_shareable(@folder())
  @save_new(job_file, json.encode(Job.new())) catch io.Error { reason: :exists, .. } {
    fail Trouble.job_exists
  }
}

pub fn Store.load(self) -> Job {
  contents = @folder().read(job_file) catch io.Error { reason: :missing, .. } {
    fail Trouble.no_job
  }

  job = json.decode_saved<Job>(contents) catch e { fail Trouble.job_damaged("{e}") }
  if not job.is_seal_intact() {
    fail Trouble.job_damaged("it has changed since it was sealed")
  }

  job
}

fn Store.save_job(self, job: Job) {
  claim if succeeds { folder.save returned _ }

  folder.save(@folder(), job_file, json.encode(job), :writable)
}

// Fails if the session already has a file.
fn Store.start_session(self, session: Int) {
  @save_new(session_file(session), json.encode(Session { sheet: Sheet.new() }))
}

// A section that an older version opened may never have had a file, but that can't be told from
// one whose work was deleted.
pub fn Store.load_session(self, name: Name, section: Section) -> Sheet {
  // Nothing stands in for a session: it's decoded from what a read of a file returned.
  claim if succeeds {
    any io.Folder.read(_, _, _) returned contents {
      any json.decode_saved<Session>(decoded) returned session {
        decoded == contents and identical(result, session.sheet)
      }
    }
  }

  file = session_file(section.session)
  contents = @folder().read(file) catch io.Error { reason: :missing, .. } {
    fail Trouble.session_missing(name, file)
  }

  session = json.decode_saved<Session>(contents) catch e {
    fail Trouble.session_damaged(name, file, "{e}")
  }

  session.sheet
}

fn Store.save_session(self, section: Section, sheet: Sheet) {
  claim if succeeds { folder.save returned _ }

  folder.save(@folder(), session_file(section.session), json.encode(Session { sheet }), :writable)
}
