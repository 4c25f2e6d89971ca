// Chooses the number of a new section's session, which names its file.
part of store

fn session_after(session: Int) -> Int {
  session.checked_add(1) else fail Trouble.job_damaged("its last_session is too large")
}

// The job's own count isn't enough, since the folder keeps its sessions when job.json is started
// over or restored from a backup.
fn Store.unused_session(self, job: Job) -> Int {
  claim if succeeds { result > job.last_session }

  var session = session_after(job.last_session)
  while @folder().exists(session_file(session)) { session = session_after(session) }
  session
}
