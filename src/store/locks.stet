// The two kinds of lock. Those who save job.json take turns by an flock on job.lock, the folder's
// lock. Whoever saves a section's session holds just one byte of sessions.lock.
part of store

const session_locks_file = "sessions.lock"

// A lock lasts until its file is dropped, or the process dies. It's on a file because on NFS a lock
// on a folder may not keep out other machines.
fn Store.open_lock(self, name: Str) -> io.File {
  if not @folder().exists(job_file) { fail Trouble.no_job }

  if not @folder().exists(name) {
    @save_new(name, "") catch io.Error { reason: :exists, .. } {}
  }

  @folder().open_to_write(name, create: false)
}

fn Store.lock(self) -> io.File {
  file = @open_lock("job.lock")
  file.lock(@wait) catch io.Error { reason: :busy, .. } { fail Trouble.busy }
  file
}

// Returns false if another command has the session. Its byte comes from the section's name, so that
// it can be locked before the job is read, and so that one open file can lock them all.
fn try_lock_session(locks: io.File, name: Name, mode: Lock) -> Bool {
  // A lock can't start past byte 2^62, so the hash loses two of its 64 bits. Every version that
  // shares a folder has to pick the same byte.
  byte = Int(fnv.hash_64("{name}") >> 2)
  match Disk.lock(locks.handle, byte, 1, mode) {
    :done => true
    :failed(:busy) => false
    :failed(reason) => fail locks.error(reason)
  }
}

fn Store.lock_session(self, name: Name) -> io.File {
  locks = @open_lock(session_locks_file)
  if not @keep_trying(() => try_lock_session(locks, name, :exclusive)) {
    fail Trouble.session_busy(name)
  }

  locks
}
