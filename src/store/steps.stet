// The order in which a command takes its locks, reads and saves.
part of store

// Every change to the job goes through here. If `change` fails, nothing is saved.
pub fn Store.change<T: Owned, E>(self, change: fn(edit Job) -> T fails E) -> T {
  claim before Store.load(_) { Store.lock returned _ } except [change]

  _lock = @lock()
  var job = @load()
  job.check_unsealed()
  outcome = change(edit job)
  @save_job(job)
  outcome
}

// Edits a section's session against one snapshot of the prices. The job is read under the session's
// lock, so it can't be sealed between then and the save.
pub fn Store.change_session<T: Owned, E>(
  self,
  name: Name,
  change: fn(edit Sheet, Prices) -> T fails E,
) -> T {
  claim before Store.load(_) { Store.lock_session(name: name) returned _ } except [change]

  _session_lock = @lock_session(name)
  job = @load()
  job.check_unsealed()
  section = job.section(name)
  var sheet = @load_session(name, section)
  outcome = change(edit sheet, job.prices)
  @save_session(section, sheet)
  outcome
}

// The session's file is made first, so that the folder shows its number as taken.
pub fn Store.open_section(self, name: Name) {
  claim before Store.save_job(_, saved) {
    saved.sections.get(name) is some(opened)
      and Store.start_session(session: opened.session) returned _
  }

  @change((edit job) => {
    session = @unused_session(job)
    job.open_section(name, session)
    @start_session(session)
  })
}

// This holds the folder's lock, so that a submission can't move the baseline meanwhile. It takes
// that one second, so that no buyer waits behind an estimator. It doesn't decode the session, so it
// also replaces one that's missing or damaged.
pub fn Store.discard_session(self, name: Name) {
  claim before Store.lock(_) { Store.lock_session(name: name) returned _ }
  claim before Store.load(_) { Store.lock returned _ }
  claim before Store.save_session(_, section, sheet) { identical(sheet, section.baseline()) }

  _session_lock = @lock_session(name)
  _lock = @lock()
  job = @load()
  job.check_unsealed()
  section = job.section(name)
  @save_session(section, section.baseline())
}

spec fn is_found_unchanged(section: Section, accepted: Sheet) -> Bool {
  any Store.load_session(_, _, asked) returned sheet {
    asked.session == section.session and sheet == accepted
  }
}

// Returns the accepted sections whose sessions have moved on since. Sessions no longer count
// once the bid is sealed.
pub fn Store.revised_sections(self, job: Job) -> Set<Name> {
  // No accepted section is passed over unless its session was read, and found to be the same.
  claim if succeeds and job.sealed_bid is none {
    every name, section in job.sections {
      if section.accepted is some(accepted) and not result.has(name) {
        is_found_unchanged(section, accepted)
      }
    }
  }

  var revised = Set<Name>()
  if job.sealed_bid is not none { return revised }

  for name, section in job.sections {
    accepted = section.accepted else continue
    if @load_session(name, section) != accepted { revised.add(name) }
  }

  revised
}

// Every session stays locked from before it's read until the seal is saved. One that's being edited
// at this moment counts as revised, so the seal never waits for an estimator. The locks are shared,
// so that another seal's don't look like edits.
pub fn Store.seal(self, stated: BigCents) {
  claim before Store.save_job(_, saved) {
    saved.sealed_bid?.cents == stated and saved.is_seal_intact()
  }

  // The bid leaves out no work that was in a session.
  claim before Store.save_job(_, saved) {
    every _, section in saved.sections {
      section.accepted is some(accepted) and is_found_unchanged(section, accepted)
    }
  }

  locks = @open_lock(session_locks_file)
  @change((edit job) => {
    in_use = job.sections.keys().filter(name => not try_lock_session(locks, name, :shared))
    var revised = @revised_sections(job)
    revised.extend(in_use)
    job.seal(stated, revised)
  })
}
