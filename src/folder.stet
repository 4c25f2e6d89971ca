// Saves files so that everyone who can write to their folder can go on using them.
import file_changes { PendingFile, SaveOptions }
import file_details
import io
import system { Overwrite }
import unix { FileControl, Metadata, ProcessControl }

// In a sticky folder only a file's owner may replace it, and every save here replaces one.
pub data Sticky {}

pub Sticky is Shown {
  fn text(self) -> Text {
    "the folder's sticky bit stops people from saving each other's files: clear it with chmod -t"
  }
}

fn is_sticky(folder: Metadata) -> Bool { (folder.mode & 0o1000) != 0 }

// With an ACL, a folder's mode no longer says what its group may do, so a new file can't copy that.
pub data NoDefaultAcl {}

pub NoDefaultAcl is Shown {
  fn text(self) -> Text {
    "the folder has an ACL but no default ACL, so a new file would let in the wrong people: "
      + "add one with getfacl --access FOLDER | setfacl -d -M- FOLDER"
  }
}

fn check_default_acl(folder: io.Folder) {
  // A disk that has no attributes has no ACLs.
  names = file_details.attributes(folder) catch io.Error { reason: :unsupported, .. } { return }
  if names.any(name => name == "system.posix_acl_access".bytes)
      and not names.any(name => name == "system.posix_acl_default".bytes) {
    fail NoDefaultAcl {}
  }
}

// Fails if the folder lets colleagues write to it, but wouldn't let them use a job's files.
pub fn check_shareable(folder: io.Folder) {
  check_default_acl(folder)
  access = file_details.metadata_of(folder)
  if is_sticky(access) and (access.mode & 0o022) != 0 { fail Sticky {} }
}

// Unless its folder is set-group-ID, a new file starts in its creator's own group. Someone who
// isn't in the folder's group can't change that, and nor can anyone on a disk that has no groups.
fn set_group(draft: PendingFile, folder: io.Folder, group: Int) {
  match FileControl.chown_in(draft.file, "", none, group) {
    :done | :failed(:denied | :unsupported) => {}
    :failed(reason) => fail folder.error("", reason)
  }
}

// Saves a file whole or not at all. A new one has the folder's group, and is as open as the folder
// is, from the moment that it has its name. No link is followed.
pub fn save(folder: io.Folder, name: Str, contents: [u8], overwrite: Overwrite) {
  claim if succeeds { PendingFile.commit returned _ }

  access = file_details.metadata_of(folder)

  // A new file's mode is 666 less the umask, and this user's own might shut colleagues out. This
  // one removes just what the folder's mode lacks. Linux ignores it where there's a default ACL.
  _ = ProcessControl.umask(~access.mode & 0o777)
  options = SaveOptions { mode: 0o666, overwrite }
  file_changes.with_uncommitted_file_in(folder, name, options, draft => {
    if draft.replaces is none {
      check_default_acl(folder)
      set_group(draft, folder, access.group)
    }

    draft.file.write_at(0, contents) catch reason { fail folder.error(name, reason) }
    draft.commit()
  }) catch io.Error(e) {
    if e.reason is :denied and is_sticky(access) { fail Sticky {} }
    fail e
  }
}
