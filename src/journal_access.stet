// Opens a journal to those who may use its docket, and to nobody else. A clerk can't give a file to
// another user, or to a group that the clerk isn't in, so the journal's ACL names those.

part of journal

const acl_attribute = "system.posix_acl_access"

// Other attributes that say who may open a file.
const security_attributes: [Str] = ["security.selinux", "security.SMACK64", "system.nfs4_acl"]

// Masks for a mode. The second keeps the owner's rights, and only the right to read for the rest.
const all_rights = 0o777
const reading_rights = 0o744

// Nobody else can open it until it's shared.
fn create_private(path: Path) -> io.File {
  match Disk.open(:path(path), :create_new, :private) {
    :ok(handle) => io.File.of(handle, "{path}")
    :failed(reason) => fail io.error(path, reason)
  }
}

// Returns false if it's known that some who may read the docket can't read the journal. Without an
// ACL, there's no telling whether the docket's owner can, since that depends on the owner's groups.
fn share(journal: io.File, docket: io.File) -> Bool {
  copy_security_attributes(docket, journal)
  has_mode = copy_mode(docket, journal, all_rights)
  (wanted, given) = (file_details.metadata_of(docket), file_details.metadata_of(journal))
  if has_mode and owners_of(given) == owners_of(wanted) { return true }

  original = Access.of(owners_of(wanted), wanted.mode, read_acl(docket))
  acl = original.carried_to(owners_of(given)).to_acl(owners_of(given))
  match FileControl.set_attribute(journal.handle, acl_attribute, acl) {
    :done => original.keeps_readers_in(given.group)

    // With no ACL, a mode only suits a journal of another group if it treats its group like all
    // others. One such as 664 doesn't, but it does once they're only left the right to read.
    :failed(:unsupported | :invalid | :denied) =>
      has_mode or copy_mode(docket, journal, reading_rights)
    :failed(reason) => fail journal.error(reason)
  }
}

// Copies the owners too, as far as this user may, and any ACL. Returns false if `to` stays private.
fn copy_mode(from: io.File, to: io.File, mask: Int) -> Bool {
  file_details.copy_permissions(from, to, mask) catch io.Error {
    reason: :denied | :unsupported,
    ..,
  } {
    // Some disks give every file one mode, and refuse to set it.
    file_details.metadata_of(from).mode == file_details.metadata_of(to).mode
  }
}

fn owners_of(file: Metadata) -> Owners { Owners { user: file.user, group: file.group } }

fn read_acl(file: io.File) -> List<u8> {
  match FileInfo.get_attribute(file.handle, acl_attribute) {
    :ok(acl) => acl
    :failed(:missing | :unsupported) => []
    :failed(reason) => fail file.error(reason)
  }
}

// Most disks have none, and the system may not let this user set one.
fn copy_security_attributes(from: io.File, to: io.File) {
  for name in security_attributes {
    if FileInfo.get_attribute(from.handle, name) is :ok(value) {
      _ = FileControl.set_attribute(to.handle, name, value)
    }
  }
}
