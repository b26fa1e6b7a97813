// Opens a docket. That waits for the command's turn, recovers from any interrupted change, and
// converts a file of an earlier version.

part of docket

// Other readers may share the file. It only has to be writable if it has to be converted, or if a
// change to just a part of it was interrupted.
pub fn open_to_read(name: Path) -> Docket {
  path = own_name(name)
  begin_reading(io.open(path), path)
}

pub fn open_to_change(name: Path) -> Docket {
  claim before journal.needs_recovery(held, _) { last io.File.lock(held, _, _) returned _ }

  path = own_name(name)
  file = io.open_to_write(path, create: false)
  header = begin_changing(file, path)
  Docket { file, path, header }
}

fn begin_reading(take file: io.File, path: Path) -> Docket {
  claim before journal.needs_recovery(held, _) { last io.File.lock(held, _, _) returned _ }

  turns.lock_to_read(file, path)
  if journal.needs_recovery(file, path) { return open_interrupted(file, path) }
  if read_header(file).is_current() { return load(file, path, :settled) }

  file.unlock()
  open_to_change(path)  // This converts it.
}

// Recovers a docket that was locked to read, or reads it as it is if this user can't.
fn open_interrupted(take file: io.File, path: Path) -> Docket {
  journal.refuse_foreign(file, path)
  file.unlock()
  open_to_change(path) catch io.Error(refusal) {
    if refusal.reason is not :denied | :read_only { fail refusal }
    open_without_recovery(file, path) else fail refusal
  }
}

// This is the path of a reader who can't write, such as a public terminal after a killed refresh.
// It gives the docket that recovery would leave, and leaves the journal for someone who can write.
// Returns none if the docket can't be read until it has been recovered or converted.
fn open_without_recovery(take file: io.File, path: Path) -> Docket? {
  claim before journal.view(held, _) { last io.File.lock(held, _, _) returned _ }

  // A file that has been replaced may have lost its journal, so this starts over with the new one.
  if not names.is_at_or_linked_from(file, path) { return open_to_read(path) }

  // Another command may have come in while the file was unlocked, so the view looks at it afresh.
  turns.lock_to_read(file, path)
  view = try journal.view(file, path)
  opened = load(file, path, view)
  if opened.header.is_current() { opened } else { none }
}

// Returns the header, once the file is locked, recovered and of the current version.
fn begin_changing(file: io.File, path: Path) -> Header {
  // Nothing is read or recovered until the file is this command's alone.
  claim before journal.needs_recovery(held, _) { last io.File.lock(held, _, false) returned _ }
  claim before journal.recover(held, _) { last io.File.lock(held, _, false) returned _ }
  claim before load_header(held, _, _) { last turns.lock_to_change(held, _) returned _ }
  claim io.File.unlock never called

  turns.lock_to_change(file, path)
  if journal.needs_recovery(file, path) { journal.recover(file, path) }

  header = load_header(file, path, :settled)
  if header.is_current() { header } else { convert(file, path, header) }
}

// The journal goes beside the file itself, so that it's found through any symbolic link.
fn own_name(name: Path) -> Path { file_details.resolve_link(name) }

fn load(take file: io.File, path: Path, take view: View) -> Docket {
  header = load_header(file, path, view)
  Docket { file, path, header, view }
}

// Refuses a header that doesn't fit the file's size or its tree.
fn load_header(file: io.File, path: Path, view: View) -> Header {
  // A run may have been killed between removing its journal and syncing the folder. Without this, a
  // power cut could still bring that journal back.
  io.sync_parent(path)

  header = if view is :rewritten(change) { change.header } else { read_header(file) }
  has_right_size = match view {
    :settled => file.size() == header.file_size()
    :unmarked => file.size() >= header.file_size()
    :rewritten(_) => true
  }

  if not has_right_size { fail Damage.wrong_size }

  // A header from another state is refused, even by a command that reads no slot.
  if header.has_tree() {
    var tree = DigestTree(view.image(file), header)
    _ = tree.digest_for(0)
  }

  header
}

fn read_header(file: io.File) -> Header { Header.decode(journal.read_header_bytes(file)) }

// Rewrites a file of an earlier version, which would differ from a newer one with its records.
// Returns its new header.
fn convert(file: io.File, path: Path, earlier: Header) -> Header {
  claim before write_edits(_, _, _, _) { Scan.next returned none }

  view = View.settled
  var scan = Scan(view.image(file), earlier)
  while scan.next() is not none {}

  var pieces = HashTable(view.image(file), earlier)
  var header = Header { ..earlier, version: current_version }
  commit_edits(file, path, edit pieces, edit header, Edits([]))
  header
}
