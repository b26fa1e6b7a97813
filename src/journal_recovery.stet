// Finishes or drops the change that a killed or failed command left, and leaves any other docket's
// journal alone.

part of journal

// What has the journal's name.
type Leftover = absent | locked(Journal) | unreadable(size: Int) | not_a_file

pub fn needs_recovery(file: io.File, path: Path) -> Bool {
  read_mark(file) != no_mark or io.exists(journal_path(path))
}

// Finishes an interrupted change if it was committed, and otherwise drops it.
pub fn recover(file: io.File, path: Path) {
  claim if succeeds {
    read_mark(file) returned no_mark or replay(file, _, _) returned _
  }

  claim before drop_uncommitted(_, _) { read_mark(file) returned no_mark }
  claim never uses files except [files.read, drop_uncommitted, finish_committed]

  // The journal stays until the file needs it no longer, or is gone.
  claim before io.remove(_, _) {
    last write_mark(file, no_mark) returned _ or is_removed(file) returned true
  }

  found = read_mark(file)
  if found == no_mark { drop_uncommitted(file, path) } else { finish_committed(file, path, found) }
}

// `file` isn't marked.
fn drop_uncommitted(file: io.File, path: Path) {
  // A journal is only removed once it's found to be no other docket's.
  claim before clean_up(_, _, _) { is_cleared_to_drop(file, path) }
  claim before remove_if_orphaned(_, _, _) { is_cleared_to_drop(file, path) }

  leftover = hold(path)
  if leftover is :absent { return }
  confirm_name(file, path)
  confirm_droppable(file, path, leftover)

  :locked(journal) = leftover else return clean_up(file, path, none)
  run_or_give_up(file, path, journal, () => clean_up(file, path, journal.file))
}

// `found` is the file's mark.
fn finish_committed(file: io.File, path: Path, found: Mark) {
  // A journal is only removed if the mark shows whose it is.
  claim before clean_up(_, _, _) { is_held(file, path) and replay(file, _, _) returned _ }
  claim before remove_if_orphaned(_, _, _) { is_part_of returned true }

  leftover = hold(path)
  confirm_name(file, path)
  journal = match take leftover {
    :absent => fail Problem.missing
    :locked(held) => held
    else => Journal { file: io.open(journal_path(path)), is_writable: false }  // It may be a link.
  }

  mark = read_digest(journal.file)
  if not is_part_of(found, mark) { fail Problem.mismatched }
  run_or_give_up(file, path, journal, () => complete(file, path, journal, mark))
}

// Runs a recovery's steps, once the journal is known to be this file's. If they fail because the
// file is gone, this removes the journal, and fails with `removed` instead.
fn run_or_give_up<E>(file: io.File, path: Path, journal: Journal, steps: fn() fails E) {
  steps() catch failure {
    if remove_if_orphaned(file, path, journal.file) { fail Problem.removed }
    fail failure
  }
}

// Whether this command has waited for the journal, and has seen that the file still has its name.
spec fn is_held(file: io.File, path: Path) -> Bool {
  hold(path) returned _ and confirm_name(file, path) returned _
}

spec fn is_cleared_to_drop(file: io.File, path: Path) -> Bool {
  is_held(file, path) and confirm_droppable(file, path, _) returned _
}

// Fails as `recover` would for another docket's journal, but needs no permission to write.
pub fn refuse_foreign(file: io.File, path: Path) {
  if read_mark(file) == no_mark { confirm_droppable(file, path, hold(path)) }
}

// `file` isn't marked.
fn confirm_droppable(file: io.File, path: Path, leftover: Leftover) {
  is_droppable = match leftover {
    :absent | :not_a_file => true
    :unreadable(size) => size < label_size
    :locked(journal) => journal_format.may_drop(
      identify(file),
      read_up_to(journal.file, 0, label_size),
      read_up_to(journal.file, max(journal.file.size() - last_patch_size, 0), last_patch_size),
    )
  }

  if not is_droppable { fail Problem.foreign(journal_path(path)) }
}

// Waits until no command is using the journal. It then stays locked until the result is dropped.
fn hold(path: Path) -> Leftover {
  // The journal that it waited for may be gone by then, and its lock would keep nobody out.
  claim if succeeds and result is :locked(_) {
    after io.File.lock(_, _, _) returned _ { is_at_or_linked_from(_, journal_path(path)) called }
      and last is_at_or_linked_from returned true
  }

  name = journal_path(path)
  var wait = Wait(path)
  loop {
    found = io.stat_no_follow(name) else return :absent
    if found.kind is not :file { return :not_a_file }

    journal = open_journal(name) catch e {
      if e.reason is :missing { return :absent }
      if e.reason is :denied { return :unreadable(found.size) }
      fail e
    }

    wait.lock(journal.file, shared: not journal.is_writable)  // An exclusive lock needs that.
    if is_at_or_linked_from(journal.file, name) { return :locked(journal) }
  }
}

fn open_journal(name: Path) -> Journal {
  file = io.open_to_write(name, create: false) catch e {
    if e.reason is not :denied | :read_only { fail e }
    return Journal { file: io.open(name), is_writable: false }
  }

  Journal { file, is_writable: true }
}

// Returns the mark of a journal as it was written, before its flag was set.
fn read_digest(journal: io.File) -> Mark {
  var start = read_up_to(journal, 0, label_size), digest = sha256.Sha256.new()
  if journal_format.has_label(start) { start[flag_offset] = 0 }
  digest.add(start)
  journal.read_with(at: start.size, chunk => digest.add(chunk))
  mark_of(digest)
}

// A power cut may tear the write that sets the mark, or the one that clears it.
fn is_part_of(found: Mark, mark: Mark) -> Bool {
  every i in 0..mark_size { found[i] == 0 or found[i] == mark[i] }
}
