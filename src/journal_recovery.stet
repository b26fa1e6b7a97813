// Finishes or drops the change that a killed or failed command left, and leaves any other docket's
// journal alone.

part of journal

// What has the journal's name.
type Leftover = absent | locked(Journal) | unreadable(size: Int) | not_a_file

pub fn needs_recovery(file: io.File, path: Path) -> Bool {
  read_mark(file) != no_mark or io.exists(journal_path(path))
}

// Finishes an interrupted change if it was committed, and otherwise drops it.
pub fn recover(file: io.File, path: Path) {
  claim if succeeds {
    read_mark(file) returned no_mark or replay(file, _, _) returned _
  }

  claim before clean_up(_, _, _) {
    read_mark(file) returned no_mark or replay(file, _, _) returned _
  }

  claim before clean_up(_, _, _) {
    hold(path) returned _ and confirm_name(file, path) returned _
  }

  // A journal is only removed if the file's mark shows whose it is, or it's found to be no other's.
  claim before clean_up(_, _, _) {
    replay(file, _, _) returned _ or confirm_droppable(file, path, _) returned _
  }

  // Otherwise, one is only removed once the file is gone, and only if it was that file's.
  claim before io.remove(_, _) {
    last write_mark(file, no_mark) returned _ or is_removed(file) returned true
  }

  claim before give_up_if_removed(_, _, _) {
    is_part_of returned true or confirm_droppable(file, path, _) returned _
  }

  found = read_mark(file)
  leftover = hold(path)
  if leftover is :absent and found == no_mark { return }
  confirm_name(file, path)
  if leftover is :absent { fail Problem.missing }

  if found == no_mark {
    confirm_droppable(file, path, leftover)
    :locked(held) = leftover else return clean_up(file, path, none)
    return clean_up(file, path, held.file) catch failure {
      give_up_if_removed(file, path, held.file)
      fail failure
    }
  }

  journal = match take leftover {
    :locked(held) => held
    else => Journal { file: io.open(journal_path(path)), is_writable: false }  // It may be a link.
  }

  mark = read_digest(journal.file)
  if not is_part_of(found, mark) { fail Problem.mismatched }
  complete(file, path, journal, mark) catch failure {
    give_up_if_removed(file, path, journal.file)
    fail failure
  }
}

// Fails as `recover` would for another docket's journal, but needs no permission to write.
pub fn refuse_foreign(file: io.File, path: Path) {
  if read_mark(file) == no_mark { confirm_droppable(file, path, hold(path)) }
}

// `file` isn't marked.
fn confirm_droppable(file: io.File, path: Path, leftover: Leftover) {
  is_droppable = match leftover {
    :absent | :not_a_file => true
    :unreadable(size) => size < label_size
    :locked(journal) => journal_format.may_drop(
      identify(file),
      read_up_to(journal.file, 0, label_size),
      read_up_to(journal.file, max(journal.file.size() - last_patch_size, 0), last_patch_size),
    )
  }

  if not is_droppable { fail Problem.foreign(journal_path(path)) }
}

// Waits until no command is using the journal. It then stays locked until the result is dropped.
fn hold(path: Path) -> Leftover {
  // The journal that it waited for may be gone by then, and its lock would keep nobody out.
  claim if succeeds and result is :locked(_) {
    after io.File.lock(_, _, _) returned _ { has_name(_, journal_path(path)) called }
      and last has_name returned true
  }

  name = journal_path(path)
  var wait = Wait(path)
  loop {
    found = io.stat_no_follow(name) else return :absent
    if found.kind is not :file { return :not_a_file }

    journal = open_journal(name) catch e {
      if e.reason is :missing { return :absent }
      if e.reason is :denied { return :unreadable(found.size) }
      fail e
    }

    wait.lock(journal.file, shared: not journal.is_writable)  // An exclusive lock needs that.
    if has_name(journal.file, name) { return :locked(journal) }
  }
}

fn open_journal(name: Path) -> Journal {
  file = io.open_to_write(name, create: false) catch e {
    if e.reason is not :denied | :read_only { fail e }
    return Journal { file: io.open(name), is_writable: false }
  }

  Journal { file, is_writable: true }
}

// Returns the mark of a journal as it was written, before its flag was set.
fn read_digest(journal: io.File) -> Mark {
  var start = read_up_to(journal, 0, label_size), digest = sha256.Sha256.new()
  if journal_format.has_label(start) { start[flag_offset] = 0 }
  digest.add(start)
  journal.read_with(at: start.size, chunk => digest.add(chunk))
  mark_of(digest)
}

// A power cut may tear the write that sets the mark, or the one that clears it.
fn is_part_of(found: Mark, mark: Mark) -> Bool {
  every i in 0..mark_size { found[i] == 0 or found[i] == mark[i] }
}
