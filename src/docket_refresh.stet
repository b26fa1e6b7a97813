// Refreshes a copy of a docket. That's a change to the copy, made through its journal like any
// other, so it takes turns with the commands that use the copy and leaves nothing beside it.

part of docket

// Copies the selected records of the docket at `source`, and replaces any docket that has the name.
pub fn refresh(source: Path, name: NewName, selection: Selection) {
  claim before Docket.copy_to(_, _, wanted) { wanted == selection }
  claim before Docket.write_over(_, replaced, _) {
    last Docket.confirm_replaceable(replaced, selection) returned _
  }

  target = name.path
  if not io.exists(target) {
    opened = open_to_read(source)

    // Another command may have taken the name since, and then its file is the one to replace.
    {
      return opened.copy_to(:first_refresh(name, source), selection)
    } catch io.Error { reason: :exists, .. } {}
  }

  if io.is_same_file(source, target) { fail TargetError { path: target, cause: :is_original } }

  // Each is first opened alone, to read. That gives the errors that `check` would, even for a file
  // that can't be written. And the copy's readers aren't held up while this waits for the original,
  // or for a journal, which may even be the other file under another name.
  about(target, () => open_to_read(target).confirm_replaceable(selection))
  _ = open_to_read(source)

  (original, earlier) = open_both(source, target)

  // A later refresh may have come first, from a docket that has taken the original's name. From now
  // on, any has to wait for this one.
  names.confirm_name(original.file, source)

  about(target, () => earlier.confirm_replaceable(selection))  // It may have changed since.
  original.copy_to(:earlier_copy(earlier), selection) catch journal.Problem(problem) {
    fail TargetError { path: target, cause: :journal(problem) }
  }
}

// Opens one docket to read and another to change. Both are held for the whole refresh, or a slow
// one could bring back a record that was sealed meanwhile, over a later copy without it.
fn open_both(source: Path, target: Path) -> (Docket, Docket) {
  (from, to) = (own_name(source), own_name(target))
  (original, earlier) = (io.open(from), io.open_to_write(to, create: false))
  (a, b) = (original.stat(), earlier.stat())
  if a.is_same_file(b) { fail TargetError { path: target, cause: :is_original } }

  // Every refresh locks files in one order, so that none waits for another that's waiting for it.
  if (a.device, a.inode) < (b.device, b.inode) {
    first = begin_reading(original, from)
    (first, begin_replacing(earlier, to, target))
  } else {
    first = begin_replacing(earlier, to, target)
    (begin_reading(original, from), first)
  }
}

fn begin_replacing(take file: io.File, path: Path, target: Path) -> Docket {
  header = about(target, () => begin_changing(file, path))
  Docket { file, path, header }
}

// Has a failure name the target, since it would otherwise be taken for the original's.
fn about<T>(
  target: Path,
  action: fn() -> T fails Cause | Damage | journal.Problem | io.Error,
) -> T {
  action() catch failure {
    cause: Cause = match failure {
      Cause(e) => e
      Damage(e) => :damage(e)
      journal.Problem(e) => :journal(e)
      io.Error(e) => :io(e)
    }

    fail TargetError { path: target, cause }
  }
}

// This checks the whole file, so damage is reported even if there's also a sealed record.
fn Docket.confirm_replaceable(self, selection: Selection) {
  claim if succeeds { Scan.next returned none }

  // A public copy never takes the place of a sealed record.
  claim every table: List<Piece?> {
    every contents: Filed {
      if succeeds and reads_match(table) and describes(@header, table, contents) {
        every id: RecordId {
          selection.kind is not :public or not is_sealed_at(contents, id)
        }
      }
    }
  } by {
    if describes(@header, table, contents) {
      records_begin_in_table(table, contents, @header.settings)
    }
  }

  var scan = Scan(@image(), @header), has_sealed = false
  while scan.next() is some(found) {
    invariant every table: List<Piece?> {
      every contents: Filed {
        if reads_match(table) and describes(@header, table, contents) {
          scan.is_over(table, contents) and every id: RecordId {
            if begins_before(table, scan.walk.position, id) and is_sealed_at(contents, id) {
              has_sealed
            }
          }
        }
      }
    }

    if found.record.is_sealed { has_sealed = true }
  }

  if has_sealed and selection.kind is :public { fail Cause.has_sealed_record }
}
