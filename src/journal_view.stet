// Shows a reader who can't recover a docket what recovery would leave. A public terminal may not be
// allowed to write its copy, and has to go on working after a refresh is killed.

part of journal

// Where the docket's bytes are.
pub type View =
  | settled               // in the file, which needs no recovery
  | unmarked              // in the file, perhaps with room for a change after them
  | rewritten(Rewriting)  // in the journal

// The journal of a committed change that writes every byte, in order.
pub type Rewriting { journal: io.File, runs: List<Run>, pub readonly header: Header }

// The docket's bytes from `offset` on are at `position` in the journal.
data Run { offset: Int, size: Size, position: Int }

// A docket's bytes after its header. With no runs, they're those of `file`.
pub type Image { pub readonly file: read io.File, pub readonly runs: [Run] }

// Returns none if the bytes are divided between the file and its journal, or that can't be used.
// The view lasts while `file` is locked.
pub fn view(file: io.File, path: Path) -> View? {
  found = read_mark(file)
  if not io.exists(journal_path(path)) {
    return if found == no_mark { View.settled } else { none }
  }

  if found == no_mark {
    refuse_foreign(file, path)
    return View.unmarked
  }

  journal = io.open(journal_path(path))
  if not is_part_of(found, read_digest(journal)) { return none }
  View.rewritten(try read_rewriting(journal))
}

fn read_rewriting(take journal: io.File) -> Rewriting? {
  var runs = List<Run>(), offset = header_size, position = label_size
  while journal_format.read_patch_head(read_up_to(journal, position, patch_head_size))
        is some(patch)
      and patch.offset == offset {
    runs.push(Run { offset, size: patch.size, position: position + patch_head_size })
    offset += patch.size
    position += patch_head_size + patch.size
  }

  // All that's left should be the header.
  if journal.size() != position + last_patch_size { return none }
  header = Header.decode(read_up_to(journal, position + patch_head_size, mark_offset))
  if header.file_size() != offset { return none }
  Rewriting { journal, runs, header }
}

pub fn View.image(self, file: io.File) -> Image {
  match self {
    :settled | :unmarked => Image { file, runs: [] }
    :rewritten(change) => Image { file: change.journal, runs: change.runs }
  }
}

// Returns none if the docket ends first.
pub fn Image.read_exact(self, offset: Int, size: Size) -> List<u8>? {
  if @runs.is_empty() { return @file.read_exact(offset, size) }

  var bytes = List<u8>()
  for run in @runs[@runs.partition_point(run => run.offset + run.size <= offset)..] {
    skipped = offset + bytes.size - run.offset
    count = min(run.size - skipped, size - bytes.size)
    bytes.append(try @file.read_exact(run.position + skipped, count))
    if bytes.size == size { return bytes }
  }

  none
}
