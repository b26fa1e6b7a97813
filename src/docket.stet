// The storage engine: a file of records whose bytes depend only on its settings and its records.

import io
import ./file_format { Damage, Header, Settings }
import ./journal

// An open docket file. It holds the file's lock until it's dropped.
pub type Docket { file: io.File, path: Path, pub readonly header: Header }

// Fails if the name is taken.
pub fn create(path: Path, settings: Settings) {
  io.save_new(path, file_format.empty_file(settings))
}

// Other readers may share the file. It only has to be writable if a change was interrupted.
pub fn open_to_read(path: Path) -> Docket {
  file = io.open(path)
  file.lock(shared: true)
  if not journal.needs_recovery(file, path) { return load(file, path) }

  file.unlock()
  open_to_change(path)
}

pub fn open_to_change(path: Path) -> Docket {
  file = io.open_to_write(path, create: false)
  file.lock()
  if journal.needs_recovery(file, path) { journal.recover(file, path) }
  load(file, path)
}

fn load(take file: io.File, path: Path) -> Docket {
  header = Header.decode(journal.read_header_bytes(file))
  if file.size() != header.file_size() { fail Damage.wrong_size }
  Docket { file, path, header }
}
