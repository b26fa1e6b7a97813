// The names that a docket can have. Its journal's name is its own with an ending.
//
// No lock protects a name, so an open file may lose its own at any moment.

import file_details
import io

const journal_ending = ".docket-journal"
const max_name_size = 255 - journal_ending.size  // bytes

pub type Flaw = reserved_ending | too_long

pub data BadName { path: Path, flaw: Flaw }

pub BadName is Shown {
  fn text(self) -> Text {
    match @flaw {
      :reserved_ending => "{@path}: a docket's name can't end in {journal_ending}"
      :too_long => "{@path}: a docket's name can't have over {max_name_size} bytes"
    }
  }
}

// A path at which a new docket could be used. Nothing else can be created or exported to.
pub type NewName { pub readonly path: Path }

pub fn NewName.new(path: Path) -> NewName {
  if path.name() is some(name) {
    if name.bytes.ends_with(journal_ending) { fail BadName { path, flaw: :reserved_ending } }
    if name.bytes.size > max_name_size { fail BadName { path, flaw: :too_long } }
  }

  // The system may have a lower limit, or one on the whole path. Making the file reports the rest.
  _ = io.exists(journal_path(path)) catch e {
    if e.reason is :invalid { fail io.error(path, :invalid) }
  }

  NewName { path }
}

pub fn journal_path(path: Path) -> Path { "{path}.docket-journal" }

// Whether opening `path` would give this file, perhaps through a symbolic link.
pub fn is_at_or_linked_from(file: io.File, path: Path) -> Bool {
  io.stat(path) is some(named) and named.is_same_file(file.stat())
}

pub fn confirm_name(file: io.File, path: Path) {
  if not is_at_or_linked_from(file, path) { fail io.error(path, :changed) }
}

// Whether removing `path` would remove this file, and not another or a symbolic link.
pub fn is_directly_at(file: io.File, path: Path) -> Bool {
  io.stat_no_follow(path) is some(named) and named.is_same_file(file.stat())
}

// Whether the file has no name left, so that nothing can open it again.
pub fn is_removed(file: io.File) -> Bool { file_details.metadata_of(file).links == 0 }
