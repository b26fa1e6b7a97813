// Makes a change to a docket file completely or not at all. Each step is synced before the next:
//
//   1. Write the new bytes to a journal beside the file, and make room in the file if it will grow.
//   2. Mark the file's header with the journal's digest. This commits the change.
//   3. Set the journal's flag, and copy the new bytes into the file.
//   4. Cut the file to its size and clear the mark.
//   5. Remove the journal.
//
// The mark means that a half-changed file is recognized even after it's parted from its journal,
// and that a journal is never applied to another file that has taken the name. The journal's label
// means that such a file doesn't remove it either (journal_format.stet).
//
// The file's lock doesn't protect the journal's name, since the file can be moved and another put
// in its place. So a command also locks the journal that it's writing or recovering, and only
// starts on one while its file still has its name. The journal can be moved too, so it's only read
// through its handle, and only removed while it still has its name. If the file is
// removed, nothing could ever use its journal, so the command that holds that removes it too.
//
// A journal holds only the slots that the file will hold, so a withdrawn record is never copied
// anywhere.

part journal_access, journal_recovery, journal_view

import file_details
import io
import sha256
import system { Disk }
import unix { FileControl, FileInfo, Metadata }
import ./access { Access, Owners }
import ./file_format { Header, header_size, mark_offset, mark_size }
import ./journal_format { Identity, flag_offset, label_size, last_patch_size, patch_head_size }
import ./names { confirm_name, is_at_or_linked_from, is_removed, journal_path }
import ./turns { Wait }

const buffer_size = journal_format.max_patch_size / 2

type Mark = [u8; mark_size]
const no_mark: Mark = [0; mark_size]

pub type Problem =
  | missing
  | mismatched
  | foreign(journal: Path)
  | unfinished(io.Error)
  | removed
  | locks_out

pub Problem is Shown {
  fn text(self) -> Text {
    match self {
      :missing => "a change was interrupted, and its journal is missing"
      :mismatched => "a change was interrupted, and the journal is damaged or is another change's"
      :foreign(journal) => "{journal} may be another docket's journal. Move it beside the docket that it belongs to, or remove it if that docket is gone"
      :unfinished(cause) => "the change was interrupted, and the next command will finish or drop it ({cause.unquoted()})"
      :removed => "it was removed or replaced during a change, so the change was dropped"
      :locks_out => "its journal can't be given its group, so an interrupted refresh would lock readers out. Join that group, or give it to the folder and make that setgid (chmod g+s)"
    }
  }
}

// An open journal. It holds the journal's lock until it's dropped.
type Journal { file: io.File, is_writable: Bool }

// A journal that's being written. It holds the journal's lock until it's dropped.
pub type Writer {
  file: io.File,
  digest: sha256.Sha256,
  buffer: List<u8> = [],
  last_head: Size = 0,    // where the buffer's last patch starts
  last_end: Int? = none,  // the offset in the docket file at which that patch ends
}

// Records that the docket file is to have these bytes at `offset`.
pub fn Writer.patch(edit self, offset: Int, bytes: [u8]) {
  if @last_end != offset {
    @last_head = @buffer.size
    @buffer.put_le64(u64(offset))
    @buffer.put_le32(0)
  }

  @buffer.extend(bytes)
  @buffer.store_le32(@last_head + 8, u32(@buffer.size - @last_head - patch_head_size))
  @last_end = offset + bytes.size
  if @buffer.size >= buffer_size { @flush() }
}

// Does the same for any number of bytes, even more than one patch can hold.
pub fn Writer.patch_run(edit self, offset: Int, bytes: [u8]) {
  for start in 0..bytes.size by buffer_size {
    @patch(offset + start, bytes[start..].first_items(buffer_size))
  }
}

fn Writer.flush(edit self) {
  @file.add(@buffer)
  @digest.add(@buffer)
  @buffer.clear()
  @last_end = none
}

fn Writer.finish(edit self, path: Path) -> Mark {
  // Both the journal's bytes and its name reach the disk.
  claim if succeeds {
    after io.File.add(written, _) returned _ { io.File.sync(written) returned _ }
  }

  claim if succeeds { io.sync_parent(journal_path(path)) returned _ }

  @flush()
  @file.sync()
  io.sync_parent(journal_path(path))
  mark_of(@digest)
}

// Changes the docket at `path`, which is open and locked as `file`. `plan` supplies the patches for
// its slots and returns its new header. It may read the file, which hasn't changed yet.
//
// If this fails with anything but `unfinished`, the change wasn't made.
pub fn commit<E>(file: io.File, path: Path, plan: fn(edit Writer) -> Header fails E) {
  claim before clean_up(_, _, _) { begin(file, path) returned _ }
  claim before io.remove(_, _) { needs_no_journal(file) }

  (writer, _) = begin(file, path)
  carry_out(file, path, writer, plan)
}

// Does the same, but is refused if some who may read the file couldn't read its journal.
pub fn commit_keeping_readers<E>(
  file: io.File,
  path: Path,
  plan: fn(edit Writer) -> Header fails E,
) {
  claim before clean_up(_, _, _) { begin(file, path) returned _ }
  claim before io.remove(_, _) { needs_no_journal(file) }
  claim before carry_out(_, _, _, _) { share(_, file) returned true }

  (writer, admits_readers) = begin(file, path)
  if not admits_readers {
    discard_empty(path, writer.file)
    fail Problem.locks_out
  }

  carry_out(file, path, writer, plan)
}

// Whether this change never marked the file, or has cleared its mark, or has found that it's gone.
spec fn needs_no_journal(file: io.File) -> Bool {
  write_mark never called
    or last write_mark(file, no_mark) returned _
    or is_removed(file) returned true
}

// Makes an empty journal, locks it and shares it. The Bool is false if it's known that some who may
// read the file can't read the journal.
fn begin(file: io.File, path: Path) -> (Writer, Bool) {
  confirm_name(file, path)
  journal = create_private(journal_path(path))
  var wait = Wait(path)
  wait.lock(journal, shared: false)
  admits_readers = share(journal, file) catch failure {
    discard_empty(path, journal)
    fail failure
  }

  (Writer { file: journal, digest: sha256.Sha256.new() }, admits_readers)
}

fn discard_empty(path: Path, journal: io.File) {
  remove_journal(path, journal) catch _ {}  // If this fails, the next command drops it.
}

// Does all five steps, with the journal that `begin` made.
fn carry_out<E>(
  file: io.File,
  path: Path,
  take writer: Writer,
  plan: fn(edit Writer) -> Header fails E,
) {
  claim before complete(_, _, _, mark) { prepare returned mark }

  // Until the journal was locked, another command could have taken it for a leftover.
  confirm_name(writer.file, journal_path(path))

  mark = prepare(file, path, edit writer, plan) catch failure {
    abandon(file, path, writer.file)
    fail failure
  }

  journal = Journal { file: take writer.file, is_writable: true }
  complete(file, path, journal, mark) catch io.Error(cause) {
    fail leave_unfinished(file, path, journal.file, cause)
  }
}

// Undoes a change that failed before it was committed. Fails with `removed` if its file is gone.
fn abandon(file: io.File, path: Path, journal: io.File) {
  clean_up(file, path, journal) catch _ {}  // If this fails too, the next command does it.
  if remove_if_orphaned(file, path, journal) { fail Problem.removed }
}

// Leaves a change that may have been committed for the next command, unless its file is gone.
// Returns what to tell the user.
fn leave_unfinished(file: io.File, path: Path, journal: io.File, cause: io.Error) -> Problem {
  // A second error is ignored, since to fail with it would say that the change wasn't made.
  is_dropped = remove_if_orphaned(file, path, journal) catch io.Error(_) { false }
  if is_dropped { :removed } else { :unfinished(cause) }
}

fn identify(file: io.File) -> Identity {
  var header = [u8(0); mark_offset]
  header.copy_from(read_header_bytes(file)[..mark_offset])
  Identity { inode: u64.wrap(file.stat().inode), header }
}

fn read_up_to(file: io.File, offset: Int, size: Size) -> List<u8> {
  var bytes = List.filled(size, u8(0))
  count = file.read_at(offset, edit bytes)
  bytes.truncate(count)
  bytes
}

fn mark_of(digest: sha256.Sha256) -> Mark {
  var mark = no_mark
  mark.copy_from(digest.digest()[..mark_size])
  mark
}

// The rest of the header may be torn while the file is marked, so this doesn't decode it.
fn read_mark(file: io.File) -> Mark {
  var mark = no_mark
  mark.copy_from(read_header_bytes(file)[mark_offset..])
  mark
}

pub fn read_header_bytes(file: io.File) -> List<u8> {
  bytes = file.read_exact(0, header_size) else fail file_format.Damage.not_a_docket
  if file_format.version_of(bytes) is none { fail file_format.Damage.not_a_docket }
  bytes
}

// Does step 1, and returns the journal's mark.
fn prepare<E>(
  file: io.File,
  path: Path,
  edit writer: Writer,
  plan: fn(edit Writer) -> Header fails E,
) -> Mark {
  claim if succeeds { Writer.finish returned result }

  // The label goes first, since planning may take long.
  writer.buffer.extend(journal_format.label_for(identify(file)))
  writer.flush()

  header = plan(edit writer)
  writer.patch(0, header.encode())
  mark = writer.finish(path)
  make_room(file, header.file_size())
  mark
}

// Writes real zeros, so that a full disk stops a change while it can still be dropped.
fn make_room(file: io.File, new_size: Int) {
  old_size = file.size()
  if new_size <= old_size { return }

  zeros = List.filled(min(new_size - old_size, buffer_size), u8(0))
  for offset in old_size..new_size by buffer_size {
    file.write_at(offset, zeros.first_items(new_size - offset))
  }

  file.sync()
}

// Does steps 2 to 5. Recovery repeats them all, because after a failed sync, bytes that read back
// may not be on the disk.
fn complete(file: io.File, path: Path, journal: Journal, mark: Mark) {
  // Slots are only overwritten under a synced mark, which is only cleared once they're all synced.
  claim before replay(_, _, _) { last write_mark(file, mark) returned _ }
  claim before clean_up(_, _, _) { replay(file, _, _) returned _ }

  // A flag without the mark would have the file refuse its own journal.
  claim before set_flag(_) { write_mark(file, mark) returned _ }

  write_mark(file, mark)
  is_labeled = journal_format.has_label(read_up_to(journal.file, 0, label_size))
  if is_labeled and journal.is_writable { set_flag(journal.file) }
  replay(file, journal.file, if is_labeled { label_size } else { 0 })
  clean_up(file, path, journal.file)
}

fn write_mark(file: io.File, mark: Mark) {
  claim if succeeds { io.File.write_at(file, mark_offset, mark) returned _ }
  claim if succeeds {
    after io.File.write_at(_, _, _) returned _ { io.File.sync(file) returned _ }
  }

  file.write_at(mark_offset, mark)
  file.sync()
}

fn set_flag(journal: io.File) {
  journal.write_at(flag_offset, [1])
  journal.sync()
}

fn replay(file: io.File, journal: io.File, first_patch: Size) {
  claim if succeeds {
    after io.File.write_at(_, _, _) returned _ { io.File.sync(file) returned _ }
  }

  claim if succeeds { io.File.write_at never failed }

  var patches = journal.reader(at: first_patch)
  while patches.fill(patch_head_size) > 0 {
    patch = journal_format.read_patch_head(patches.buffered()) else fail Problem.mismatched
    patches.skip(patch_head_size)
    if patches.fill(patch.size) < patch.size { fail Problem.mismatched }

    file.write_at(patch.offset, patches.buffered()[..patch.size])
    patches.skip(patch.size)
  }

  file.sync()
}

// Does steps 4 and 5. For a change that wasn't committed, that undoes step 1. There's no `journal`
// if what has its name can't be opened.
fn clean_up(file: io.File, path: Path, journal: read io.File?) {
  claim before io.remove(_, _) { last write_mark(file, no_mark) returned _ }

  size = Header.decode(read_header_bytes(file)).file_size()
  if file.size() >= size { file.resize(size) }
  write_mark(file, no_mark)
  remove_journal(path, journal)
}

// Removes the journal of a file that has no name left, or returns false if it still has one. It's
// enough to ask after a failure, since a sync fails on such a file.
fn remove_if_orphaned(file: io.File, path: Path, journal: io.File) -> Bool {
  claim before io.remove(_, _) {
    is_removed(file) returned true and io.sync_parent(path) returned _
  }

  if not is_removed(file) { return false }
  io.sync_parent(path)  // A power cut mustn't bring the file back without its journal.
  remove_journal(path, journal)
  true
}

fn remove_journal(path: Path, journal: read io.File?) {
  if journal is some(own) and not is_at_or_linked_from(own, journal_path(path)) { return }
  io.remove(journal_path(path))
}
