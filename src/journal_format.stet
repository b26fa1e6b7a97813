// The bytes of a journal, and what they say of whose it is. Numbers are little-endian.
//
//   The label, at the start                          Each patch, after that
//    0  "docket journal 2"                            0  offset in the docket (8 bytes)
//   16  the docket's inode number                     8  size (4 bytes)
//   24  its header before the change, less the mark  12  that many bytes
//   72  CRC-32C of the above
//   76  a flag, set once the docket is marked        The last patch is the new header.
//
// The label leaves out the device's number, which may change at a restart. Earlier builds wrote
// just the patches.

must not panic

import crc
import ./file_format { mark_offset }

const magic: [u8] = "docket journal 2".bytes
const checksum_offset = 72
pub const flag_offset = 76
pub const label_size = flag_offset + 1
pub const patch_head_size = 12
pub const last_patch_size = patch_head_size + mark_offset
pub const max_patch_size = 2 << 20

// Which file a docket is, and which state it's in.
pub data Identity { inode: u64, header: [u8; mark_offset] }

pub data PatchHead { offset: PatchOffset, size: PatchSize }

type PatchOffset = Int where 0 <= it <= 1 << 62
type PatchSize = Int where 1 <= it <= max_patch_size

// Its flag isn't set.
pub fn label_for(docket: Identity) -> [u8; label_size] {
  var label = [u8(0); label_size]
  label[..16].copy_from(magic)
  label.store_le64(16, docket.inode)
  label[24..checksum_offset].copy_from(docket.header)
  label.store_le32(checksum_offset, crc.crc32c(0, label[..checksum_offset]))
  label
}

pub fn has_label(start: [u8]) -> Bool {
  start.size >= label_size
    and start.starts_with(magic)
    and start.load_le32(checksum_offset) == crc.crc32c(0, start[..checksum_offset])
}

pub fn read_patch_head(bytes: [u8]) -> PatchHead? {
  PatchHead {
    offset: try PatchOffset.of(try bytes.le64(0)),
    size: try PatchSize.of(try bytes.le32(8)),
  }
}

// Whether a docket that isn't marked may remove the file that has its journal's name. `start` and
// `end` are that file's first `label_size` bytes and its last `last_patch_size`, or all that it
// has.
pub fn may_drop(docket: Identity, start: [u8], end: [u8]) -> Bool {
  if has_label(start) { return is_own(docket, start, end) }

  // Nothing can need a journal that was never finished. A finished one without a label is from an
  // earlier build, and could be anyone's. And a docket may have been given this name by mistake.
  is_finished = read_patch_head(start) is not none
    and read_patch_head(end) == PatchHead { offset: 0, size: mark_offset }
  not is_finished and file_format.version_of(start) is none
}

// The inode alone won't do, since it's kept when a file is overwritten, and reused once it's
// removed. A docket is only unmarked before its change and after it, and the flag rules out the
// first.
fn is_own(docket: Identity, label: [u8], end: [u8]) -> Bool {
  require label.size >= label_size

  is_before = label[flag_offset] == 0 and label[24..checksum_offset] == docket.header[..]
  label.load_le64(16) == docket.inode and (is_before or end.ends_with(docket.header))
}

// A docket may drop the journal that it began, whatever has been added to that, and no other may.
pub proof fn only_its_docket_drops_a_journal(owner: Identity, other: Identity, end: [u8]) {
  claim may_drop(owner, label_for(owner), end)
  claim if other.inode != owner.inode { not may_drop(other, label_for(owner), end) }
}
