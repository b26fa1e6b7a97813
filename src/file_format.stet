// The bytes of a docket file: a header, slots of one size, and then the levels of a tree of
// digests, from the lowest up (digest_tree.stet). Numbers are little-endian. No field records a
// time, a sequence number or anything else about the past.
//
//   The header                            A slot
//    0  "DOCKET", 0, version 3             0  checksum of its position (8 bytes) and the rest of it
//    8  seed                               4  size of the payload, or 0 if the slot is empty
//   16  number of records                  8  record id, as two numbers
//   22  number of pieces                  24  number of the piece within its record
//   28  number of slots                   32  payload, and then zeros
//   34  slot size, less 1
//   36  root of the tree                  An empty slot is all zeros after its checksum.
//   44  CRC-32C of the above
//   48  16 zeros, which the journal marks during a change
//
// Earlier versions are only read in order to convert them. In both, a slot's checksum was a
// CRC-32C. Version 1 also had no tree. Its counts were at 16, 24 and 32, and its slot size at 40.

must not panic

import crc
import siphash
import ./placement { Capacity, Count, Piece, PieceKey, RecordId, capacity_for, min_capacity }

const magic: [u8; 7] = ['D', 'O', 'C', 'K', 'E', 'T', 0]
pub const current_version = 3
pub const mark_offset = 48
pub const mark_size = 16
pub const header_size = mark_offset + mark_size
const payload_offset = 32
const max_slot_size = 65_536
const page_size = 4096
pub const max_page_slots = page_size / 64
pub const digest_size = 8
pub const block_size = 16  // digests

pub type Version = Int where 1 <= it <= current_version
pub type SlotSize = Int where 64 <= it <= max_slot_size
pub type PageSlots = Int where 1 <= it <= max_page_slots

pub data Settings { slot_size: SlotSize = 128, seed: u64 = 0 }

pub data Header {
  settings: Settings,
  record_count: Count = 0,
  piece_count: Count = 0,
  slot_count: Count = min_capacity,  // the capacity, and any pieces that were pushed past it
  root: u64 = 0,
  version: Version = current_version,
}

// One level of the tree: where it is in the file, and how many digests it has.
pub data Level { offset: LevelOffset, size: Count }

type LevelOffset = Int where 0 <= it <= 1 << 61

pub type Damage =
  | not_a_docket
  | bad_header
  | wrong_size
  | wrong_counts
  | bad_slot(Size)
  | misplaced_piece(Size)
  | bad_record
  | mixed_states

pub Damage is Shown {
  fn text(self) -> Text {
    match self {
      :not_a_docket => "not a docket file"
      :bad_header => "the header is damaged"
      :wrong_size => "the file isn't the size that its header gives"
      :wrong_counts => "the table doesn't hold what the header says"
      :bad_slot(position) => "slot {position} is damaged"
      :misplaced_piece(position) => "slot {position} has a piece that doesn't belong there"
      :bad_record => "a record's pieces don't fit together"
      :mixed_states => "part of the file is damaged, or is from another of its states"
    }
  }
}

pub fn Settings.payload_size(self) -> Size { @slot_size - payload_offset }

pub fn Settings.slot_offset(self, position: Count) -> Int { header_size + position * @slot_size }

// A page is the run of slots that's read at once.
pub fn Settings.slots_per_page(self) -> PageSlots { page_size.ceil_div(@slot_size) }

// Returns the position of a page's first slot, and the one after its last.
pub fn Header.page_bounds(self, page: Count) -> (Count, Count) {
  size = @settings.slots_per_page()
  (min(page * size, @slot_count), min((page + 1) * size, @slot_count))
}

pub fn Header.is_current(self) -> Bool { @version == current_version }

pub fn Header.has_tree(self) -> Bool { @version > 1 }

pub fn Header.capacity(self) -> Capacity { capacity_for(@piece_count) }

// Returns the tree's levels, from the one with a digest for each page up to one with a single
// block.
pub fn Header.levels(self) -> List<Level> {
  claim not result.is_empty()

  var levels = List<Level>()
  var level = Level {
    offset: @settings.slot_offset(@slot_count),
    size: @slot_count.ceil_div(@settings.slots_per_page()),
  }

  loop {
    invariant level.offset + 2 * digest_size * level.size <= 1 << 61

    levels.push(level)
    if level.size <= block_size { return levels }
    level = Level { offset: level.offset_of(level.size), size: level.size.ceil_div(block_size) }
  }
}

pub fn Level.offset_of(self, index: Count) -> Int { @offset + index * digest_size }

// Returns the index of a block's first digest, and the one after its last.
pub fn Level.block_bounds(self, block: Count) -> (Count, Count) {
  (min(block * block_size, @size), min((block + 1) * block_size, @size))
}

pub fn Header.file_size(self) -> Int {
  if not @has_tree() { return @settings.slot_offset(@slot_count) }

  levels = @levels()
  top = levels[levels.size - 1]
  top.offset_of(top.size)
}

// Each piece is hashed separately, so a long record doesn't crowd one part of the table.
pub fn piece_key(record: RecordId, number: Size) -> PieceKey {
  var id = [u8(0); 16]
  id.store_le64(0, record.high)
  id.store_le64(8, record.low)
  PieceKey { hash: siphash.siphash(id, u64(number).le_bytes()), record, number }
}

// Returns the header up to its mark.
pub fn Header.encode(self) -> [u8; mark_offset] {
  var bytes = [u8(0); mark_offset]
  bytes[..7].copy_from(magic)
  bytes[7] = current_version
  bytes.store_le64(8, @settings.seed)
  bytes[16..22].copy_from(count_bytes(@record_count))
  bytes[22..28].copy_from(count_bytes(@piece_count))
  bytes[28..34].copy_from(count_bytes(@slot_count))
  bytes.store_le16(34, u16(@settings.slot_size - 1))
  bytes.store_le64(36, @root)
  bytes.store_le32(44, crc.crc32c(0, bytes[..44]))
  bytes
}

// Returns none unless these bytes begin as a docket file does.
pub fn version_of(bytes: [u8]) -> Version? {
  if not bytes.starts_with(magic) { return none }
  Version.of(try bytes.get(7))
}

pub fn Header.decode(bytes: [u8]) -> Header fails Damage {
  if bytes.size < mark_offset { fail :not_a_docket }
  version = version_of(bytes) else fail :not_a_docket
  if bytes.load_le32(44) != crc.crc32c(0, bytes[..44]) { fail :bad_header }

  header = if version == 1 { read_first_fields(bytes) } else { read_fields(bytes, version) }
  if header.slot_count < header.capacity() { fail :bad_header }
  header
}

fn read_fields(bytes: [u8], version: Version) -> Header fails Damage {
  require bytes.size >= mark_offset

  Header {
    settings: Settings {
      slot_size: SlotSize.of(Int(bytes.load_le16(34)) + 1) else fail :bad_header,
      seed: bytes.load_le64(8),
    },
    record_count: read_count(bytes[16..22]),
    piece_count: read_count(bytes[22..28]),
    slot_count: read_count(bytes[28..34]),
    root: bytes.load_le64(36),
    version,
  }
}

fn read_first_fields(bytes: [u8]) -> Header fails Damage {
  require bytes.size >= mark_offset

  Header {
    settings: Settings {
      slot_size: SlotSize.of(bytes.load_le32(40)) else fail :bad_header,
      seed: bytes.load_le64(8),
    },
    record_count: Count.of(bytes.load_le64(16)) else fail :bad_header,
    piece_count: Count.of(bytes.load_le64(24)) else fail :bad_header,
    slot_count: Count.of(bytes.load_le64(32)) else fail :bad_header,
    version: 1,
  }
}

fn count_bytes(count: Count) -> [u8; 6] {
  var bytes = [u8(0); 6]
  bytes.store_le32(0, u32(count % (1 << 32)))
  bytes.store_le16(4, u16(count / (1 << 32)))
  bytes
}

fn read_count(bytes: [u8]) -> Count fails Damage {
  require bytes.size == 6

  Count.of(Int(bytes.load_le32(0)) + Int(bytes.load_le16(4)) * (1 << 32)) else fail :bad_header
}

pub proof fn header_reads_back(header: Header) {
  require header.is_current(), header.slot_count >= header.capacity()
  claim Header.decode(header.encode()) == header
}

// An empty slot has a checksum too, and each covers its position. Otherwise a block that a disk
// zeroed or misplaced would pass for slots, and its records would seem never to have been filed.
//
// The tree tells a slot's states apart by this alone, so it can't be a CRC. That would be the same
// for all payloads of one size that end with their own CRC, as a docket's header does.
fn slot_checksum(slot: [u8], position: Size, version: Version = current_version) -> u32 {
  require slot.size >= payload_offset

  if version < 3 {
    return crc.crc32c(crc.crc32c(0, u64(position).le_bytes()), slot[4..])
  }

  u32.wrap(siphash.siphash13([0; 16], u64(position), slot[4..]))
}

pub fn stored_checksum(slot: [u8]) -> u32 {
  require slot.size >= payload_offset

  slot.load_le32(0)
}

// Overwrites all of `slot`.
pub fn encode_slot(edit slot: [u8], position: Size, content: Piece?) {
  require payload_offset <= slot.size <= max_slot_size
  require if content is some(piece) { 1 <= piece.payload.size <= slot.size - payload_offset }

  // It reads back, whatever its bytes held before.
  claim if is_well_keyed(content) { decode_slot(slot, position) == content }

  slot.fill(0)
  if content is some(piece) {
    slot.store_le32(4, u32(piece.payload.size))
    slot.store_le64(8, piece.key.record.high)
    slot.store_le64(16, piece.key.record.low)
    slot.store_le64(24, u64(piece.key.number))
    slot[payload_offset..payload_offset + piece.payload.size].copy_from(piece.payload)
  }

  slot.store_le32(0, slot_checksum(slot, position))
}

// Returns none for an empty slot. It accepts only what `encode_slot` writes, so nothing can hide in
// the unused bytes.
pub fn decode_slot(slot: [u8], position: Size, version: Version = current_version) -> Piece?
    fails Damage {
  require slot.size >= payload_offset

  if stored_checksum(slot) != slot_checksum(slot, position, version) { fail :bad_slot(position) }
  payload_size = Int(slot.load_le32(4))
  used = if payload_size == 0 { 4 } else { payload_offset + payload_size }
  if used > slot.size or not is_zeros(slot[used..]) { fail :bad_slot(position) }
  if payload_size == 0 { return none }

  record = RecordId { high: slot.load_le64(8), low: slot.load_le64(16) }
  number = Size.of(slot.load_le64(24)) else fail :bad_slot(position)
  Piece { key: piece_key(record, number), payload: copy slot[payload_offset..used] }
}

// A slot doesn't store its key's hash, so that has to be the one that's worked out again.
pub spec fn is_well_keyed(content: Piece?) -> Bool {
  if content?.key is some(key) { key == piece_key(key.record, key.number) }
}

// Counting is vectorized, where stopping at the first other byte wouldn't be.
fn is_zeros(bytes: [u8]) -> Bool { bytes.count(byte => byte != 0) == 0 }
