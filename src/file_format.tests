type Payload = List<u8> where 1 <= it.size <= 32

fn slot_with(content: Piece?, position: Size) -> List<u8> {
  var slot = List.filled(64, u8(0xff))
  encode_slot(edit slot, position, content)
  slot
}

fn sample_piece() -> Piece {
  Piece { key: piece_key(RecordId { high: 1, low: 2 }, 3), payload: copy "motion".bytes }
}

test "a header reads back" (
  settings: Settings,
  record_count: Count,
  piece_count: u16,
  overflow: u8,
  root: u64,
) {
  slot_count = capacity_for(piece_count) + overflow
  header = Header { settings, record_count, piece_count, slot_count, root }
  expect Header.decode(header.encode()) == header
}

test "a header with any byte changed is refused" {
  var bytes = Header { settings: Settings {} }.encode()
  at = each(0..mark_offset)
  bytes[at] ^= each(1, 0x10)

  // The byte after the magic may come to name another version.
  if at < magic.size or bytes[magic.size] > 3 {
    expect Header.decode(bytes) fails :not_a_docket
  } else {
    expect Header.decode(bytes) fails :bad_header
  }
}

test "a header with too few slots for its pieces is refused" {
  header = Header { settings: Settings {}, piece_count: 13, slot_count: 31 }
  expect Header.decode(header.encode()) fails :bad_header
}

test "a slot reads back" (record: RecordId, number: Size, payload: Payload, position: Size) {
  piece = Piece { key: piece_key(record, number), payload }
  expect decode_slot(slot_with(piece, position), position) == piece
  expect decode_slot(slot_with(none, position), position) is none
}

test "a slot that's changed, moved or zeroed is refused" {
  var slot = slot_with(each(some(sample_piece()), none), 7)
  expect decode_slot(slot, 8) fails :bad_slot(8)
  slot[each(0..64)] ^= 1
  expect decode_slot(slot, 7) fails :bad_slot(7)
  slot.fill(0)
  expect decode_slot(slot, 7) fails :bad_slot(7)
}

test "a good checksum doesn't excuse an impossible size or number, or a stray byte" {
  var slot = slot_with(each(some(sample_piece()), none), 7)
  slot[each(7, 31, 63)] = 0xff
  slot.store_le32(0, slot_checksum(slot, 7))
  expect decode_slot(slot, 7) fails :bad_slot(7)
}

test "pages have whole slots, and the last may be short" {
  header = Header { settings: Settings { slot_size: 1000 } }
  expect [0, 1, 3].map(page => header.page_bounds(page)) == [(0, 5), (5, 10), (15, 16)]
  expect Settings { slot_size: 65_536 }.slots_per_page() == 1
}
