// What it means for a file to hold some records. The engine's claims use these terms, and none of
// this is built.

import ./file_format { Header, Settings, piece_key }
import ./hash_table { is_lookup }
import ./placement { Piece, PieceKey, RecordId, is_canonical }
import ./records { Record, id_of, payloads_of }

// Each record is under its key's id.
pub type Filed = SpecMap<RecordId, Record>

// Whether a file with this header and this table has just these records, as the format lays them
// out.
pub spec fn describes(header: Header, table: [Piece?], contents: Filed) -> Bool {
  header.record_count == contents.size()
    and header.piece_count == piece_total(contents, header.settings)
    and header.slot_count == table.size
    and is_canonical(table, header.capacity())
    and holds(table, contents, header.settings)
    and has_own_ids(contents, header.settings)
}

// The same records have the same counts and the same slots, however each file came to hold them.
pub proof fn records_fix_the_file(
  a: Header,
  a_table: [Piece?],
  b: Header,
  b_table: [Piece?],
  contents: Filed,
) {
  require a.settings == b.settings, describes(a, a_table, contents), describes(b, b_table, contents)
  claim a.record_count == b.record_count
    and a.piece_count == b.piece_count
    and a.slot_count == b.slot_count
  claim a_table == b_table

  placement.table_is_unique(a_table, b_table, a.capacity())
}

// Every history starts here, so there are files that the claims apply to.
pub proof fn blank_table_has_no_records(settings: Settings, table: [Piece?]) {
  require table.size == 16, every slot in table { slot is none }
  claim describes(Header { settings }, table, Filed())
}

pub spec fn value_in(contents: Filed, key: [u8], settings: Settings) -> List<u8>? {
  require key.size <= 1 << 48

  record = try contents.get(id_of(key, settings))
  if record.key == key { record.value } else { none }
}

pub spec fn has_own_ids(contents: Filed, settings: Settings) -> Bool {
  every id: RecordId {
    if contents.get(id) is some(record) { id_of(record.key, settings) == id }
  }
}

// Whether a table has all of these records' pieces, and nothing else.
pub spec fn holds(table: [Piece?], contents: Filed, settings: Settings) -> Bool {
  every piece: Piece {
    table.has(piece) == (payload_at(contents, piece.key, settings) == piece.payload)
  }
}

pub spec fn payload_at(contents: Filed, key: PieceKey, settings: Settings) -> [u8]? {
  if key != piece_key(key.record, key.number) { return none }
  payloads_at(contents, key.record, settings).get(key.number)
}

pub spec fn payloads_at(contents: Filed, id: RecordId, settings: Settings) -> List<List<u8>> {
  claim every payload in result { 1 <= payload.size <= settings.payload_size() }
  claim result.is_empty() == not contents.has(id)

  record = contents.get(id) else return []
  payloads_of(record, settings)
}

pub spec fn piece_total(contents: Filed, settings: Settings) -> Int {
  contents.entry_list().sum(entry => payloads_of(entry.value, settings).size)
}

pub proof fn lookup_gives_payload(
  found: List<u8>?,
  table: [Piece?],
  contents: Filed,
  key: PieceKey,
  settings: Settings,
) {
  require is_lookup(found, table, key), holds(table, contents, settings)
  claim if payload_at(contents, key, settings) is some(payload) {
    found == payload
  } else {
    found is none
  }

  if payload_at(contents, key, settings) is some(payload) {
    prove table.has(Piece { key, payload })
  }
}

pub proof fn same_totals(a: Filed, b: Filed, settings: Settings) {
  require every id: RecordId { a.get(id) == b.get(id) }
  decreases a.size()
  claim a.size() == b.size() and piece_total(a, settings) == piece_total(b, settings)

  if a.entry_list().first() is some(entry) {
    same_totals(a.without(entry.key), b.without(entry.key), settings)
  }
}

pub proof fn total_follows(contents: Filed, id: RecordId, record: Record?, settings: Settings) {
  spec others = piece_total(contents, settings) - payloads_at(contents, id, settings).size
  claim piece_total(contents.without(id), settings) == others
  claim if record is some(filed) {
    piece_total(contents.with_entry(id, filed), settings)
      == others + payloads_of(filed, settings).size
  }
}
