// Divides a record into the payloads of its pieces, and joins them again. Together they hold the
// key's size and the value's size as varints, then the key, and then the value.

import leb128
import sha256
import ./file_format { Damage, Settings }
import ./placement { RecordId }

pub data Record { key: List<u8>, value: List<u8> }

// Where the parts of a record are, once its payloads are joined.
data Outline { key_start: Size, value_start: Size, end: Size }

// The id comes from the key. A counter would show the order of filings, and its gaps withdrawals.
pub fn id_of(key: [u8], settings: Settings) -> RecordId {
  var hash = sha256.Sha256.new()
  hash.add(settings.seed.le_bytes())
  digest = hash.digest_with(key)
  RecordId { high: digest.load_le64(0), low: digest.load_le64(8) }
}

pub fn divide(key: [u8], value: [u8], settings: Settings) -> List<List<u8>> {
  var bytes = List<u8>()
  bytes.reserve(2 * leb128.max_size + key.size + value.size)
  leb128.put(edit bytes, u64(key.size))
  leb128.put(edit bytes, u64(value.size))
  bytes.extend(key)
  bytes.extend(value)
  bytes.chunks(settings.payload_size()).map(payload => copy payload)
}

// Returns how many pieces a record has, given the first one's payload.
pub fn piece_count(first_payload: [u8], settings: Settings) -> Size fails Damage {
  read_outline(first_payload).end.ceil_div(settings.payload_size())
}

// Accepts only what `divide` makes, so a record has just one form in a file.
pub fn join(payloads: [List<u8>], settings: Settings) -> Record fails Damage {
  var bytes = List<u8>()
  for payload in payloads { bytes.extend(payload) }
  outline = read_outline(bytes)
  if outline.end != bytes.size { fail :bad_record }

  key = bytes[outline.key_start..outline.value_start]
  value = bytes[outline.value_start..]
  if divide(key, value, settings) != payloads { fail :bad_record }
  Record { key, value }
}

fn read_outline(bytes: [u8]) -> Outline fails Damage {
  var at = 0
  key_size = leb128.read(bytes, edit at) else fail :bad_record
  value_size = leb128.read(bytes, edit at) else fail :bad_record
  value_start = Size.of(i128(at) + key_size) else fail :bad_record
  end = Size.of(i128(value_start) + value_size) else fail :bad_record
  Outline { key_start: at, value_start, end }
}
