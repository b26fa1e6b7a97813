// Divides a record into the payloads of its pieces, and joins them again. Together they hold the
// key's size and the value's size as varints, then the key, and then the value.

import leb128
import sha256
import ./file_format { Damage, Settings }
import ./placement { RecordId }

pub data Record { key: List<u8>, value: List<u8> }

// Where the parts of a record are, once its payloads are joined.
data Outline { key_start: Size, value_start: Size, end: Size }

// The id comes from the key. A counter would show the order of filings, and its gaps withdrawals.
pub fn id_of(key: [u8], settings: Settings) -> RecordId {
  var hash = sha256.Sha256.new()
  hash.add(settings.seed.le_bytes())
  digest = hash.digest_with(key)
  RecordId { high: digest.load_le64(0), low: digest.load_le64(8) }
}

pub fn divide(key: [u8], value: [u8], settings: Settings) -> List<List<u8>> {
  claim result.flat_map(payload => payload) == bytes_of(key, value)
  claim result.size == bytes_of(key, value).size.ceil_div(settings.payload_size())
  claim every payload in result { 1 <= payload.size <= settings.payload_size() }
  claim result.size > 0 and sizes_of(key.size, value.size).is_prefix_of(result[0])

  var bytes = List<u8>()
  bytes.reserve(2 * leb128.max_size + key.size + value.size)
  leb128.put(edit bytes, u64(key.size))
  leb128.put(edit bytes, u64(value.size))
  bytes.extend(key)
  bytes.extend(value)
  prove bytes == bytes_of(key, value)
  prove sizes_of(key.size, value.size).size <= 20
  cut_up(bytes, settings.payload_size())
}

fn cut_up(bytes: [u8], size: Size) -> List<List<u8>> {
  require size > 0
  claim result.flat_map(payload => payload) == bytes
  claim result.size == bytes.size.ceil_div(size)
  claim every payload in result { 1 <= payload.size <= size }
  claim if result.size > 0 { result[0] == bytes[..min(size, bytes.size)] }

  var payloads = List<List<u8>>(), done = 0
  while done < bytes.size {
    invariant done == min(payloads.size * size, bytes.size)
      and (payloads.size - 1) * size < bytes.size
    invariant payloads.flat_map(payload => payload) == bytes[..done]
    invariant every payload in payloads { 1 <= payload.size <= size }
    invariant if payloads.size > 0 { payloads[0] == bytes[..min(size, bytes.size)] }

    end = min(done + size, bytes.size)
    payloads.push(bytes[done..end])
    done = end
  }

  payloads
}

// Returns how many pieces a record has, given the first one's payload.
pub fn piece_count(first_payload: [u8], settings: Settings) -> Size fails Damage {
  read_outline(first_payload).end.ceil_div(settings.payload_size())
}

// Accepts only what `divide` makes, so a record has just one form in a file.
pub fn join(payloads: [List<u8>], settings: Settings) -> Record fails Damage {
  claim if succeeds { divide(result.key, result.value, settings) == payloads }
  claim every record: Record {
    if divide(record.key, record.value, settings) returns made and made == payloads {
      succeeds and result == record
    }
  }

  bytes = payloads.flat_map(payload => payload)
  prove every record: Record {
    if divide(record.key, record.value, settings) returns made and made == payloads {
      read_outline(bytes) returns found
        and found.key_start <= found.value_start <= found.end
        and found.end == bytes.size
        and bytes[found.key_start..found.value_start] == record.key
        and bytes[found.value_start..] == record.value
    }
  } by {
    outline_reads_back(bytes, record.key.size, record.value.size)
  }

  outline = read_outline(bytes)
  if outline.end != bytes.size { fail :bad_record }

  key = bytes[outline.key_start..outline.value_start]
  value = bytes[outline.value_start..]
  if divide(key, value, settings) != payloads { fail :bad_record }
  Record { key, value }
}

fn read_outline(bytes: [u8]) -> Outline fails Damage {
  var at = 0
  key_size = leb128.read(bytes, edit at) else fail :bad_record
  value_size = leb128.read(bytes, edit at) else fail :bad_record
  value_start = Size.of(i128(at) + key_size) else fail :bad_record
  end = Size.of(i128(value_start) + value_size) else fail :bad_record
  Outline { key_start: at, value_start, end }
}

// A record reads back from its payloads, and the first of them says how many there are.
pub proof fn record_reads_back(key: [u8], value: [u8], settings: Settings) {
  claim join(divide(key, value, settings), settings) == Record { key, value }
  claim piece_count(divide(key, value, settings)[0], settings) == divide(key, value, settings).size

  payloads = divide(key, value, settings)
  outline_reads_back(payloads[0], key.size, value.size)
  outline_reads_back(bytes_of(key, value), key.size, value.size)
}

spec fn bytes_of(key: [u8], value: [u8]) -> [u8] { sizes_of(key.size, value.size) + key + value }

spec fn sizes_of(key_size: Size, value_size: Size) -> [u8] {
  leb128.encoding(key_size) + leb128.encoding(value_size)
}

proof fn outline_reads_back(bytes: [u8], key_size: Size, value_size: Size) {
  require sizes_of(key_size, value_size).is_prefix_of(bytes), bytes.size <= 1 << 48
  require key_size <= 1 << 48, value_size <= 1 << 48
  claim read_outline(bytes) returns outline
    and outline.key_start == sizes_of(key_size, value_size).size
    and outline.value_start == outline.key_start + key_size
    and outline.end == outline.value_start + value_size

  leb128.reads_back(bytes, u64(key_size))
  leb128.reads_back(bytes[leb128.encoding(key_size).size..], u64(value_size))
}
