// Divides a record into the payloads of its pieces, and joins them again. Together they hold the
// key's size and the value's size as varints, then the key, and then the value. A sealed record
// has `seal_prefix` before those.

part records_proofs

import leb128
import sha256
import ./file_format { Damage, Settings }
import ./placement { RecordId }

// This is a padded varint, so no public record begins with it. Builds from before there were seals
// take such a record for damage, so they can't read, replace or export it. And as the seal is only
// in its record, the last one to go leaves nothing behind.
const seal_prefix: [u8; 2] = [0x80, 0]

pub data Record { key: List<u8>, value: List<u8>, is_sealed: Bool = false }

// Where the parts of a record are, once its payloads are joined.
data Outline { is_sealed: Bool, key_start: Size, value_start: Size, end: Size }

// The id comes from the key. A counter would show the order of filings, and its gaps withdrawals.
pub fn id_of(key: [u8], settings: Settings) -> RecordId {
  var hash = sha256.Sha256.new()
  hash.add(settings.seed.le_bytes())
  digest = hash.digest_with(key)
  RecordId { high: digest.load_le64(0), low: digest.load_le64(8) }
}

pub fn divide(record: Record, settings: Settings) -> List<List<u8>> {
  claim result == payloads_of(record, settings)

  var bytes = List<u8>()
  bytes.reserve(seal_prefix.size + 2 * leb128.max_size + record.key.size + record.value.size)
  if record.is_sealed { bytes.extend(seal_prefix) }
  leb128.put(edit bytes, u64(record.key.size))
  leb128.put(edit bytes, u64(record.value.size))
  bytes.extend(record.key)
  bytes.extend(record.value)
  cut_up(bytes, settings.payload_size())
}

fn cut_up(bytes: [u8], size: Size) -> List<List<u8>> {
  require size > 0
  claim result == runs_of(bytes, size)

  var payloads = List<List<u8>>(), done = 0
  while done < bytes.size {
    invariant 0 <= done <= bytes.size
      and payloads + runs_of(bytes[done..], size) == runs_of(bytes, size)

    end = min(done + size, bytes.size)
    payloads.push(bytes[done..end])
    done = end
  }

  payloads
}

// Returns how many pieces a record has, given the first one's payload.
pub fn piece_count(first_payload: [u8], settings: Settings) -> Size fails Damage {
  claim every record: Record {
    payloads = payloads_of(record, settings)
    if first_payload == payloads[0] { succeeds and result == payloads.size }
  }

  prove every record: Record {
    payloads = payloads_of(record, settings)
    if first_payload == payloads[0] {
      read_outline(first_payload) returns outline
        and outline.end.ceil_div(settings.payload_size()) == payloads.size
    }
  } by {
    if first_payload == payloads_of(record, settings)[0] {
      first_payload_has_outline(record, first_payload, settings)
    }
  }

  read_outline(first_payload).end.ceil_div(settings.payload_size())
}

// Accepts only what `divide` makes, so a record has just one form in a file.
pub fn join(payloads: [List<u8>], settings: Settings) -> Record fails Damage {
  claim if succeeds { divide(result, settings) == payloads }
  claim every record: Record {
    if payloads == payloads_of(record, settings) { succeeds and result == record }
  }

  bytes = payloads.flat_map(payload => payload)
  prove every record: Record {
    if payloads == payloads_of(record, settings) {
      read_outline(bytes) returns found
        and found.key_start <= found.value_start <= found.end
        and found.end == bytes.size
        and found.is_sealed == record.is_sealed
        and bytes[found.key_start..found.value_start] == record.key
        and bytes[found.value_start..] == record.value
    }
  } by {
    if payloads == payloads_of(record, settings) { outline_reads_back(bytes, record) }
  }

  outline = read_outline(bytes)
  if outline.end != bytes.size { fail :bad_record }

  joined = Record {
    key: bytes[outline.key_start..outline.value_start],
    value: bytes[outline.value_start..],
    is_sealed: outline.is_sealed,
  }

  if divide(joined, settings) != payloads { fail :bad_record }
  joined
}

fn read_outline(bytes: [u8]) -> Outline fails Damage {
  is_sealed = bytes.starts_with(seal_prefix)
  var at = if is_sealed { seal_prefix.size } else { 0 }
  key_size = leb128.read(bytes, edit at) else fail :bad_record
  value_size = leb128.read(bytes, edit at) else fail :bad_record
  value_start = Size.of(i128(at) + key_size) else fail :bad_record
  end = Size.of(i128(value_start) + value_size) else fail :bad_record
  Outline { is_sealed, key_start: at, value_start, end }
}
