// A record's round trip, then the terms that its claims use, and then lemmas.

part of records

// A record reads back from its payloads, and the first of them says how many there are.
pub proof fn record_reads_back(key: [u8], value: [u8], settings: Settings) {
  claim join(divide(key, value, settings), settings) == Record { key, value }
  claim piece_count(divide(key, value, settings)[0], settings) == divide(key, value, settings).size
}

pub spec fn payloads_of(key: [u8], value: [u8], settings: Settings) -> List<List<u8>> {
  opaque

  claim result.size > 0
  claim every payload in result { 1 <= payload.size <= settings.payload_size() }

  runs_of(bytes_of(key, value), settings.payload_size())
}

spec fn bytes_of(key: [u8], value: [u8]) -> [u8] { sizes_of(key.size, value.size) + key + value }

spec fn sizes_of(key_size: Int, value_size: Int) -> [u8] {
  require key_size >= 0, value_size >= 0

  leb128.encoding(key_size) + leb128.encoding(value_size)
}

spec fn runs_of(bytes: [u8], size: Int) -> List<List<u8>> {
  require size > 0
  decreases bytes.size
  claim (result.size - 1) * size < bytes.size <= result.size * size
  claim every run in result { 1 <= run.size <= size }
  claim result.flat_map(run => run) == bytes

  if bytes.size == 0 { return [] }
  end = min(size, bytes.size)
  [bytes[..end]] + runs_of(bytes[end..], size)
}

proof fn sizes_are_short(key_size: Size, value_size: Size) {
  claim sizes_of(key_size, value_size).size <= 20
}

proof fn first_payload_has_outline(record: Record, first: [u8], settings: Settings) {
  require first == payloads_of(record.key, record.value, settings)[0]
  claim read_outline(first) returns outline
    and outline.end.ceil_div(settings.payload_size())
      == payloads_of(record.key, record.value, settings).size

  sizes_are_short(record.key.size, record.value.size)
  outline_reads_back(first, record.key.size, record.value.size)
}

proof fn outline_reads_back(bytes: [u8], key_size: Size, value_size: Size) {
  require sizes_of(key_size, value_size).is_prefix_of(bytes), bytes.size <= 1 << 48
  require key_size <= 1 << 48, value_size <= 1 << 48
  claim read_outline(bytes) returns outline
    and outline.key_start == sizes_of(key_size, value_size).size
    and outline.value_start == outline.key_start + key_size
    and outline.end == outline.value_start + value_size
}
