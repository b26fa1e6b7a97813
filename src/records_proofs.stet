// A record's round trip, then the terms that its claims use, and then lemmas.

part of records

// A record reads back from its payloads, and the first of them says how many there are.
pub proof fn record_reads_back(record: Record, settings: Settings) {
  claim join(divide(record, settings), settings) == record
  claim piece_count(divide(record, settings)[0], settings) == divide(record, settings).size
}

// Earlier builds only accept a record's pieces if they're just those of a public record.
pub proof fn no_sealed_record_begins_as_a_public_one(
  sealed: Record,
  public: Record,
  settings: Settings,
) {
  require sealed.is_sealed, not public.is_sealed
  claim divide(sealed, settings)[0] != divide(public, settings)[0]

  // Each first payload says whether its record is sealed, so they differ.
  first_payload_has_outline(sealed, payloads_of(sealed, settings)[0], settings)
  first_payload_has_outline(public, payloads_of(public, settings)[0], settings)
}

pub spec fn payloads_of(record: Record, settings: Settings) -> List<List<u8>> {
  opaque

  claim result.size > 0
  claim every payload in result { 1 <= payload.size <= settings.payload_size() }

  runs_of(head_of(record) + record.key + record.value, settings.payload_size())
}

spec fn head_of(record: Record) -> [u8] {
  sizes = sizes_of(record.key.size, record.value.size)
  if record.is_sealed { [0x80, 0] + sizes } else { sizes }
}

spec fn sizes_of(key_size: Int, value_size: Int) -> [u8] {
  require key_size >= 0, value_size >= 0

  leb128.encoding(key_size) + leb128.encoding(value_size)
}

spec fn runs_of(bytes: [u8], size: Int) -> List<List<u8>> {
  require size > 0
  decreases bytes.size
  claim (result.size - 1) * size < bytes.size <= result.size * size
  claim every run in result { 1 <= run.size <= size }
  claim result.flat_map(run => run) == bytes

  if bytes.size == 0 { return [] }
  end = min(size, bytes.size)
  [bytes[..end]] + runs_of(bytes[end..], size)
}

proof fn sizes_are_short(key_size: Size, value_size: Size) {
  claim sizes_of(key_size, value_size).size <= 20
}

proof fn first_payload_has_outline(record: Record, first: [u8], settings: Settings) {
  require first == payloads_of(record, settings)[0]
  claim read_outline(first) returns outline
    and outline.is_sealed == record.is_sealed
    and outline.end.ceil_div(settings.payload_size()) == payloads_of(record, settings).size

  sizes_are_short(record.key.size, record.value.size)
  outline_reads_back(first, record)
}

proof fn outline_reads_back(bytes: [u8], record: Record) {
  require head_of(record).is_prefix_of(bytes), bytes.size <= 1 << 48
  claim read_outline(bytes) returns outline
    and outline.is_sealed == record.is_sealed
    and outline.key_start == head_of(record).size
    and outline.value_start == outline.key_start + record.key.size
    and outline.end == outline.value_start + record.value.size
}
