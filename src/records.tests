const small = Settings { slot_size: 64 }

test "a record reads back, with its seal" (record: Record) {
  payloads = divide(record, small)
  expect join(payloads, small) == record
  expect piece_count(payloads[0], small) == payloads.size
}

test "a piece is filled before the next is begun" {
  sizes = [0, 29, 30, 61, 62].map(size => {
    divide(Record { key: ['k'], value: List.filled(size, 'v') }, small).map(p => p.size)
  })

  expect sizes == [[3], [32], [32, 1], [32, 32], [32, 32, 1]]
}

test "an empty key with an empty value still has a piece" {
  expect divide(Record { key: [], value: [] }, small) == [[0, 0]]
}

test "a public record is refused in any form but the one that's written" {
  expect join([[1, 1, 'k', 'v']], small).value == ['v']
  expect join([[1, 1, 'k']], small) fails :bad_record
  expect join([[1, 1, 'k', 'v', 0]], small) fails :bad_record
  expect join([[1, 1, 'k'], ['v']], small) fails :bad_record
  expect join([[0x81, 0, 1, 'k', 'v']], small) fails :bad_record
  expect join([], small) fails :bad_record
}

test "a sealed record is refused in any form but the one that's written" {
  expect join([[0x80, 0, 1, 1, 'k', 'v']], small)
    == Record { key: ['k'], value: ['v'], is_sealed: true }
  expect join([[0x80, 0]], small) fails :bad_record
  expect join([[0x80, 0, 0x80, 0, 1, 1, 'k', 'v']], small) fails :bad_record
  expect join([[0x80, 0x80, 0, 1, 1, 'k', 'v']], small) fails :bad_record
}

test "a key whose size begins as a seal does is still public" {
  record = Record { key: List.filled(each(128, 256, 16_384), 0), value: [] }
  payloads = divide(record, small)
  expect payloads[0][0] == 0x80 and join(payloads, small) == record
}

test "sizes that no record could have are refused" {
  var bytes = List<u8>()
  for _ in 0..2 { leb128.put(edit bytes, u64.max_value()) }
  expect piece_count(bytes, small) fails :bad_record
}

test "an id depends on the key and the seed" {
  expect id_of("a", small) == id_of("a", Settings {})
  expect id_of("a", small) != id_of("b", small)
  expect id_of("a", small) != id_of("a", Settings { ..small, seed: 1 })
}
