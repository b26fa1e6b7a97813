const small = Settings { slot_size: 64 }

test "a record reads back" (key: List<u8>, value: List<u8>) {
  payloads = divide(key, value, small)
  expect join(payloads, small) == Record { key, value }
  expect piece_count(payloads[0], small) == payloads.size
}

test "a piece is filled before the next is begun" {
  sizes = [0, 29, 30, 61, 62].map(size => divide("k", "v".repeat(size), small).map(p => p.size))
  expect sizes == [[3], [32], [32, 1], [32, 32], [32, 32, 1]]
}

test "an empty key with an empty value still has a piece" {
  expect divide("", "", small) == [[0, 0]]
}

test "any other form of a record is refused" {
  expect join([[1, 1, 'k', 'v']], small).value == ['v']
  expect join([[1, 1, 'k']], small) fails :bad_record
  expect join([[1, 1, 'k', 'v', 0]], small) fails :bad_record
  expect join([[1, 1, 'k'], ['v']], small) fails :bad_record
  expect join([[0x81, 0, 1, 'k', 'v']], small) fails :bad_record
  expect join([], small) fails :bad_record
}

test "sizes that no record could have are refused" {
  var bytes = List<u8>()
  for _ in 0..2 { leb128.put(edit bytes, u64.max_value()) }
  expect piece_count(bytes, small) fails :bad_record
}

test "an id depends on the key and the seed" {
  expect id_of("a", small) == id_of("a", Settings {})
  expect id_of("a", small) != id_of("b", small)
  expect id_of("a", small) != id_of("a", Settings { ..small, seed: 1 })
}
