// A key whose home is `home` in a table of 16. Keys with one home have the same hash, too.
fn key_at(home: u64, number: Size) -> PieceKey {
  PieceKey { hash: home << 60, record: RecordId { high: 0, low: 0 }, number }
}

fn piece_at(home: u64, number: Size, payload: Str = "old") -> Piece {
  Piece { key: key_at(home, number), payload: copy payload.bytes }
}

test "the table doubles when it's over three quarters full" {
  expect [0, 12, 13, 24, 25, 48, 49].map(count => capacity_for(count))
    == [16, 16, 32, 32, 64, 64, 128]
  expect capacity_for(1 << 44) == 1 << 45
}

test "the lower key gets a slot, and pushes the others on" {
  slots = lay_out([piece_at(1, 0), piece_at(1, 1), piece_at(2, 2), piece_at(5, 3)], 0, 16)
  expect slots.map(slot => slot?.key.number) == [none, 0, 1, 2, none, 3]
}

test "pieces that are pushed past the last home make the table longer" {
  expect lay_out([piece_at(15, 0), piece_at(15, 1), piece_at(15, 2)], 0, 16).size == 18
}

test "a piece is away from home only behind one that has priority" {
  key = key_at(3, 1)
  expect is_in_place(key, 3, none, 16)
  expect is_in_place(key, 4, key_at(3, 0), 16)
  expect not is_in_place(key, 2, key_at(1, 0), 16)
  expect not is_in_place(key, 4, none, 16)
  expect not is_in_place(key, 4, key, 16)
  expect not is_in_place(key, 4, key_at(3, 2), 16)
}

test "edits add, replace and remove pieces" {
  pieces = [piece_at(1, 0), piece_at(3, 0), piece_at(4, 0), piece_at(9, 0)]
  edits = [
    Edit { key: key_at(2, 0), payload: copy "new".bytes },
    Edit { key: key_at(3, 0), payload: copy "new".bytes },
    Edit { key: key_at(4, 0), payload: none },
    Edit { key: key_at(5, 0), payload: none },
  ]
  expect merge(pieces, edits)
    == [piece_at(1, 0), piece_at(2, 0, "new"), piece_at(3, 0, "new"), piece_at(9, 0)]
}
