// The terms that the hash table's claims use, and their lemmas.

part of hash_table

// Whether this is the one payload that the table has under the key, or is none if it has none.
pub spec fn is_lookup(found: List<u8>?, table: [Piece?], key: PieceKey) -> Bool {
  (every slot in table {
    if slot is some(piece) and piece.key == key { found == piece.payload }
  }) and (found is none or table.any(slot => slot?.key == key))
}

spec fn has_passed(table: [Piece?], key: PieceKey, from: Int, to: Int) -> Bool {
  every i in from..to { slot_at(table, i) is some(piece) and piece.key < key }
}

spec fn stops_rightly(table: [Piece?], key: PieceKey, position: Int) -> Bool {
  if slot_at(table, position) is some(piece) and piece.key <= key {
    piece.key < key or is_lookup(piece.payload, table, key)
  } else {
    is_lookup(none, table, key)
  }
}

proof fn lookup_may_stop(table: [Piece?], key: PieceKey, position: Size, capacity: Capacity) {
  require obeys_rule(table, capacity), key.home(capacity) <= position
  require has_passed(table, key, key.home(capacity), position)
  claim stops_rightly(table, key, position)

  prove every i in position + 1..table.size {
    if table[i]?.key == key { table[position] is some(holder) and holder.key < key }
  } by {
    placement.passed_only_betters(table, capacity, i, position)
  }

  prove every i in 0..min(position, table.size) { table[i]?.key != key }
}
