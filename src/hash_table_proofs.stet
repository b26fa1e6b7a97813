// The terms that the hash table's claims use, and their lemmas.

part of hash_table

// Whether this is the one payload that the table has under the key, or is none if it has none.
pub spec fn is_lookup(found: List<u8>?, table: [Piece?], key: PieceKey) -> Bool {
  (every slot in table {
    if slot is some(piece) and piece.key == key { found == piece.payload }
  }) and (found is none or table.any(slot => slot?.key == key))
}

// Whether this could be the table in the file, and nothing has been written yet.
pub spec fn HashTable.is_over(self, table: [Piece?]) -> Bool {
  @slots.writes.is_empty()
    and table.size == @slots.header.slot_count
    and is_canonical(table, @capacity)
}

// Returns what a table holds after some writes, once it has been cut or lengthened to a size.
pub spec fn rewritten(table: [Piece?], writes: Writes, size: Size) -> [Piece?] {
  opaque

  claim result.size == size
  claim every i in 0..size {
    result[i] == if writes.get(i) is some(write) { write.content } else { slot_at(table, i) }
  }

  range_list(0, size)
    .map(i => if writes.get(i) is some(write) { write.content } else { slot_at(table, i) })
}

// Whether these writes, and this number of slots, make the canonical table of the edited pieces.
// They fill every slot that's added, and nothing is written past the last.
pub spec fn is_outcome(
  writes: Writes,
  size: Size,
  table: [Piece?],
  edits: [Edit],
  capacity: Capacity,
) -> Bool {
  opaque

  is_canonical(rewritten(table, writes, size), capacity)
    and is_edited(rewritten(table, writes, size), table, edits)
    and (every position in table.size..size { writes.has(position) })
    and (every position: Size {
      if writes.has(position) { position < size }
    })
}

// Whether this is the first piece from `start` on, and is just before `end`. If there's none, `end`
// is the table's.
pub spec fn is_next_piece(found: Piece?, table: [Piece?], start: Int, end: Int) -> Bool {
  0 <= start <= end <= table.size
    and (if found is none { end == table.size } else { start < end and table[end - 1] == found })
    and every i in start..end - Int(found is not none) { table[i] is none }
}

// Whether a table has the original's pieces of these records, and no others.
spec fn has_just(table: [Piece?], original: [Piece?], ids: Set<RecordId>) -> Bool {
  every piece: Piece {
    table.has(piece) == (original.has(piece) and ids.has(piece.key.record))
  }
}

spec fn has_differences(
  writes: Writes,
  earlier: Writes,
  start: Int,
  before: [Piece?],
  after: [Piece?],
) -> Bool {
  every position: Size {
    i = position - start
    if 0 <= i < before.size and slot_at(after, i) != before[i] {
      writes.get(position) is some(write) and write.content == slot_at(after, i)
    } else {
      writes.get(position) == earlier.get(position)
    }
  }
}

spec fn has_run(writes: Writes, earlier: Writes, start: Int, run: [Piece?]) -> Bool {
  every position: Size {
    if start <= position < start + run.size {
      writes.get(position) is some(write) and write.content == run[position - start]
    } else {
      writes.get(position) == earlier.get(position)
    }
  }
}

spec fn has_blanks(writes: Writes, earlier: Writes, start: Int, end: Int) -> Bool {
  every position: Size {
    if start <= position < end {
      writes.get(position) is some(write) and write.content is none
    } else {
      writes.get(position) == earlier.get(position)
    }
  }
}

// Whether the pieces before this position are just those of the earlier bands.
spec fn is_band_start(table: [Piece?], position: Int, band: Int, band_count: Capacity) -> Bool {
  position <= table.size and every i, slot in table {
    if slot is some(piece) { (piece.key.home(band_count) < band) == (i < position) }
  }
}

spec fn is_band(pieces: [Piece], table: [Piece?], band: Int, band_count: Capacity) -> Bool {
  ascending(pieces) and every piece: Piece {
    pieces.has(piece) == (table.has(piece) and piece.key.home(band_count) == band)
  }
}

spec fn lists_pieces(pieces: [Piece], slots: [Piece?]) -> Bool {
  (every piece: Piece { pieces.has(piece) == slots.has(piece) })
    and if placement.slots_ascend(slots) { ascending(pieces) }
}

// Whether just the first `size` slots have been written, and they're right for the bands before
// this one.
spec fn has_bands(
  writes: Writes,
  size: Size,
  table: [Piece?],
  edits: [Edit],
  band: Int,
  band_count: Capacity,
  capacity: Capacity,
) -> Bool {
  opaque

  slots = rewritten(table, writes, size)
  obeys_rule(slots, capacity)
    and (size == 0 or slots[size - 1] is not none)
    and (every position: Size { writes.has(position) == (position < size) })
    and every piece: Piece {
      slots.has(piece)
        == (remains(piece, table.has(piece), edits) and piece.key.home(band_count) < band)
    }
}

spec fn has_passed(table: [Piece?], key: PieceKey, from: Int, to: Int) -> Bool {
  every i in from..to { slot_at(table, i) is some(piece) and piece.key < key }
}

spec fn stops_rightly(table: [Piece?], key: PieceKey, position: Int) -> Bool {
  if slot_at(table, position) is some(piece) and piece.key <= key {
    piece.key < key or is_lookup(piece.payload, table, key)
  } else {
    is_lookup(none, table, key)
  }
}

proof fn lookup_may_stop(table: [Piece?], key: PieceKey, position: Size, capacity: Capacity) {
  require obeys_rule(table, capacity), key.home(capacity) <= position
  require has_passed(table, key, key.home(capacity), position)
  claim stops_rightly(table, key, position)

  prove every i in position + 1..table.size {
    if table[i]?.key == key { table[position] is some(holder) and holder.key < key }
  } by {
    placement.passed_only_betters(table, capacity, i, position)
  }
}

proof fn shift_step(
  table: [Piece?],
  earlier: Writes,
  writes: Writes,
  size: Size,
  before: [Piece?],
  after: [Piece?],
  start: Count,
  done: [Edit],
  due: [Edit],
  capacity: Capacity,
) {
  require is_canonical(table, capacity), table.size <= 1 << 44, start < capacity
  require is_outcome(earlier, table.size, table, done, capacity)
  require every position: Size {
    if earlier.has(position) { position < start }
  }

  require is_stretch_of(before, table, start), before.size > 0, before[before.size - 1] is none
  require edits_ascend(done + due), edits_ascend(due)
  require every change in due { start <= change.key.home(capacity) < start + before.size }
  require shifted(before, start, due, capacity) returns _,
    shifted(before, start, due, capacity) == after,
    after.size <= before.size
  require size
    == if start + before.size >= table.size {
      max(start + after.size, capacity)
    } else {
      table.size
    }

  require has_differences(writes, earlier, start, before[..min(before.size, size - start)], after)
  claim is_outcome(writes, size, table, done + due, capacity)

  current = rewritten(table, earlier, table.size)
  next = rewritten(table, writes, size)
  prove is_canonical(current, capacity) and is_edited(current, table, done)
  prove is_stretch_of(before, current, start)
  prove placement.is_spliced(next, current, start, start + before.size, after)
  placement.shift_keeps_rule(current, next, before, after, start, due, capacity)
  prove is_canonical(next, capacity)
  edits_add_up(table, current, next, done, due)

  // A slot that's added has a piece, so it differs from the empty one that was read there.
  prove every position in table.size..size { next[position] is not none } by {
    if position < size - 1 {
      placement.passed_only_betters(next, capacity, size - 1, position)
    }
  }
}

proof fn edits_add_up(
  first: [Piece?],
  second: [Piece?],
  third: [Piece?],
  done: [Edit],
  due: [Edit],
) {
  require is_edited(second, first, done), is_edited(third, second, due), edits_ascend(done + due)
  claim is_edited(third, first, done + due)
}

spec fn is_edited_band(
  merged: [Piece],
  table: [Piece?],
  edits: [Edit],
  band: Int,
  band_count: Capacity,
) -> Bool {
  ascending(merged) and every piece: Piece {
    merged.has(piece)
      == (remains(piece, table.has(piece), edits) and piece.key.home(band_count) == band)
  }
}

proof fn band_is_edited(
  table: [Piece?],
  edits: [Edit],
  start: Size,
  end: Size,
  pieces: [Piece],
  band: Size,
  band_count: Capacity,
) {
  require is_band(pieces, table, band, band_count), edits_ascend(edits), start <= end <= edits.size
  require every i, change in edits { (change.key.home(band_count) == band) == (start <= i < end) }
  require merge(pieces, edits[start..end]) returns _
  claim is_edited_band(merge(pieces, edits[start..end]), table, edits, band, band_count)
}

proof fn resize_step(
  table: [Piece?],
  earlier: Writes,
  writes: Writes,
  size: Count,
  merged: [Piece],
  run: [Piece?],
  edits: [Edit],
  band: Size,
  band_count: Capacity,
  capacity: Capacity,
) {
  require has_bands(earlier, size, table, edits, band, band_count, capacity)
  require is_edited_band(merged, table, edits, band, band_count)
  require lay_out(merged, size, capacity) returns _,
    lay_out(merged, size, capacity) == run,
    run.size <= 1 << 48
  require has_run(writes, earlier, size, run)
  claim has_bands(writes, size + run.size, table, edits, band + 1, band_count, capacity)

  before = rewritten(table, earlier, size)
  prove rewritten(table, writes, size + run.size) == before + run
  prove if size > 0 and run.size > 0 and before[size - 1] is some(last) and run[0] is some(first) {
    before.has(last)
      and run.has(first)
      and last.key.home(band_count) < first.key.home(band_count)
      and last.key < first.key
  }

  prove obeys_rule(before + run, capacity)
}

proof fn resize_ends(
  table: [Piece?],
  earlier: Writes,
  writes: Writes,
  size: Size,
  edits: [Edit],
  band_count: Capacity,
  capacity: Capacity,
) {
  require has_bands(earlier, size, table, edits, band_count, band_count, capacity)
  require has_blanks(writes, earlier, size, capacity)
  claim is_outcome(writes, max(size, capacity), table, edits, capacity)

  before = rewritten(table, earlier, size)
  after = rewritten(table, writes, max(size, capacity))
  prove after[..size] == before
  prove every piece: Piece { piece.key.home(band_count) < band_count }
}
