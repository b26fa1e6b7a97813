// Decides how large the table is, and which slot each piece belongs in.
//
// A piece's hash picks its home slot. When two pieces want one slot, the lower key has priority and
// the other moves on to the next. Homes rise with keys, so the table is always in key order.
// Nothing wraps around: pieces that are pushed past the last home make the table longer.

pub const min_capacity = 16

// A number of records, pieces or slots. With more, the largest slots would run out of file offsets.
pub type Count = Int where 0 <= it <= 1 << 44

// The number of home slots.
pub type Capacity = Int where 1 <= it <= 1 << 45

pub data RecordId { high: u64, low: u64 }
pub RecordId is Ordered

// Names one piece of one record. Keys compare field by field, and the lower one has priority.
pub data PieceKey { hash: u64, record: RecordId, number: Size }
pub PieceKey is Ordered

pub data Piece { key: PieceKey, payload: List<u8> }

// Stores a payload under a key, or removes the key's piece if there's no payload.
pub data Edit { key: PieceKey, payload: List<u8>? }

// Returns the smallest power of two that's at most three quarters full. Growing and shrinking share
// their thresholds, since any slack between them would show that the table was once larger.
pub fn capacity_for(piece_count: Count) -> Capacity {
  claim result >= 16 and result.is_power_of_two() and 4 * piece_count <= 3 * result
  claim result == 16 or 4 * piece_count > 3 * (result / 2)

  var capacity: Capacity = min_capacity
  while 4 * piece_count > 3 * capacity { capacity *= 2 }
  capacity
}

pub fn PieceKey.home(self, capacity: Capacity) -> Size { Size(@hash.mul_high(u64(capacity))) }

// The placement rule: a piece is at its home, or else has been pushed on by the piece in the slot
// before it, which has priority. `previous` is the key in that slot.
pub fn is_in_place(key: PieceKey, position: Size, previous: PieceKey?, capacity: Capacity) -> Bool {
  home = key.home(capacity)
  home == position or (home < position and previous is some(ahead) and ahead < key)
}

// Every slot outside the table counts as empty.
spec fn slot_at(slots: [Piece?], position: Int) -> Piece? {
  if 0 <= position < slots.size { slots[position] } else { none }
}

spec fn obeys_rule(slots: [Piece?], capacity: Capacity) -> Bool {
  slots.size <= 1 << 44 and every position in 0..slots.size {
    if slots[position] is some(piece) {
      is_in_place(piece.key, position, slot_at(slots, position - 1)?.key, capacity)
    }
  }
}

spec fn has_pieces_of(slots: [Piece?], other: [Piece?]) -> Bool {
  every slot in other { slot is none or slots.has(slot) }
}

// The rule leaves no choice in which a history could show: two tables that obey it, and have the
// same pieces, agree in every slot.
pub proof fn arrangement_is_unique(a: [Piece?], b: [Piece?], capacity: Capacity, end: Size) {
  require obeys_rule(a, capacity), obeys_rule(b, capacity), has_pieces_of(a, b), has_pieces_of(b, a)
  claim every position in 0..end { slot_at(a, position) == slot_at(b, position) }

  if end > 0 {
    arrangement_is_unique(a, b, capacity, end - 1)
    next_slot_is_as_good(a, b, capacity, end - 1)
    next_slot_is_as_good(b, a, capacity, end - 1)
  }
}

// If two tables agree before a slot, and `a` has a piece there, then `b` has the same one there or
// one with priority over it.
proof fn next_slot_is_as_good(a: [Piece?], b: [Piece?], capacity: Capacity, position: Size) {
  require obeys_rule(a, capacity), obeys_rule(b, capacity), has_pieces_of(b, a)
  require every earlier in 0..position { slot_at(a, earlier) == slot_at(b, earlier) }
  claim if slot_at(a, position) is some(piece) {
    slot_at(b, position) is some(rival) and (rival == piece or rival.key < piece.key)
  }

  if slot_at(a, position) is not none and b.find(a[position]) is some(in_b) {
    if in_b < position { passed_only_betters(a, capacity, position, in_b) }
    if in_b > position { passed_only_betters(b, capacity, in_b, position) }
  }
}

// Each slot between a piece's home and its position has a piece with priority over it. That's also
// why a lookup may stop at an empty slot, or at a higher key.
proof fn passed_only_betters(slots: [Piece?], capacity: Capacity, position: Size, passed: Size) {
  require obeys_rule(slots, capacity), passed < position < slots.size
  claim if slots[position] is some(piece) and piece.key.home(capacity) <= passed {
    slots[passed] is some(holder) and holder.key < piece.key
  }

  if passed < position - 1
      and slots[position] is some(piece)
      and slots[position - 1] is some(ahead) {
    homes_rise_with_keys(ahead.key, piece.key, capacity)
    passed_only_betters(slots, capacity, position - 1, passed)
  }
}

proof fn homes_rise_with_keys(a: PieceKey, b: PieceKey, capacity: Capacity) {
  claim if a < b { a.home(capacity) <= b.home(capacity) }
}

pub fn pieces_in(slots: [Piece?]) -> List<Piece> { slots.filter_map(slot => slot) }

spec fn ascending(pieces: [Piece]) -> Bool {
  every j in 0..pieces.size {
    every i in 0..j { pieces[i].key < pieces[j].key }
  }
}

spec fn edits_ascend(edits: [Edit]) -> Bool {
  every j in 0..edits.size {
    every i in 0..j { edits[i].key < edits[j].key }
  }
}

// Whether an edit stores this piece, or it was there already and no edit has its key.
spec fn remains(piece: Piece, pieces: [Piece], edits: [Edit]) -> Bool {
  edits.any(change => change.key == piece.key and change.payload == piece.payload)
    or (pieces.has(piece) and edits.all(change => change.key != piece.key))
}

// Applies edits to pieces. Both are in key order, and so is the result.
pub fn merge(pieces: [Piece], edits: [Edit]) -> List<Piece> {
  spec in_order = ascending(pieces) and edits_ascend(edits)
  claim if in_order { ascending(result) }
  claim if in_order {
    every piece: Piece { result.has(piece) == remains(piece, pieces, edits) }
  }

  var merged = List<Piece>(), next: Size = 0
  for done, change in edits {
    invariant next <= pieces.size
    invariant if in_order { is_merged_to(merged, pieces, next, edits, done) }

    while next < pieces.size and pieces[next].key < change.key {
      invariant next <= pieces.size
      invariant if in_order { is_merged_to(merged, pieces, next, edits, done) }

      merged.push(pieces[next])
      next += 1
    }

    if next < pieces.size and pieces[next].key == change.key { next += 1 }
    if change.payload is some(payload) { merged.push(Piece { key: change.key, payload }) }
  }

  merged.extend(pieces[next..])
  merged
}

// `merged` is right for the first `next` pieces and `done` edits, and all the rest have higher
// keys.
spec fn is_merged_to(
  merged: [Piece],
  pieces: [Piece],
  next: Size,
  edits: [Edit],
  done: Size,
) -> Bool {
  next <= pieces.size
    and done <= edits.size
    and ascending(merged)
    and every piece: Piece {
      merged.has(piece) == remains(piece, pieces[..next], edits[..done])
    }
    and every piece in merged {
      every i in next..pieces.size { piece.key < pieces[i].key }
    }
    and every piece in merged {
      every j in done..edits.size { piece.key < edits[j].key }
    }
    and every i in 0..next {
      every j in done..edits.size { pieces[i].key < edits[j].key }
    }
    and every j in 0..done {
      every i in next..pieces.size { edits[j].key < pieces[i].key }
    }
}

// Returns the slots from `start` on that hold these pieces, which are in key order. The result ends
// with the last piece.
pub fn lay_out(take pieces: List<Piece>, start: Count, capacity: Capacity) -> List<Piece?> {
  claim pieces_in(result) == old pieces
  claim if ascending(old pieces) { is_laid_out(result, start, capacity) }
  claim result.is_empty() or result[result.size - 1] is not none

  var slots = List<Piece?>()
  for done, piece in take pieces {
    invariant pieces_in(slots) == (old pieces)[..done]
    invariant if ascending(old pieces) { is_laid_out(slots, start, capacity) }
    invariant if done == 0 {
      slots.is_empty()
    } else {
      slot_at(slots, slots.size - 1) == (old pieces)[done - 1]
    }

    home = piece.key.home(capacity)
    if start + slots.size < home { slots.grow_to(home - start, none) }
    slots.push(piece)
  }

  slots
}

// Whether slots that begin at `start` obey the rule. The first one's piece may have been pushed
// there by one that's before `start`.
spec fn is_laid_out(slots: [Piece?], start: Size, capacity: Capacity) -> Bool {
  every i in 0..slots.size {
    if slots[i] is some(piece) {
      if i == 0 {
        piece.key.home(capacity) <= start
      } else {
        start + i <= 1 << 56 and is_in_place(piece.key, start + i, slots[i - 1]?.key, capacity)
      }
    }
  }
}
