// Two theorems about whole tables, then the terms that placement's claims use, and then lemmas.

part of placement

// The rule leaves no choice in which a history could show: two tables that obey it, and have the
// same pieces, agree in every slot.
pub proof fn arrangement_is_unique(a: [Piece?], b: [Piece?], capacity: Capacity, end: Size) {
  require obeys_rule(a, capacity), obeys_rule(b, capacity), has_pieces_of(a, b), has_pieces_of(b, a)
  claim every position in 0..end { slot_at(a, position) == slot_at(b, position) }

  if end > 0 {
    arrangement_is_unique(a, b, capacity, end - 1)

    // Each table's next slot is as good as the other's, so they're the same.
    next_slot_is_as_good(a, b, capacity, end - 1)
    next_slot_is_as_good(b, a, capacity, end - 1)  // This is the other half of that.
  }
}

// A shift needn't look beyond its stretch. If that has the edits' homes, ends with an empty slot
// and has room for the result, then the whole table still obeys the rule, and has exactly the
// pieces that it should.
pub proof fn shift_keeps_rule(
  before: [Piece?],
  after: [Piece?],
  start: Count,
  end: Count,
  edits: [Edit],
  capacity: Capacity,
) {
  require obeys_rule(before, capacity), start < end <= before.size, before[end - 1] is none
  require edits_ascend(edits), every change in edits { start <= change.key.home(capacity) < end }

  spec stretch = shifted(before[start..end], start, edits, capacity)
  claim if is_spliced(after, before, start, end, stretch) { obeys_rule(after, capacity) }
  claim if is_spliced(after, before, start, end, stretch) { is_edited(after, before, edits) }

  if is_spliced(after, before, start, end, stretch) {
    pieces_ascend(before, start, end, capacity)
    has_same_pieces(stretch)
    first_is_in_place(before, start, end, stretch, edits, capacity)
    splice_has_pieces(before, after, start, end, stretch, edits, capacity)
  }
}

// Every slot outside the table counts as empty.
pub spec fn slot_at(slots: [Piece?], position: Int) -> Piece? {
  if 0 <= position < slots.size { slots[position] } else { none }
}

pub spec fn obeys_rule(slots: [Piece?], capacity: Capacity) -> Bool {
  slots.size <= 1 << 56 and every position in 0..slots.size {
    if slots[position] is some(piece) {
      is_in_place(piece.key, position, slot_at(slots, position - 1)?.key, capacity)
    }
  }
}

// Whether slots that begin at `start` obey the rule. The first one's piece may have been pushed
// there by one that's before `start`.
spec fn is_laid_out(slots: [Piece?], start: Size, capacity: Capacity) -> Bool {
  every i in 0..slots.size {
    if slots[i] is some(piece) {
      if i == 0 {
        piece.key.home(capacity) <= start
      } else {
        start + i <= 1 << 56 and is_in_place(piece.key, start + i, slots[i - 1]?.key, capacity)
      }
    }
  }
}

spec fn ascending(pieces: [Piece]) -> Bool {
  every j in 0..pieces.size {
    every i in 0..j { pieces[i].key < pieces[j].key }
  }
}

spec fn edits_ascend(edits: [Edit]) -> Bool {
  every j in 0..edits.size {
    every i in 0..j { edits[i].key < edits[j].key }
  }
}

// Whether an edit stores this piece, or it was there already and no edit has its key.
spec fn remains(piece: Piece, was_there: Bool, edits: [Edit]) -> Bool {
  edits.any(change => change.key == piece.key and change.payload == piece.payload)
    or (was_there and edits.all(change => change.key != piece.key))
}

spec fn is_edited(stretch: [Piece?], original: [Piece?], edits: [Edit]) -> Bool {
  every piece: Piece {
    stretch.has(piece) == remains(piece, original.has(piece), edits)
  }
}

spec fn has_pieces_of(slots: [Piece?], other: [Piece?]) -> Bool {
  every slot in other { slot is none or slots.has(slot) }
}

// Whether `after` is `before` with its slots from `start` to `end` replaced by `stretch`, and empty
// ones.
spec fn is_spliced(
  after: [Piece?],
  before: [Piece?],
  start: Int,
  end: Int,
  stretch: [Piece?],
) -> Bool {
  stretch.size <= end - start and after.size == before.size and every i in 0..after.size {
    after[i] == if start <= i < end { slot_at(stretch, i - start) } else { before[i] }
  }
}

// `merged` is right for the first `next` pieces and `done` edits, and all the rest have higher
// keys.
spec fn is_merged_to(
  merged: [Piece],
  pieces: [Piece],
  next: Size,
  edits: [Edit],
  done: Size,
) -> Bool {
  next <= pieces.size
    and done <= edits.size
    and ascending(merged)
    and every piece: Piece {
      merged.has(piece) == remains(piece, pieces[..next].has(piece), edits[..done])
    }
    and every piece in merged {
      every i in next..pieces.size { piece.key < pieces[i].key }
    }
    and every piece in merged {
      every j in done..edits.size { piece.key < edits[j].key }
    }
    and every i in 0..next {
      every j in done..edits.size { pieces[i].key < edits[j].key }
    }
    and every j in 0..done {
      every i in next..pieces.size { edits[j].key < pieces[i].key }
    }
}

// If two tables agree before a slot, and `a` has a piece there, then `b` has the same one there or
// one with priority over it.
proof fn next_slot_is_as_good(a: [Piece?], b: [Piece?], capacity: Capacity, position: Size) {
  require obeys_rule(a, capacity), obeys_rule(b, capacity), has_pieces_of(b, a)
  require every earlier in 0..position { slot_at(a, earlier) == slot_at(b, earlier) }
  claim if slot_at(a, position) is some(piece) {
    slot_at(b, position) is some(rival) and (rival == piece or rival.key < piece.key)
  }

  if slot_at(a, position) is not none and b.find(a[position]) is some(in_b) {
    if in_b < position { passed_only_betters(a, capacity, position, in_b) }
    if in_b > position { passed_only_betters(b, capacity, in_b, position) }
  }
}

// Each slot between a piece's home and its position has a piece with priority over it. That's also
// why a lookup may stop at an empty slot, or at a higher key.
pub proof fn passed_only_betters(
  slots: [Piece?],
  capacity: Capacity,
  position: Size,
  passed: Size,
) {
  require obeys_rule(slots, capacity), passed < position < slots.size
  claim if slots[position] is some(piece) and piece.key.home(capacity) <= passed {
    slots[passed] is some(holder) and holder.key < piece.key
  }

  if passed < position - 1
      and slots[position] is some(piece)
      and slots[position - 1] is some(ahead) {
    passed_only_betters(slots, capacity, position - 1, passed)
  }
}

proof fn has_same_pieces(slots: [Piece?]) {
  claim every piece: Piece { slots.has(piece) == pieces_in(slots).has(piece) }
}

proof fn first_is_in_place(
  before: [Piece?],
  start: Count,
  end: Count,
  stretch: [Piece?],
  edits: [Edit],
  capacity: Capacity,
) {
  require obeys_rule(before, capacity), start < end <= before.size
  require every change in edits { start <= change.key.home(capacity) }
  require is_edited(stretch, before[start..end], edits), is_laid_out(stretch, start, capacity)
  claim if slot_at(stretch, 0) is some(first) {
    is_in_place(first.key, start, slot_at(before, start - 1)?.key, capacity)
  }

  if slot_at(stretch, 0) is some(first) and first.key.home(capacity) < start {
    if before[start..end].find(first) is some(i) {
      passed_only_betters(before, capacity, start + i, start - 1)
    }
  }
}

proof fn splice_has_pieces(
  before: [Piece?],
  after: [Piece?],
  start: Count,
  end: Count,
  stretch: [Piece?],
  edits: [Edit],
  capacity: Capacity,
) {
  require obeys_rule(before, capacity), start < end <= before.size, before[end - 1] is none
  require every change in edits { start <= change.key.home(capacity) < end }
  require is_spliced(after, before, start, end, stretch),
    is_edited(stretch, before[start..end], edits)
  claim is_edited(after, before, edits)

  // No edit is for a piece outside the stretch.
  prove every i in end..before.size {
    if before[i] is some(piece) { piece.key.home(capacity) >= end }
  } by {
    passed_only_betters(before, capacity, i, end - 1)
  }
}

proof fn pieces_ascend(slots: [Piece?], start: Size, end: Size, capacity: Capacity) {
  require obeys_rule(slots, capacity), start <= end <= slots.size
  claim ascending(pieces_in(slots[start..end]))

  if start < end {
    pieces_ascend(slots, start, end - 1, capacity)
    if slots[end - 1] is some(last) {
      prove every i in start..end - 1 {
        if slots[i] is some(piece) { piece.key < last.key }
      } by {
        passed_only_betters(slots, capacity, end - 1, i)
      }
    }
  }
}
