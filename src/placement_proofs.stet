// Theorems about whole tables, then the terms that placement's claims use, and then lemmas.

part of placement

// The rule leaves no choice in which a history could show: two tables that obey it, and have the
// same pieces, agree in every slot.
pub proof fn arrangement_is_unique(a: [Piece?], b: [Piece?], capacity: Capacity, end: Size) {
  require obeys_rule(a, capacity), obeys_rule(b, capacity), has_pieces_of(a, b), has_pieces_of(b, a)
  claim every position in 0..end { slot_at(a, position) == slot_at(b, position) }

  if end > 0 {
    arrangement_is_unique(a, b, capacity, end - 1)

    // Each table's next slot is as good as the other's, so they're the same.
    next_slot_is_as_good(a, b, capacity, end - 1)
    next_slot_is_as_good(b, a, capacity, end - 1)  // This is the other half of that.
  }
}

// Whether a table obeys the rule, and is no longer than its homes and its pieces make it.
pub spec fn is_canonical(table: [Piece?], capacity: Capacity) -> Bool {
  obeys_rule(table, capacity)
    and (table.size == capacity or (table.size > capacity and table[table.size - 1] is not none))
}

// Nor does its length leave a choice.
pub proof fn table_is_unique(a: [Piece?], b: [Piece?], capacity: Capacity) {
  require is_canonical(a, capacity), is_canonical(b, capacity)
  require every piece: Piece { a.has(piece) == b.has(piece) }
  claim a == b

  arrangement_is_unique(a, b, capacity, max(a.size, b.size))
}

// A shift needn't look beyond its stretch. If that has the edits' homes, ends with an empty slot
// and has room for the result, then the whole table still obeys the rule, and has exactly the
// pieces that it should.
pub proof fn shift_keeps_rule(
  before: [Piece?],
  after: [Piece?],
  stretch: [Piece?],
  moved: [Piece?],
  start: Count,
  edits: [Edit],
  capacity: Capacity,
) {
  require obeys_rule(before, capacity), is_stretch_of(stretch, before, start)
  require stretch.size > 0, stretch[stretch.size - 1] is none, edits_ascend(edits)
  require every change in edits { start <= change.key.home(capacity) < start + stretch.size }
  require shifted(stretch, start, edits, capacity) returns _,
    shifted(stretch, start, edits, capacity) == moved
  require is_spliced(after, before, start, start + stretch.size, moved)
  claim obeys_rule(after, capacity)
  claim is_edited(after, before, edits)

  stretch_ascends(before, stretch, start, capacity)
  has_same_pieces(moved)
  first_is_in_place(before, stretch, moved, start, edits, capacity)
  splice_has_pieces(before, after, stretch, moved, start, edits, capacity)
}

// A stretch has room for its edits if it has an empty slot for each, at or after that edit's home.
pub proof fn stretch_has_room(
  table: [Piece?],
  stretch: [Piece?],
  start: Count,
  edits: [Edit],
  capacity: Capacity,
) {
  require obeys_rule(table, capacity), is_stretch_of(stretch, table, start), edits_ascend(edits)
  require has_gaps_for(stretch, start, edits, capacity)
  claim if shifted(stretch, start, edits, capacity) returns after { after.size <= stretch.size }

  if shifted(stretch, start, edits, capacity) returns _ {
    stretch_ascends(table, stretch, start, capacity)
    merged = merge(pieces_in(stretch), edits)
    prove every first in 0..merged.size {
      max(merged[first].key.home(capacity), start) + merged.size - first <= start + stretch.size
    } by {
      has_same_pieces(stretch)
      run_fits(merged[first..], stretch, start, edits, capacity)
    }
  }
}

pub spec fn is_stretch_of(stretch: [Piece?], table: [Piece?], start: Count) -> Bool {
  stretch.size <= 1 << 48 and every i in 0..stretch.size { stretch[i] == slot_at(table, start + i) }
}

pub spec fn gap_count(slots: [Piece?]) -> Int { slots.count(slot => slot is none) }

// Whether the stretch has as many empty slots as there are edits, and each edit's home is in it,
// with no more empty slots before that than there are edits before the edit.
pub spec fn has_gaps_for(
  stretch: [Piece?],
  start: Size,
  edits: [Edit],
  capacity: Capacity,
) -> Bool {
  gap_count(stretch) == edits.size
    and homes_precede_gaps(stretch, start, edits, capacity)
    and every change in edits { change.key.home(capacity) < start + stretch.size }
}

pub spec fn homes_precede_gaps(
  stretch: [Piece?],
  start: Size,
  edits: [Edit],
  capacity: Capacity,
) -> Bool {
  every i, change in edits {
    offset = change.key.home(capacity) - start
    0 <= offset <= stretch.size and gap_count(stretch[..offset]) <= i
  }
}

// Whether the pieces from `first` on fill the slots up to `end`, from that one's home or from
// `start`.
spec fn is_last_run(pieces: [Piece], first: Int, start: Int, end: Int, capacity: Capacity) -> Bool {
  0 <= first < pieces.size
    and end == max(pieces[first].key.home(capacity), start) + pieces.size - first
}

// Every slot outside the table counts as empty.
pub spec fn slot_at(slots: [Piece?], position: Int) -> Piece? {
  if 0 <= position < slots.size { slots[position] } else { none }
}

pub spec fn obeys_rule(slots: [Piece?], capacity: Capacity) -> Bool {
  slots.size <= 1 << 56 and every position in 0..slots.size {
    if slots[position] is some(piece) {
      is_in_place(piece.key, position, slot_at(slots, position - 1)?.key, capacity)
    }
  }
}

// Whether slots that begin at `start` obey the rule. The first one's piece may have been pushed
// there by one that's before `start`.
pub spec fn is_laid_out(slots: [Piece?], start: Size, capacity: Capacity) -> Bool {
  every i in 0..slots.size {
    if slots[i] is some(piece) {
      if i == 0 {
        piece.key.home(capacity) <= start
      } else {
        start + i <= 1 << 56 and is_in_place(piece.key, start + i, slots[i - 1]?.key, capacity)
      }
    }
  }
}

pub spec fn ascending(pieces: [Piece]) -> Bool {
  every j in 0..pieces.size {
    every i in 0..j { pieces[i].key < pieces[j].key }
  }
}

pub spec fn edits_ascend(edits: [Edit]) -> Bool {
  every j in 0..edits.size {
    every i in 0..j { edits[i].key < edits[j].key }
  }
}

// Whether an edit stores this piece, or it was there already and no edit has its key.
pub spec fn remains(piece: Piece, was_there: Bool, edits: [Edit]) -> Bool {
  edits.any(change => change.key == piece.key and change.payload == piece.payload)
    or (was_there and edits.all(change => change.key != piece.key))
}

pub spec fn is_edited(stretch: [Piece?], original: [Piece?], edits: [Edit]) -> Bool {
  every piece: Piece {
    stretch.has(piece) == remains(piece, original.has(piece), edits)
  }
}

spec fn has_pieces_of(slots: [Piece?], other: [Piece?]) -> Bool {
  every slot in other { slot is none or slots.has(slot) }
}

// Whether `after` is `before` with its slots from `start` to `end` replaced by `moved`, and empty
// ones.
pub spec fn is_spliced(
  after: [Piece?],
  before: [Piece?],
  start: Int,
  end: Int,
  moved: [Piece?],
) -> Bool {
  moved.size <= end - start
    and after.size <= 1 << 56
    and every i in 0..max(max(after.size, before.size), end) {
      slot_at(after, i)
        == if start <= i < end { slot_at(moved, i - start) } else { slot_at(before, i) }
    }
}

// `merged` is right for the first `next` pieces and `done` edits, and all the rest have higher
// keys.
spec fn is_merged_to(
  merged: [Piece],
  pieces: [Piece],
  next: Size,
  edits: [Edit],
  done: Size,
) -> Bool {
  next <= pieces.size
    and done <= edits.size
    and ascending(merged)
    and every piece: Piece {
      merged.has(piece) == remains(piece, pieces[..next].has(piece), edits[..done])
    }
    and every piece in merged {
      every i in next..pieces.size { piece.key < pieces[i].key }
    }
    and every piece in merged {
      every j in done..edits.size { piece.key < edits[j].key }
    }
    and every i in 0..next {
      every j in done..edits.size { pieces[i].key < edits[j].key }
    }
    and every j in 0..done {
      every i in next..pieces.size { edits[j].key < pieces[i].key }
    }
}

// If two tables agree before a slot, and `a` has a piece there, then `b` has the same one there or
// one with priority over it.
proof fn next_slot_is_as_good(a: [Piece?], b: [Piece?], capacity: Capacity, position: Size) {
  require obeys_rule(a, capacity), obeys_rule(b, capacity), has_pieces_of(b, a)
  require every earlier in 0..position { slot_at(a, earlier) == slot_at(b, earlier) }
  claim if slot_at(a, position) is some(piece) {
    slot_at(b, position) is some(rival) and (rival == piece or rival.key < piece.key)
  }

  if slot_at(a, position) is not none and b.find(a[position]) is some(in_b) {
    if in_b < position { passed_only_betters(a, capacity, position, in_b) }
    if in_b > position { passed_only_betters(b, capacity, in_b, position) }
  }
}

// Each slot between a piece's home and its position has a piece with priority over it. That's also
// why a lookup may stop at an empty slot, or at a higher key.
pub proof fn passed_only_betters(
  slots: [Piece?],
  capacity: Capacity,
  position: Size,
  passed: Size,
) {
  require obeys_rule(slots, capacity), passed < position < slots.size
  claim if slots[position] is some(piece) and piece.key.home(capacity) <= passed {
    slots[passed] is some(holder) and holder.key < piece.key
  }

  if passed < position - 1
      and slots[position] is some(piece)
      and slots[position - 1] is some(ahead) {
    passed_only_betters(slots, capacity, position - 1, passed)
  }
}

pub proof fn has_same_pieces(slots: [Piece?]) {
  claim every piece: Piece { slots.has(piece) == pieces_in(slots).has(piece) }
}

proof fn first_is_in_place(
  before: [Piece?],
  stretch: [Piece?],
  moved: [Piece?],
  start: Count,
  edits: [Edit],
  capacity: Capacity,
) {
  require obeys_rule(before, capacity), is_stretch_of(stretch, before, start)
  require every change in edits { start <= change.key.home(capacity) }
  require is_edited(moved, stretch, edits), is_laid_out(moved, start, capacity)
  claim if slot_at(moved, 0) is some(first) {
    is_in_place(first.key, start, slot_at(before, start - 1)?.key, capacity)
  }

  if slot_at(moved, 0) is some(first) and first.key.home(capacity) < start {
    if stretch.find(first) is some(i) {
      passed_only_betters(before, capacity, start + i, start - 1)
    }
  }
}

proof fn splice_has_pieces(
  before: [Piece?],
  after: [Piece?],
  stretch: [Piece?],
  moved: [Piece?],
  start: Count,
  edits: [Edit],
  capacity: Capacity,
) {
  require obeys_rule(before, capacity), is_stretch_of(stretch, before, start)
  require stretch.size > 0, stretch[stretch.size - 1] is none
  require every change in edits { start <= change.key.home(capacity) < start + stretch.size }
  require is_spliced(after, before, start, start + stretch.size, moved),
    is_edited(moved, stretch, edits)
  claim is_edited(after, before, edits)

  // No edit is for a piece outside the stretch.
  end = start + stretch.size
  prove every i in end..before.size {
    if before[i] is some(piece) { piece.key.home(capacity) >= end }
  } by {
    passed_only_betters(before, capacity, i, end - 1)
  }
}

proof fn stretch_ascends(table: [Piece?], stretch: [Piece?], start: Count, capacity: Capacity) {
  require obeys_rule(table, capacity), is_stretch_of(stretch, table, start)
  claim ascending(pieces_in(stretch))

  if stretch.size > 0 {
    end = stretch.size - 1
    stretch_ascends(table, stretch[..end], start, capacity)
    if stretch[end] is some(last) {
      prove every i in 0..end {
        if stretch[i] is some(piece) { piece.key < last.key }
      } by {
        passed_only_betters(table, capacity, start + end, start + i)
      }
    }
  }
}

// Each piece of a run was in the stretch at or after the run's first slot, or comes from an edit
// that has an empty slot there.
proof fn run_fits(run: [Piece], stretch: [Piece?], start: Size, edits: [Edit], capacity: Capacity) {
  require run.size > 0,
    ascending(run),
    edits_ascend(edits),
    has_gaps_for(stretch, start, edits, capacity)
  require every i, slot in stretch {
    if slot is some(piece) { piece.key.home(capacity) <= start + i }
  }

  require every piece in run {
    stretch.has(piece) or edits.any(change => change.key == piece.key)
  }

  claim max(run[0].key.home(capacity), start) + run.size <= start + stretch.size

  offset = max(run[0].key.home(capacity), start) - start
  earlier = edits.find_where(change => change.key.home(capacity) >= start + offset) else edits.size
  prove gap_count(stretch[..offset]) <= earlier by {
    if earlier < edits.size {
      gaps_add_up(stretch[..edits[earlier].key.home(capacity) - start], offset)
    }

    gaps_add_up(stretch, offset)
  }

  kept = keys_in(stretch[offset..])
  added = edits[earlier..].map(change => change.key)
  prove every piece in run { piece.key.home(capacity) >= run[0].key.home(capacity) }

  pigeonhole(run, piece => piece.key, kept + added)
}

spec fn keys_in(slots: [Piece?]) -> [PieceKey] {
  claim result.size == slots.size - gap_count(slots)
  claim every slot in slots {
    if slot is some(piece) { result.has(piece.key) }
  }

  last = slots.last() else return []
  keys_in(slots[..slots.size - 1]) + if last is some(piece) { [piece.key] } else { [] }
}

proof fn gaps_add_up(slots: [Piece?], at: Int) {
  require 0 <= at <= slots.size
  claim gap_count(slots) == gap_count(slots[..at]) + gap_count(slots[at..])
}

pub proof fn table_ascends(table: [Piece?], capacity: Capacity) {
  require obeys_rule(table, capacity)
  claim slots_ascend(table)

  prove every j in 0..table.size {
    every i in 0..j {
      if table[i] is some(first) and table[j] is some(second) { first.key < second.key }
    }
  } by {
    passed_only_betters(table, capacity, j, i)
  }
}

pub spec fn slots_ascend(slots: [Piece?]) -> Bool {
  every j in 0..slots.size {
    every i in 0..j {
      if slots[i] is some(first) and slots[j] is some(second) { first.key < second.key }
    }
  }
}
