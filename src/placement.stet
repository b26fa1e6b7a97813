// Decides how large the table is, and which slot each piece belongs in.
//
// A piece's hash picks its home slot. When two pieces want one slot, the lower key has priority and
// the other moves on to the next. Homes rise with keys, so the table is always in key order.
// Nothing wraps around: pieces that are pushed past the last home make the table longer.

part placement_proofs

pub const min_capacity = 16

// A number of records, pieces or slots. With more, the largest slots would run out of file offsets.
pub type Count = Int where 0 <= it <= 1 << 44

// The number of home slots.
pub type Capacity = Int where 1 <= it <= 1 << 45

pub data RecordId { high: u64, low: u64 }
pub RecordId is Ordered

// Names one piece of one record. Keys compare field by field, and the lower one has priority.
pub data PieceKey { hash: u64, record: RecordId, number: Size }
pub PieceKey is Ordered

pub data Piece { key: PieceKey, payload: List<u8> }

// Stores a payload under a key, or removes the key's piece if there's no payload.
pub data Edit { key: PieceKey, payload: List<u8>? }

// Edits in key order, no two of which have one key.
pub type Edits { pub readonly list: List<Edit> }
  claim edits_ascend(@list)

pub fn Edits.new(take list: List<Edit>) -> Edits {
  proved require list.all_distinct(change => change.key)
  claim is_permutation(result.list, old list)

  list.sort_by(change => change.key)
  Edits { list }
}

// Returns the smallest power of two that's at most three quarters full. Growing and shrinking share
// their thresholds, since any slack between them would show that the table was once larger.
pub fn capacity_for(piece_count: Count) -> Capacity {
  claim result >= 16 and result.is_power_of_two() and 4 * piece_count <= 3 * result
  claim result == 16 or 4 * piece_count > 3 * (result / 2)

  var capacity: Capacity = min_capacity
  while 4 * piece_count > 3 * capacity { capacity *= 2 }
  capacity
}

pub fn PieceKey.home(self, capacity: Capacity) -> Size { Size(@hash.mul_high(u64(capacity))) }

// The placement rule: a piece is at its home, or else has been pushed on by the piece in the slot
// before it, which has priority. `previous` is the key in that slot.
pub fn is_in_place(key: PieceKey, position: Size, previous: PieceKey?, capacity: Capacity) -> Bool {
  home = key.home(capacity)
  home == position or (home < position and previous is some(ahead) and ahead < key)
}

// Applies edits to pieces. Both are in key order, and so is the result.
pub fn merge(pieces: [Piece], edits: [Edit]) -> List<Piece> {
  spec in_order = ascending(pieces) and edits_ascend(edits)
  claim if in_order { ascending(result) }
  claim if in_order {
    every piece: Piece {
      result.has(piece) == remains(piece, pieces.has(piece), edits)
    }
  }

  var merged = List<Piece>(), next: Size = 0
  for done, change in edits {
    invariant if in_order { is_merged_to(merged, pieces, next, edits, done) }

    while next < pieces.size and pieces[next].key < change.key {
      invariant if in_order { is_merged_to(merged, pieces, next, edits, done) }

      merged.push(pieces[next])
      next += 1
    }

    if next < pieces.size and pieces[next].key == change.key { next += 1 }
    if change.payload is some(payload) { merged.push(Piece { key: change.key, payload }) }
  }

  merged.extend(pieces[next..])
  merged
}

// Returns the slots from `start` on that hold these pieces, which are in key order. The result ends
// with the last piece.
pub fn lay_out(take pieces: List<Piece>, start: Count, capacity: Capacity) -> List<Piece?> {
  claim pieces_in(result) == old pieces
  claim if ascending(old pieces) { is_laid_out(result, start, capacity) }
  claim result.is_empty() or result[result.size - 1] is not none
  claim result.is_empty() or any first in 0..(old pieces).size {
    is_last_run(old pieces, first, start, start + result.size, capacity)
  }

  var slots = List<Piece?>()
  spec var run_start = 0
  for done, piece in take pieces {
    invariant done == 0
      or is_last_run((old pieces)[..done], run_start, start, start + slots.size, capacity)
    invariant pieces_in(slots) == (old pieces)[..done]
    invariant if done == 0 {
      slots.is_empty()
    } else {
      slot_at(slots, slots.size - 1) == (old pieces)[done - 1]
    }

    home = piece.key.home(capacity)
    spec run_start = if start + slots.size < home { done } else { run_start }
    if start + slots.size < home { slots.grow_to(home - start, none) }
    prove pieces_in(slots) == (old pieces)[..done]
    slots.push(piece)
  }

  slots
}

// Returns what a stretch of slots at `start` holds after some edits, as far as its last piece.
pub fn shifted(stretch: [Piece?], start: Count, edits: [Edit], capacity: Capacity) -> List<Piece?> {
  lay_out(merge(pieces_in(stretch), edits), start, capacity)
}

fn pieces_in(slots: [Piece?]) -> List<Piece> { slots.filter_map(slot => slot) }
