// Decides how large the table is, and which slot each piece belongs in.
//
// A piece's hash picks its home slot. When two pieces want one slot, the lower key has priority and
// the other moves on to the next. Homes rise with keys, so the table is always in key order.
// Nothing wraps around: pieces that are pushed past the last home make the table longer.

pub const min_capacity = 16

// A number of records, pieces or slots. With more, the largest slots would run out of file offsets.
pub type Count = Int where 0 <= it <= 1 << 44

// The number of home slots.
pub type Capacity = Int where 1 <= it <= 1 << 45

pub data RecordId { high: u64, low: u64 }
pub RecordId is Ordered

// Names one piece of one record. Keys compare field by field, and the lower one has priority.
pub data PieceKey { hash: u64, record: RecordId, number: Size }
pub PieceKey is Ordered

pub data Piece { key: PieceKey, payload: List<u8> }

// Stores a payload under a key, or removes the key's piece if there's no payload.
pub data Edit { key: PieceKey, payload: List<u8>? }

// Returns the smallest power of two that's at most three quarters full. Growing and shrinking share
// their thresholds, since any slack between them would show that the table was once larger.
pub fn capacity_for(piece_count: Count) -> Capacity {
  var capacity: Capacity = min_capacity
  while 4 * piece_count > 3 * capacity { capacity *= 2 }
  capacity
}

pub fn PieceKey.home(self, capacity: Capacity) -> Size { Size(@hash.mul_high(u64(capacity))) }

// The placement rule: a piece is at its home, or else has been pushed on by the piece in the slot
// before it, which has priority. `previous` is the key in that slot.
pub fn is_in_place(key: PieceKey, position: Size, previous: PieceKey?, capacity: Capacity) -> Bool {
  home = key.home(capacity)
  home == position or (home < position and previous is some(ahead) and ahead < key)
}

pub fn pieces_in(slots: [Piece?]) -> List<Piece> { slots.filter_map(slot => slot) }

// Applies edits to pieces. Both are in key order, and so is the result.
pub fn merge(pieces: [Piece], edits: [Edit]) -> List<Piece> {
  var merged = List<Piece>(), next: Size = 0
  for change in edits {
    while next < pieces.size and pieces[next].key < change.key {
      merged.push(pieces[next])
      next += 1
    }

    if next < pieces.size and pieces[next].key == change.key { next += 1 }
    if change.payload is some(payload) { merged.push(Piece { key: change.key, payload }) }
  }

  merged.extend(pieces[next..])
  merged
}

// Returns the slots from `start` on that hold these pieces, which are in key order. The result ends
// with the last piece.
pub fn lay_out(take pieces: List<Piece>, start: Size, capacity: Capacity) -> List<Piece?> {
  var slots = List<Piece?>()
  for piece in take pieces {
    home = piece.key.home(capacity)
    while start + slots.size < home { slots.push(none) }
    slots.push(piece)
  }

  slots
}
