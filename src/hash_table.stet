// The table of pieces in a docket file. This only reads the file: changes go to a journal.

part hash_table_proofs

import io
import ./file_builder { FileBuilder }
import ./file_format { Damage, Header }
import ./journal
import ./placement {
  Capacity, Count, Edit, Edits, Piece, PieceKey, RecordId, ascending, edits_ascend, gap_count,
  has_gaps_for, homes_precede_gaps, is_canonical, is_edited, is_in_place, is_stretch_of, lay_out,
  merge, obeys_rule, remains, shifted, slot_at,
}
import ./slot_file { SlotFile, Write, Writes, reads_match }

const homes_per_band = 1024
const output_size = 1 << 18  // bytes

pub type HashTable { pub readonly slots: SlotFile, pub readonly capacity: Capacity }

// A place in a walk through the slots, with the key in the slot before it.
pub data Walk { position: Size = 0, previous: PieceKey? = none }

pub fn HashTable.new(image: journal.Image, header: Header) -> HashTable {
  HashTable { slots: SlotFile(image, header), capacity: header.capacity() }
}

// Returns the payload that's stored under a key.
pub fn HashTable.find(edit self, key: PieceKey) -> List<u8>? {
  claim every table: List<Piece?> {
    if succeeds and reads_match(table) and obeys_rule(table, @capacity) {
      is_lookup(result, table, key)
    }
  }

  claim if fails { SlotFile.read failed _ } else { SlotFile.read never failed }

  var position = key.home(@capacity)
  loop {
    invariant every table: List<Piece?> {
      if reads_match(table) { has_passed(table, key, key.home(@capacity), position) }
    }

    prove every table: List<Piece?> {
      if reads_match(table) and obeys_rule(table, @capacity) { stops_rightly(table, key, position) }
    } by {
      lookup_may_stop(table, key, position, @capacity)
    }

    piece = try @slots.read(position)
    if piece.key == key { return piece.payload }
    if piece.key > key { return none }
    position += 1
  }
}

// Returns a walk's next piece, in key order, and checks every slot on the way.
pub fn HashTable.next_piece(edit self, edit walk: Walk) -> Piece? {
  claim if succeeds { SlotFile.read never failed }
  claim every table: List<Piece?> {
    if succeeds
        and reads_match(table)
        and old walk.position <= table.size == @slots.header.slot_count {
      is_next_piece(result, table, old walk.position, walk.position)
    }
  }

  while walk.position < @slots.header.slot_count {
    invariant old walk.position <= walk.position <= max(old walk.position, @slots.header.slot_count)
    invariant every table: List<Piece?> {
      if reads_match(table) {
        every i in old walk.position..walk.position { slot_at(table, i) is none }
      }
    }

    if @step(edit walk) is some(piece) { return piece }
  }

  // Only a piece can make the table longer than its capacity.
  if @slots.header.slot_count > @capacity and walk.previous is none { fail Damage.wrong_counts }
  none
}

// Builds a file with the pieces of just these records, and passes its bytes on as they mount up.
pub fn HashTable.copy_records(
  edit self,
  ids: Set<RecordId>,
  edit builder: FileBuilder,
  output: fn([u8]) fails io.Error,
) {
  // Its table is the one arrangement of those pieces, as if there had never been any others.
  claim every table: List<Piece?> {
    if succeeds
        and reads_match(table)
        and (old self).is_over(table)
        and (old builder).table.is_empty() {
      is_canonical(builder.table, builder.header.capacity()) and has_just(builder.table, table, ids)
    }
  }

  var walk = Walk {}
  while walk.position < @slots.header.slot_count {
    invariant every table: List<Piece?> {
      if reads_match(table) and (old self).is_over(table) and (old builder).table.is_empty() {
        builder.is_laid_out() and has_just(builder.table, table[..walk.position], ids)
      }
    }

    prove every table: List<Piece?> {
      if (old self).is_over(table) { placement.slots_ascend(table) }
    } by {
      placement.table_ascends(table, @capacity)
    }

    if @step(edit walk) is some(piece) and ids.has(piece.key.record) { builder.add(piece) }
    if builder.bytes.size >= output_size { output(builder.take_bytes()) }
  }

  builder.finish()
  output(builder.take_bytes())
}

// Makes edits by shifting the pieces around them. Only the slots that change are written. Returns
// the new number of slots.
pub fn HashTable.shift(edit self, edits: Edits, edit writer: journal.Writer) -> Count {
  // The writes leave the one arrangement, at the right length, of just the right pieces.
  claim every table: List<Piece?> {
    if succeeds and reads_match(table) and (old self).is_over(table) {
      is_outcome(@slots.writes, result, table, edits.list, @capacity)
    }
  }

  var rest = edits.list[..], slot_count = @slots.header.slot_count
  spec var reached = 0  // where the last stretch ended
  while rest.first() is some(first) {
    invariant rest.size <= edits.list.size
      and rest == edits.list[edits.list.size - rest.size..]
      and edits_ascend(rest)
    invariant every change in rest { change.key.home(@capacity) >= reached }
    invariant every position: Size {
      if (old @slots.writes).is_empty() and @slots.writes.has(position) { position < reached }
    }

    invariant slot_count == @slots.header.slot_count or reached >= @slots.header.slot_count
    invariant every table: List<Piece?> {
      if reads_match(table) and (old self).is_over(table) {
        is_outcome(
          @slots.writes,
          slot_count,
          table,
          edits.list[..edits.list.size - rest.size],
          @capacity,
        )
      }
    }

    start = first.key.home(@capacity)
    (before, due) = @read_stretch(start, rest)
    after = shifted(before, start, rest[..due], @capacity)
    if after.size > before.size { panic("a stretch has an empty slot for each of its edits") }
    if start + before.size >= @slots.header.slot_count {
      slot_count = max(start + after.size, @capacity)
    }

    spec earlier = @slots.writes
    @write_differences(start, before[..min(before.size, slot_count - start)], after, edit writer)
    prove every table: List<Piece?> {
      if reads_match(table) and (old self).is_over(table) {
        is_outcome(
          @slots.writes,
          slot_count,
          table,
          edits.list[..edits.list.size - rest.size + due],
          @capacity,
        )
      }
    } by {
      shift_step(
        table,
        earlier,
        @slots.writes,
        slot_count,
        before,
        after,
        start,
        edits.list[..edits.list.size - rest.size],
        rest[..due],
        @capacity,
      )
      prove edits.list[..edits.list.size - rest.size] + rest[..due]
        == edits.list[..edits.list.size - rest.size + due]
    }

    spec reached = start + before.size
    rest = rest[due..]
  }

  slot_count
}

// Writes the slots that differ. Those past the end of `after` are to be empty.
fn HashTable.write_differences(
  edit self,
  start: Count,
  before: [Piece?],
  after: [Piece?],
  edit writer: journal.Writer,
) {
  claim if succeeds {
    has_differences(@slots.writes, old @slots.writes, start, before, after)
  }

  for i, was in before {
    content = if i < after.size { after[i] } else { none }
    if content != was { @slots.write(start + i, content, edit writer) }
  }
}

// Reads the slots from `start` as far as edits there could move a piece, and returns them with the
// number of edits whose homes are among them. A new piece pushes others on until it has used up one
// empty slot, and a removal pulls them back only from before the next one.
fn HashTable.read_stretch(edit self, start: Count, edits: [Edit]) -> (List<Piece?>, Size) {
  proved require edits_ascend(edits), edits.size > 0, start == edits[0].key.home(@capacity)
  claim if succeeds {
    (slots, due) = result
    0 < due <= edits.size
      and slots.size > 0
      and slots[slots.size - 1] is none
      and has_gaps_for(slots, start, edits[..due], @capacity)
      and every change in edits[due..] { change.key.home(@capacity) >= start + slots.size }
  }

  claim every table: List<Piece?> {
    if succeeds and reads_match(table) { is_stretch_of(result.0, table, start) }
  }

  // So it reads far enough: what the edits make of these slots fits in them.
  claim every table: List<Piece?> {
    if succeeds and reads_match(table) and obeys_rule(table, @capacity) {
      if shifted(result.0, start, edits[..result.1], @capacity) returns after {
        after.size <= result.0.size
      }
    }
  } by {
    placement.stretch_has_room(table, result.0, start, edits[..result.1], @capacity)
  }

  previous = if start > 0 { @slots.read(start - 1)?.key } else { none }
  var walk = Walk { position: start, previous }, slots = List<Piece?>(), due = 0, empty_count = 0
  loop {
    invariant walk.position == start + slots.size and empty_count == gap_count(slots)
    invariant 0 <= due <= edits.size and (empty_count < due or (slots.is_empty() and due == 0))
    invariant homes_precede_gaps(slots, start, edits[..due], @capacity)
    invariant every change in edits[due..] { change.key.home(@capacity) >= walk.position }
    invariant every table: List<Piece?> {
      if reads_match(table) { is_stretch_of(slots, table, start) }
    }

    while due < edits.size and edits[due].key.home(@capacity) <= walk.position {
      invariant 0 <= due <= edits.size and (empty_count < due or (slots.is_empty() and due == 0))
      invariant homes_precede_gaps(slots, start, edits[..due], @capacity)
      invariant every change in edits[due..] { change.key.home(@capacity) >= walk.position }

      due += 1
    }

    content = @step(edit walk)
    if content is none { empty_count += 1 }
    slots.push(content)
    if empty_count == due { return (slots, due) }
  }
}

// Moves every piece to its place for a new capacity, and makes the edits on the way. Returns the
// new number of slots.
//
// Pieces keep their order at any capacity, so only one band of hashes is in memory at a time.
pub fn HashTable.resize(
  edit self,
  capacity: Capacity,
  edits: Edits,
  edit writer: journal.Writer,
) -> Count {
  claim every table: List<Piece?> {
    if succeeds and reads_match(table) and (old self).is_over(table) {
      is_outcome(@slots.writes, result, table, edits.list, capacity)
    }
  }

  band_count: Capacity = max(capacity, @capacity).ceil_div(homes_per_band)
  var walk = Walk {}, done: Size = 0, written: Size = 0
  for band in 0..band_count {
    invariant every i, change in edits.list { (change.key.home(band_count) < band) == (i < done) }
    invariant every table: List<Piece?> {
      if reads_match(table) and (old self).is_over(table) {
        is_band_start(table, walk.position, band, band_count)
          and has_bands(@slots.writes, written, table, edits.list, band, band_count, capacity)
      }
    }

    pieces = @read_band(edit walk, band, band_count)
    end = end_of_band(edits, band, band_count)
    run = lay_out(merge(pieces, edits.list[done..end]), written, capacity)

    spec earlier = @slots.writes
    @write_run(written, run, edit writer)
    prove every table: List<Piece?> {
      if reads_match(table) and (old self).is_over(table) {
        has_bands(
          @slots.writes,
          written + run.size,
          table,
          edits.list,
          band + 1,
          band_count,
          capacity,
        )
      }
    } by {
      band_is_edited(table, edits.list, done, end, pieces, band, band_count)
      resize_step(
        table,
        earlier,
        @slots.writes,
        written,
        merge(pieces, edits.list[done..end]),
        run,
        edits.list,
        band,
        band_count,
        capacity,
      )
    }

    (done, written) = (end, written + run.size)
  }

  spec filled = @slots.writes
  for position in written..capacity {
    invariant has_blanks(@slots.writes, filled, written, position)

    @slots.write(position, none, edit writer)
  }

  prove every table: List<Piece?> {
    if reads_match(table) and (old self).is_over(table) {
      is_outcome(@slots.writes, max(written, capacity), table, edits.list, capacity)
    }
  } by {
    resize_ends(table, filled, @slots.writes, written, edits.list, band_count, capacity)
  }

  max(written, capacity)
}

// Walks past the pieces of one band, and returns them.
fn HashTable.read_band(
  edit self,
  edit walk: Walk,
  band: Size,
  band_count: Capacity,
) -> List<Piece> {
  claim every table: List<Piece?> {
    if succeeds
        and reads_match(table)
        and table.size == @slots.header.slot_count
        and obeys_rule(table, @capacity)
        and is_band_start(table, old walk.position, band, band_count) {
      is_band_start(table, walk.position, band + 1, band_count)
        and is_band(result, table, band, band_count)
    }
  } by {
    placement.table_ascends(table, @capacity)
  }

  var pieces = List<Piece>()
  while walk.position < @slots.header.slot_count {
    invariant walk.position >= old walk.position
    invariant every piece in pieces { piece.key.home(band_count) <= band }
    invariant every table: List<Piece?> {
      if reads_match(table)
          and table.size == @slots.header.slot_count
          and old walk.position <= table.size {
        walk.position <= table.size
          and lists_pieces(pieces, table[old walk.position..walk.position])
      }
    }

    var ahead = walk
    if @step(edit ahead) is some(piece) {
      if piece.key.home(band_count) > band { break }
      pieces.push(piece)
    }

    walk = ahead
  }

  pieces
}

// Returns how many edits are for this band or an earlier one.
fn end_of_band(edits: Edits, band: Size, band_count: Capacity) -> Size {
  claim result <= edits.list.size
  claim every i, change in edits.list { (change.key.home(band_count) <= band) == (i < result) }

  edits.list.partition_point(change => change.key.home(band_count) <= band)
}

fn HashTable.write_run(edit self, start: Size, run: [Piece?], edit writer: journal.Writer) {
  claim if succeeds { has_run(@slots.writes, old @slots.writes, start, run) }

  for i, content in run { @slots.write(start + i, content, edit writer) }
}

// Finishes a shift or a resize that leaves the file with this header. Returns the tree's new root.
pub fn HashTable.write_digests(edit self, header: Header, edit writer: journal.Writer) -> u64 {
  @slots.write_digests(header, edit writer)
}

// Reads a walk's next slot, and checks it against the placement rule.
fn HashTable.step(edit self, edit walk: Walk) -> Piece? {
  claim if succeeds { walk.position == old walk.position + 1 }
  claim every table: List<Piece?> {
    if succeeds and reads_match(table) { result == slot_at(table, old walk.position) }
  }

  content = @slots.read(walk.position)
  if content is some(piece)
      and not is_in_place(piece.key, walk.position, walk.previous, @capacity) {
    fail Damage.misplaced_piece(walk.position)
  }

  walk = Walk { position: walk.position + 1, previous: content?.key }
  content
}
