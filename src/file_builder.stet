// Makes the bytes of a new docket file, from its first slot to its last. It's only given pieces, so
// nothing else of a file that they came from can show in it.

import ./digest_tree { digest_of, page_digest }
import ./file_format {
  Header, Settings, block_size, digest_size, encode_slot, mark_size, stored_checksum,
}
import ./placement { Capacity, Count, Piece, obeys_rule, slot_at }

// `bytes` has those that haven't been taken yet. They leave out the header, which is known last.
pub type FileBuilder {
  pub readonly header: Header,  // its number of slots is those so far
  pub readonly capacity: Capacity,
  pub readonly bytes: List<u8> = [],
  checksums: List<u32> = [],                                     // of the page that's being filled
  digests: List<u8> = [],                                        // of the pages before it
  pub readonly table: ProofOnly<List<Piece?>> = proof_only([]),  // what the slots so far hold
}
  claim @table.size == @header.slot_count and @capacity == @header.capacity()

pub fn FileBuilder.new(settings: Settings, record_count: Count, piece_count: Count) -> FileBuilder {
  header = Header { settings, record_count, piece_count, slot_count: 0 }
  FileBuilder { header, capacity: header.capacity() }
}

// Pieces have to come in key order.
pub fn FileBuilder.add(edit self, take piece: Piece) {
  claim every other: Piece {
    @table.has(other) == ((old @table).has(other) or other == old piece)
  }

  claim if (old self).is_laid_out() and every other: Piece {
    if (old @table).has(other) { other.key < (old piece).key }
  } {
    @is_laid_out()
  }

  @add_blanks(piece.key.home(@capacity))
  @add_slot(piece)
}

pub fn FileBuilder.take_bytes(edit self) -> List<u8> { replace(edit @bytes, []) }

// Adds the rest of the slots and the tree, and completes the header.
pub fn FileBuilder.finish(edit self) {
  claim every piece: Piece { @table.has(piece) == (old @table).has(piece) }
  claim if (old self).is_laid_out() { placement.is_canonical(@table, @capacity) }

  @add_blanks(@capacity)
  if not @checksums.is_empty() { @end_page() }

  for _ in @header.levels() {
    @bytes.extend(@digests)
    var above = List<u8>()
    for block in @digests.chunks(block_size * digest_size) { above.put_le64(digest_of(block)) }
    @digests = above
  }

  @header.root = @digests.load_le64(0)
}

fn FileBuilder.add_blanks(edit self, end: Size) {
  claim @table.size == max((old @table).size, end) and is_padded(@table, old @table)

  while @header.slot_count < end { @add_slot(none) }
}

fn FileBuilder.add_slot(edit self, content: Piece?) {
  claim @table == old @table + [content]
  claim if file_format.is_well_keyed(content) {
    file_format.decode_slot(@bytes[(old @bytes).size..], (old @table).size) == content
  }

  start = @bytes.size
  @bytes.grow_by(@header.settings.slot_size, 0)
  encode_slot(edit @bytes[start..], @header.slot_count, content)
  @header.slot_count += 1
  @table = proof_only(@table + [content])
  @checksums.push(stored_checksum(@bytes[start..]))
  if @checksums.size == @header.settings.slots_per_page() { @end_page() }
}

fn FileBuilder.end_page(edit self) {
  @digests.put_le64(page_digest(@checksums.size, i => @checksums[i]))
  @checksums.clear()
}

// Returns the bytes of a file that has no records.
pub fn empty_file(settings: Settings) -> List<u8> {
  var builder = FileBuilder(settings, 0, 0)
  builder.finish()
  concat([builder.header.encode(), [0; mark_size], builder.bytes])
}

// Whether the slots so far obey the placement rule, and end with their last piece.
pub spec fn FileBuilder.is_laid_out(self) -> Bool {
  obeys_rule(@table, @capacity) and (@table.is_empty() or @table[@table.size - 1] is not none)
}

spec fn is_padded(table: [Piece?], earlier: [Piece?]) -> Bool {
  table.size >= earlier.size and every i in 0..table.size { table[i] == slot_at(earlier, i) }
}
