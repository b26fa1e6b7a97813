// The slots of a docket file, which are read a page at a time. This only reads the file: writes go
// to a journal, so reads don't see them.

import io
import ./digest_tree { DigestTree, page_digest }
import ./file_format {
  Damage, Header, Settings, decode_slot, encode_slot, header_size, stored_checksum,
}
import ./journal { Image }
import ./placement { Count, Piece, slot_at }

// `page` has the bytes of the slots from `page_start` up to `page_end`, which were read last.
// `written` has the checksums of the slots that have been written, by their page.
pub type SlotFile {
  image: Image,
  pub readonly header: Header,
  tree: DigestTree,
  page: List<u8> = [],
  page_start: Size = 0,
  page_end: Size = 0,
  written: Map<Size, List<u32?>> = Map(),
  scratch: List<u8> = [],
  pub readonly writes: ProofOnly<Writes> = proof_only(Writes()),
}

// What has been written to each slot, for proofs.
pub type Writes = SpecMap<Size, Write>

pub data Write { content: Piece? }

pub fn SlotFile.new(image: Image, header: Header) -> SlotFile {
  SlotFile { image, header, tree: DigestTree(image, header) }
}

// Whether every slot that has been read so far was as this table has it. A proof can't know that a
// file stays as it is, so this is the condition of the claims about what's made of those slots.
pub spec fn reads_match(table: [Piece?]) -> Bool {
  every SlotFile.read(_, position) returned content { content == slot_at(table, position) }
}

// Slots past the end of the table count as empty.
pub fn SlotFile.read(edit self, position: Size) -> Piece? {
  claim @header == old @header
  claim if position >= @header.slot_count { succeeds and result is none }

  // It's the slot that the file has at that position, whether or not its page was loaded already.
  claim every contents: List<u8> {
    if succeeds
        and @image.runs.is_empty()
        and io.holds(@image.file.name, contents)
        and (old self).has_page_of(contents) {
      @has_page_of(contents)
        and if position < @header.slot_count {
          result == decode_slot(
            slots_in(contents, @header.settings, position, position + 1),
            position,
            @header.version,
          )
        }
    }
  }

  claim never uses files except [files.read]

  if position >= @header.slot_count { return none }
  @load_page_of(position)
  decode_slot(@bytes_of(position), position, @header.version)
}

pub fn SlotFile.write(edit self, position: Count, content: Piece?, edit writer: journal.Writer) {
  claim if succeeds {
    @writes == (old @writes).with_entry(position, Write { content })
  }

  // The journal gets a slot with that content, for that position.
  claim if succeeds { journal.Writer.patch returned _ }
  claim before journal.Writer.patch(_, offset, bytes) {
    offset == header_size + position * (old @header).settings.slot_size
      and bytes.size == (old @header).settings.slot_size
      and if file_format.is_well_keyed(content) { decode_slot(bytes, position) == content }
  }

  @writes = proof_only(@writes.with_entry(position, Write { content }))
  slot_size = @header.settings.slot_size
  if @scratch.size != slot_size { @scratch = List.filled(slot_size, 0) }
  encode_slot(edit @scratch, position, content)
  writer.patch(@header.settings.slot_offset(position), @scratch)

  per_page = @header.settings.slots_per_page()
  edit checksums = @written.get_or_insert_by(position / per_page, () => List.filled(per_page, none))
  checksums[position % per_page] = stored_checksum(@scratch)
}

// Follows the writes with the tree of a file that's to have this header. Returns its root.
pub fn SlotFile.write_digests(edit self, header: Header, edit writer: journal.Writer) -> u64 {
  var written = replace(edit @written, Map())
  if header.slot_count != @header.slot_count {
    // The last page may have lost slots, and had none written.
    per_page = header.settings.slots_per_page()
    _ = written.get_or_insert((header.slot_count - 1) / per_page, List.filled(per_page, none))
  }

  var digests = Map<Size, u64>()
  for page, fresh in take written {
    (start, end) = header.page_bounds(page)
    digests[page] = page_digest(end - start, i => fresh[i] else @checksum_at(start + i))
  }

  @tree.rewrite(header, digests, edit writer)
}

fn SlotFile.checksum_at(edit self, position: Count) -> u32 {
  @load_page_of(position)
  stored_checksum(@bytes_of(position))
}

spec fn SlotFile.has_page_of(self, contents: [u8]) -> Bool {
  @page_end <= @page_start
    or (header_size + @page_end * @header.settings.slot_size <= contents.size
      and @page == slots_in(contents, @header.settings, @page_start, @page_end))
}

spec fn slots_in(contents: [u8], settings: Settings, start: Size, end: Size) -> [u8] {
  contents[header_size + start * settings.slot_size..header_size + end * settings.slot_size]
}

fn SlotFile.bytes_of(self, position: Count) -> [u8] {
  require @page_start <= position < @page_end

  start = (position - @page_start) * @header.settings.slot_size
  @page[start..start + @header.settings.slot_size]
}

// Loads the page that has this slot, and checks that its checksums are the current ones.
fn SlotFile.load_page_of(edit self, position: Count) {
  if @page_start <= position < @page_end { return }

  settings = @header.settings
  number = position / settings.slots_per_page()
  (start, end) = @header.page_bounds(number)
  page = @image.read_exact(settings.slot_offset(start), (end - start) * settings.slot_size)
    else fail Damage.wrong_size

  digest = page_digest(end - start, i => stored_checksum(page[i * settings.slot_size..]))
  if @header.has_tree() and digest != @tree.digest_for(number) { fail Damage.mixed_states }
  (@page, @page_start, @page_end) = (page, start, end)
}
