// The slots of a docket file, which are read a page at a time. This only reads the file: writes go
// to a journal, so reads don't see them.

import io
import ./file_format { Damage, Header, decode_slot, encode_slot }
import ./journal
import ./placement { Count, Piece }

// `page` has the bytes of the slots from `page_start` up to `page_end`, which were read last.
pub type SlotFile {
  file: read io.File,
  pub readonly header: Header,
  page: List<u8> = [],
  page_start: Size = 0,
  page_end: Size = 0,
}

pub fn SlotFile.new(file: io.File, header: Header) -> SlotFile { SlotFile { file, header } }

// Slots past the end of the table count as empty.
pub fn SlotFile.read(edit self, position: Size) -> Piece? {
  if position >= @header.slot_count { return none }
  @turn_to(position)
  decode_slot(@bytes_of(position), position)
}

pub fn SlotFile.write(edit self, position: Count, content: Piece?, edit writer: journal.Writer) {
  var slot = List.filled(@header.settings.slot_size, u8(0))
  encode_slot(edit slot, position, content)
  writer.patch(@header.settings.slot_offset(position), slot)
}

fn SlotFile.bytes_of(self, position: Count) -> [u8] {
  require @page_start <= position < @page_end

  start = (position - @page_start) * @header.settings.slot_size
  @page[start..start + @header.settings.slot_size]
}

// Loads the page that has this slot.
fn SlotFile.turn_to(edit self, position: Count) {
  if @page_start <= position < @page_end { return }

  settings = @header.settings
  (start, end) = @header.page_bounds(position / settings.slots_per_page())
  @page = @file.read_exact(settings.slot_offset(start), (end - start) * settings.slot_size)
    else fail Damage.wrong_size
  (@page_start, @page_end) = (start, end)
}
