// Refreshes a copy of a docket. That's a change to the copy, made through its journal like any
// other, so it takes turns with the commands that use the copy and leaves nothing beside it.

part of docket

// Gives `target`, which is open to change, the bytes that `copy_to` would give a new file.
fn Docket.copy_over(self, take target: Docket, selection: Selection) {
  chosen = @choose(selection)
  journal.commit(target.file, target.path, (edit writer) => {
    var offset = 0
    @build_copy(chosen, bytes => {
      // The header's place is left out, since the journal's mark is there.
      skipped = (file_format.header_size - offset).clamp(0, bytes.size)
      writer.patch_run(offset + skipped, bytes[skipped..])
      offset += bytes.size
    })
  })
}
