// Makes a copy of some of a docket's records, in a new file or over an earlier copy.

part of docket

pub type Destination =
  | new_file(NewName)
  | first_refresh(NewName, source: Path)  // a new file, if the original still has the name `source`
  | earlier_copy(Docket)                  // which is open to change

// Why the copy at `path` wasn't made or replaced, or may not have been.
pub data TargetError { path: Path, cause: Cause }

pub type Cause =
  | is_original
  | has_sealed_record
  | removed
  | damage(Damage)
  | journal(journal.Problem)
  | io(io.Error)

pub TargetError is Shown {
  fn text(self) -> Text {
    match @cause {
      :is_original => "{@path}: it's the docket that's being exported"
      :has_sealed_record => "{@path}: it has a sealed record, so it isn't a public copy"
      :removed => "{@path}: it was removed or replaced while the copy was being written"
      :damage(damage) => "{@path}: {damage}"
      :journal(problem) => "{@path}: {problem}"
      :io(e) if e.path == "{@path}" => e.unquoted()
      :io(e) => "{@path}: {e.unquoted()}"  // It's about a link's target, or the journal.
    }
  }
}

// Checks the file, and copies the selected records. The bytes are the same for any destination.
pub fn Docket.copy_to(self, take destination: Destination, selection: Selection) {
  claim before io.create_new(_, _) { Scan.next returned none }
  claim before journal.commit_keeping_readers(_, _, _) { Scan.next returned none }

  // However early it stops, no piece of a record that wasn't asked for has gone into the copy.
  claim before FileBuilder.add(_, piece) {
    every table: List<Piece?> {
      every contents: Filed {
        if reads_match(table) and describes(@header, table, contents) {
          is_asked_for(contents.get(piece.key.record), selection)
        }
      }
    }
  }

  // The file's own bytes are only copied if all of its records were asked for.
  claim before io.File.read_with(_, _, _, _) {
    every table: List<Piece?> {
      every contents: Filed {
        if reads_match(table) and describes(@header, table, contents) {
          every id: RecordId {
            if contents.has(id) { is_asked_for(contents.get(id), selection) }
          }
        }
      }
    }
  }

  // Otherwise the copy is built from nothing but those that were, and has them all.
  claim before HashTable.copy_records(_, ids, builder, _) {
    builder.table.is_empty() and every table: List<Piece?> {
      every contents: Filed {
        if reads_match(table) and describes(@header, table, contents) {
          every id: RecordId { ids.has(id) == is_asked_for(contents.get(id), selection) }
        }
      }
    }
  }

  chosen = @choose(selection)
  match destination {
    :new_file(name) => @create_copy(name, file => @fill_new(file, chosen))
    :first_refresh(name, source) => @create_copy(name, file => {
      names.confirm_name(@file, source)
      @fill_new(file, chosen)
    })
    :earlier_copy(target) => @write_over(target, chosen)
  }
}

// Makes and locks a file that has this docket's permissions, and removes it again if `fill` fails.
// A kill may leave part of a copy there, which no command accepts. An atomic save would leave that
// part in a hidden file, where a record could outlive its withdrawal unnoticed.
fn Docket.create_copy<E>(self, name: NewName, fill: fn(io.File) fails E) {
  file = io.create_new(name.path, replacing: @path)
  {
    turns.hold_new(file, name.path)
    fill(file)
    file.sync()
    io.sync_parent(name.path)
  } catch failure {
    if names.is_removed(file) { fail TargetError { path: name.path, cause: :removed } }
    if names.is_directly_at(file, name.path) { io.remove(name.path) }
    fail failure
  }
}

fn Docket.fill_new(self, file: io.File, chosen: Chosen) {
  if chosen.is_everything and @view is :settled {
    @file.read_with(chunk => file.add(chunk))
  } else {
    // The header comes last, so that no part of a copy passes for a docket with fewer records.
    header = @build_copy(chosen, (offset, bytes) => file.write_at(offset, bytes))
    file.write_at(0, header.encode())
  }
}

fn Docket.write_over(self, target: Docket, chosen: Chosen) {
  journal.commit_keeping_readers(target.file, target.path, (edit writer) => {
    @build_copy(chosen, (offset, bytes) => writer.patch_run(offset, bytes))
  })
}

// The records that a copy is to have.
data Chosen { ids: List<RecordId> = [], piece_count: Count = 0, is_everything: Bool = true }

// This checks the whole file, and not just the records that it chooses.
fn Docket.choose(self, selection: Selection) -> Chosen {
  claim every table: List<Piece?> {
    every contents: Filed {
      if succeeds and reads_match(table) and describes(@header, table, contents) {
        every id: RecordId {
          is_chosen_correctly(result, id, contents.has(id), contents, selection)
        }
      }
    }
  }

  var chosen = Chosen {}, scan = Scan(@image(), @header)
  while scan.next() is some(found) {
    invariant every table: List<Piece?> {
      every contents: Filed {
        if reads_match(table) and describes(@header, table, contents) {
          scan.is_over(table, contents) and every id: RecordId {
            is_chosen_correctly(
              chosen,
              id,
              begins_before(table, scan.walk.position, id),
              contents,
              selection,
            )
          }
        }
      }
    }

    if selection.has(found.record) {
      chosen.ids.push(found.id)
      chosen.piece_count += found.piece_count
    } else {
      chosen.is_everything = false
    }
  }

  prove every table: List<Piece?> {
    every contents: Filed {
      if describes(@header, table, contents) {
        every id: RecordId { begins_before(table, table.size, id) == contents.has(id) }
      }
    }
  } by {
    records_begin_in_table(table, contents, @header.settings)
  }

  chosen
}

// Passes on all that follows a copy's header, in order, each part with its offset in the file.
// Returns the header.
fn Docket.build_copy(self, chosen: Chosen, write_at: fn(Int, [u8]) fails io.Error) -> Header {
  var pieces = HashTable(@image(), @header), offset = file_format.header_size
  var builder = FileBuilder(@header.settings, chosen.ids.size, chosen.piece_count)
  pieces.copy_records(Set.of(chosen.ids), edit builder, bytes => {
    write_at(offset, bytes)
    offset += bytes.size
  })

  builder.header
}
