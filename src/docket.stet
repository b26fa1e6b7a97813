// The storage engine: a file of records whose bytes depend only on its settings and its records.

part docket_copy, docket_opening, docket_proofs, docket_refresh

import file_details
import io
import ./digest_tree { DigestTree }
import ./file_builder { FileBuilder }
import ./file_format { Damage, Header, Settings, current_version, piece_key }
import ./hash_table { HashTable, Walk, is_outcome, rewritten }
import ./journal { Image, View }
import ./meaning {
  Filed, describes, has_own_ids, holds, lookup_gives_payload, payloads_at, piece_total, value_in,
}
import ./names { NewName }
import ./placement { Count, Edit, Edits, Piece, PieceKey, RecordId }
import ./records { Record }
import ./selection { Kind, Selection }
import ./slot_file { SlotFile, Writes, reads_match }
import ./turns { Wait }

pub data Change { key: List<u8>, action: Action }

// `put` leaves a record's seal as it is. The last three need a record that's filed.
pub type Action = put(List<u8>) | put_sealed(List<u8>) | seal | unseal | withdraw

// Each case holds the key that it's about. Nobody knows of two keys with one id, but the second
// would be refused.
pub type Refusal = no_such_record(List<u8>) | id_is_taken(List<u8>)

// An open docket file. It holds the file's lock until it's dropped.
pub type Docket {
  file: io.File,
  path: Path,
  pub readonly header: Header,
  view: View = :settled,
  writes: ProofOnly<Writes> = proof_only(Writes()),  // the slots that the last `apply` wrote
}

// Fails if the name is taken.
pub fn create(name: NewName, settings: Settings) {
  var wait = Wait(name.path)
  wait.persist(limit => io.save_new(name.path, file_builder.empty_file(settings), limit))
}

fn Docket.image(self) -> Image { @view.image(@file) }

pub fn Docket.get(self, key: [u8]) -> List<u8>? {
  // It gives just what's filed under the key, and only fails if a slot can't be read.
  claim every table: List<Piece?> {
    every contents: Filed {
      if reads_match(table) and describes(@header, table, contents) and SlotFile.read never failed {
        succeeds and result == value_in(contents, key, @header.settings)
      }
    }
  }

  var pieces = HashTable(@image(), @header)
  record = try find_record(edit pieces, records.id_of(key, @header.settings))
  if record.key == key { record.value } else { none }
}

// Visits every record, in the order of their hashes. It fails, perhaps only at the end, unless the
// file is exactly the one that those records make.
pub fn Docket.each_record<E>(self, visit: fn(Record) fails E) {
  var scan = Scan(@image(), @header)
  while scan.next() is some(found) { visit(found.record) }
}

// A pass through a file's records. The whole file has been checked once `next` returns none.
type Scan {
  pieces: HashTable,
  lookups: HashTable,
  walk: Walk = Walk {},
  record_count: Int = 0,
  piece_count: Int = 0,
  pieces_in_records: Int = 0,
}

data Found { id: RecordId, record: Record, piece_count: Size }

fn Scan.new(image: Image, header: Header) -> Scan {
  Scan { pieces: HashTable(image, header), lookups: HashTable(image, header) }
}

fn Scan.next(edit self) -> Found? {
  claim if succeeds { SlotFile.read never failed }
  claim every table: List<Piece?> {
    every contents: Filed {
      if succeeds and reads_match(table) and (old self).is_over(table, contents) {
        @is_over(table, contents)
          and is_next_record(result, table, contents, old @walk.position, @walk.position)
      }
    }
  }

  header = @pieces.slots.header
  while @pieces.next_piece(edit @walk) is some(piece) {
    invariant every table: List<Piece?> {
      every contents: Filed {
        if reads_match(table) and (old self).is_over(table, contents) {
          @is_over(table, contents) and every id: RecordId {
            begins_before(table, @walk.position, id) == begins_before(table, old @walk.position, id)
          }
        }
      }
    }

    @piece_count += 1
    if piece.key.number > 0 { continue }

    record = read_record(edit @lookups, piece.key.record, piece.payload)
    piece_count = records.piece_count(piece.payload, header.settings)
    @record_count += 1
    @pieces_in_records += piece_count
    return Found { id: piece.key.record, record, piece_count }
  }

  if @pieces_in_records != @piece_count { fail Damage.bad_record }
  if @record_count != header.record_count or @piece_count != header.piece_count {
    fail Damage.wrong_counts
  }

  none
}

pub fn Docket.check(self) {
  @each_record(_ => {})
}

// Makes all of these changes, in order, or none of them. Open the docket again if this fails.
pub fn Docket.apply(edit self, changes: [Change]) {
  // If the file had just some records, its new header and the slots that are written give it just
  // those that the changes leave.
  claim every table: List<Piece?> {
    every contents: Filed {
      if succeeds and reads_match(table) and describes(old @header, table, contents) {
        is_applied(changes, contents, table, @writes, @header)
      }
    }
  }

  claim @header.settings == old @header.settings

  var pieces = HashTable(@image(), @header), header = @header
  plan = plan_changes(edit pieces, changes)
  spec planned = plan
  edits = Edits(take plan.edits)
  if not edits.list.is_empty() {
    header.record_count =
      Count.of(header.record_count + plan.added_records) else fail Damage.wrong_counts
    header.piece_count =
      Count.of(header.piece_count + plan.added_pieces) else fail Damage.wrong_counts
    commit_edits(@file, @path, edit pieces, edit header, edits)
  }

  @writes = pieces.slots.writes
  prove every table: List<Piece?> {
    every contents: Filed {
      if reads_match(table) and describes(@header, table, contents) {
        is_applied(changes, contents, table, @writes, header)
      }
    }
  } by {
    plan_is_carried_out(planned, edits.list, @header, header, table, @writes, contents, changes)
  }

  @header = header
}

fn commit_edits(
  file: io.File,
  path: Path,
  edit pieces: HashTable,
  edit header: Header,
  edits: Edits,
) {
  claim header == Header { ..old header, slot_count: header.slot_count, root: header.root }
  claim every table: List<Piece?> {
    if succeeds and reads_match(table) and (old pieces).is_over(table) {
      is_outcome(pieces.slots.writes, header.slot_count, table, edits.list, (old header).capacity())
    }
  }

  journal.commit(
    file,
    path,
    (edit writer) => write_edits(edit pieces, edit header, edits, edit writer),
  )
}

// `header` has the new counts of records and pieces. This fills in the rest, and returns it.
fn write_edits(
  edit pieces: HashTable,
  edit header: Header,
  edits: Edits,
  edit writer: journal.Writer,
) -> Header {
  claim header == Header { ..old header, slot_count: header.slot_count, root: header.root }
  claim if succeeds { result == header }
  claim every table: List<Piece?> {
    if succeeds and reads_match(table) and (old pieces).is_over(table) {
      is_outcome(pieces.slots.writes, header.slot_count, table, edits.list, (old header).capacity())
    }
  }

  // A file of an earlier version needs every slot written, for its checksum and the tree.
  header.slot_count = if header.capacity() == pieces.capacity and pieces.slots.header.is_current() {
    pieces.shift(edits, edit writer)
  } else {
    pieces.resize(header.capacity(), edits, edit writer)
  }

  header.root = pieces.write_digests(header, edit writer)
  header
}

// What some changes do to the table. The counts are negative if it loses more than it gains.
data Plan { edits: List<Edit> = [], added_records: Int = 0, added_pieces: Int = 0 }

// Refers to a change, by the key of its record's first piece and then its index in the batch.
type ChangeRef = (PieceKey, Size)

fn plan_changes(edit pieces: HashTable, changes: [Change]) -> Plan {
  claim if succeeds { SlotFile.read never failed }
  claim if succeeds { result.edits.all_distinct(change => change.key) }
  claim every table: List<Piece?> {
    every contents: Filed {
      settings = pieces.slots.header.settings
      if succeeds and reads_from(pieces, table, contents) {
        is_plan(result, contents, updated(contents, changes, settings), settings)
          and keys_are_apart(contents, changes, settings)
      }
    }
  }

  settings = pieces.slots.header.settings
  order = in_file_order(changes, settings)
  var plan = Plan {}, start: Size = 0
  spec var done = List<RecordId>()
  while start < order.size {
    invariant every change in plan.edits {
      every i in start..order.size { change.key.record != order[i].0.record }
    }

    invariant lists_records(done, order[..start])
    invariant every table: List<Piece?> {
      every contents: Filed {
        if reads_from(pieces, table, contents) {
          is_plan(plan, contents, partly_updated(contents, changes, done, settings), settings)
            and every i in 0..start { is_apart(changes[order[i].1], contents, changes, settings) }
        }
      }
    }

    end = end_of_record(order, start)
    id = order[start].0.record
    key = changes[order[end - 1].1].key[..]
    stored = find_record(edit pieces, id)
    before = payloads_for(stored, settings)
    final = change_record(order[start..end], changes, key, stored)

    spec earlier = plan
    plan.replace_record(id, before, payloads_for(final, settings))

    prove every table: List<Piece?> {
      every contents: Filed {
        if reads_from(pieces, table, contents) {
          is_plan(
            plan,
            contents,
            partly_updated(contents, changes, done + [id], settings),
            settings,
          ) and every i in start..end { is_apart(changes[order[i].1], contents, changes, settings) }
        }
      }
    } by {
      group_gives_record(contents, order, start, end, changes, settings)
      plan_grows(plan, earlier, contents, changes, done, id, settings)
      group_is_apart(contents, order, start, end, changes, key, settings)
    }

    spec done = done + [id]
    start = end
  }

  prove every table: List<Piece?> {
    every contents: Filed {
      if reads_from(pieces, table, contents) {
        is_plan(plan, contents, updated(contents, changes, settings), settings)
      }
    }
  } by {
    plan_is_whole(plan, contents, done, order, changes, settings)
  }

  plan
}

fn payloads_for(record: Record?, settings: Settings) -> List<List<u8>> {
  if record is some(filed) { records.divide(filed, settings) } else { [] }
}

// Returns what one record's changes leave of it. Refuses them unless all are for this key.
fn change_record(refs: [ChangeRef], changes: [Change], key: [u8], take stored: Record?) -> Record? {
  claim if succeeds {
    (every ref in refs { ref.1 < changes.size and changes[ref.1].key == key })
      and (if old stored is some(record) { record.key == key })
      and result == after_group(old stored, refs, changes)
  }

  if stored is some(record) and record.key != key { fail Refusal.id_is_taken(key) }

  for (_, index) in refs {
    change = changes[index]
    if change.key != key { fail Refusal.id_is_taken(change.key) }
    change.make(edit stored)
  }

  stored
}

fn Change.make(self, edit record: Record?) {
  claim fails == (old record is none and @action is :seal | :unseal | :withdraw)
  claim if succeeds { record == after_change(old record, self) }

  match @action {
    :put(value) => record = Record { key: @key, value, is_sealed: record?.is_sealed else false }
    :put_sealed(value) => record = Record { key: @key, value, is_sealed: true }
    :seal | :unseal => {
      edit filed = record else fail Refusal.no_such_record(@key)
      filed.is_sealed = @action is :seal
    }
    :withdraw => _ = record.take() else fail Refusal.no_such_record(@key)
  }
}

// Sorting brings each record's changes together, and has the lookups go through the file in order.
fn in_file_order(changes: [Change], settings: Settings) -> List<ChangeRef> {
  claim is_grouped(result)
  claim refers_to_each_change(result, changes, settings)

  var order: List<ChangeRef> = List.filled_by(changes.size, index => {
    (piece_key(records.id_of(changes[index].key, settings), 0), index)
  })

  order.sort()
  order
}

// Returns where the changes to the record at `start` end.
fn end_of_record(order: [ChangeRef], start: Size) -> Size {
  require start < order.size
  proved require is_grouped(order), is_boundary(order, start)
  claim is_group(order, start, result) and is_boundary(order, result)

  var end = start + 1
  while end < order.size and order[end].0 == order[start].0 { end += 1 }
  end
}

// Takes a record's payloads before and after a change. An absent record has none.
fn Plan.replace_record(edit self, id: RecordId, before: [List<u8>], take after: List<List<u8>>) {
  proved require @edits.all_distinct(change => change.key),
    every change in @edits { change.key.record != id }
  claim @edits.all_distinct(change => change.key)
  claim every change in @edits { change.key.record == id or (old @edits).has(change) }
  claim adds_record(self, old self, id, before, old after)

  @added_records += Int(not after.is_empty()) - Int(not before.is_empty())
  @added_pieces += after.size - before.size

  for number in after.size..before.size {
    invariant @edits.all_distinct(change => change.key)
    invariant has_edits(@edits, old @edits, id, before, after, 0, number)

    @edits.push(Edit { key: piece_key(id, number), payload: none })
  }

  for number, payload in take after {
    invariant @edits.size
        >= old @edits.size + max(before.size - (old after).size, number - before.size)
      and @edits.size >= old @edits.size
    invariant has_edits(@edits, old @edits, id, before, old after, number, before.size)

    if number < before.size and before[number] == payload { continue }
    @edits.push(Edit { key: piece_key(id, number), payload })
  }
}

fn find_record(edit pieces: HashTable, id: RecordId) -> Record? {
  claim if succeeds { SlotFile.read never failed }
  claim every table: List<Piece?> {
    every contents: Filed {
      if reads_from(pieces, table, contents) { succeeds and result == contents.get(id) }
    }
  }

  first_payload = try find_payload(edit pieces, id, 0)
  read_record(edit pieces, id, first_payload)
}

fn read_record(edit pieces: HashTable, id: RecordId, first_payload: [u8]) -> Record {
  claim if succeeds { SlotFile.read never failed }
  claim every table: List<Piece?> {
    every contents: Filed {
      if reads_from(pieces, table, contents)
          and payloads_at(contents, id, pieces.slots.header.settings).get(0) == first_payload {
        succeeds and contents.get(id) == result
      }
    }
  }

  settings = pieces.slots.header.settings
  var payloads: List<List<u8>> = [first_payload]
  for number in 1..records.piece_count(first_payload, settings) {
    invariant pieces.slots.header == old pieces.slots.header
      and pieces.capacity == old pieces.capacity
      and payloads.size == number
    invariant every table: List<Piece?> {
      every contents: Filed {
        if reads_from(pieces, table, contents)
            and payloads_at(contents, id, settings).get(0) == first_payload {
          payloads.is_prefix_of(payloads_at(contents, id, settings))
        }
      }
    }

    payloads.push(find_payload(edit pieces, id, number) else fail Damage.bad_record)
  }

  record = records.join(payloads, settings)
  if records.id_of(record.key, settings) != id { fail Damage.bad_record }
  record
}

fn find_payload(edit pieces: HashTable, id: RecordId, number: Size) -> List<u8>? {
  claim if succeeds { SlotFile.read never failed }
  claim every table: List<Piece?> {
    every contents: Filed {
      payloads = payloads_at(contents, id, pieces.slots.header.settings)
      if reads_from(pieces, table, contents) { succeeds and result == payloads.get(number) }
    }
  } by {
    if succeeds {
      lookup_gives_payload(
        result,
        table,
        contents,
        piece_key(id, number),
        pieces.slots.header.settings,
      )
    }
  }

  pieces.find(piece_key(id, number))
}
