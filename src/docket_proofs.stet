// What a batch of changes means, then the terms that the engine's other claims use, and then
// lemmas.

part of docket

// Whether this header, and this table after these writes, have just the records that the changes
// leave.
pub spec fn is_applied(
  changes: [Change],
  contents: Filed,
  table: [Piece?],
  writes: Writes,
  header: Header,
) -> Bool {
  opaque

  describes(
    header,
    rewritten(table, writes, header.slot_count),
    updated(contents, changes, header.settings),
  ) and keys_are_apart(contents, changes, header.settings)
}

// Returns the records after these changes, which are made one at a time.
pub spec fn updated(contents: Filed, changes: [Change], settings: Settings) -> Filed {
  decreases changes.size
  claim if has_own_ids(contents, settings) { has_own_ids(result, settings) }

  change = changes.last() else return contents
  earlier = updated(contents, changes[..changes.size - 1], settings)
  id = records.id_of(change.key, settings)
  with_record(earlier, id, after_change(earlier.get(id), change))
}

// Returns what a change leaves under its key.
pub spec fn after_change(record: Record?, change: Change) -> Record? {
  was_sealed = record is some(filed) and filed.is_sealed
  match change.action {
    :put(value) => Record { key: change.key, value, is_sealed: was_sealed }
    :put_sealed(value) => Record { key: change.key, value, is_sealed: true }
    :seal => Record { ..(try record), is_sealed: true }
    :unseal => Record { ..(try record), is_sealed: false }
    :withdraw => none
  }
}

// Each key has the value that its last filing or withdrawal gave it, or else the one that it had.
pub proof fn last_change_wins(
  contents: Filed,
  changes: [Change],
  key: List<u8>,
  settings: Settings,
) {
  require keys_are_apart(contents, changes, settings), key.size <= 1 << 48
  claim value_in(updated(contents, changes, settings), key, settings)
    == if changes.last_where(change => change.key == key and change.action is not :seal | :unseal)
        is some(change) {
          value_of(change)
        } else {
          value_in(contents, key, settings)
        }

  if changes.size > 0 {
    last_change_wins(contents, changes[..changes.size - 1], key, settings)
  }
}

// A record that's sealed before a batch, or at any point in it, is still sealed after it, unless a
// later change unseals or withdraws that very key.
pub proof fn seal_lasts(
  contents: Filed,
  changes: [Change],
  since: Size,
  key: List<u8>,
  settings: Settings,
) {
  require keys_are_apart(contents, changes, settings), since <= changes.size
  require is_sealed_in(updated(contents, changes[..since], settings), key, settings)
  require every change in changes[since..] {
    change.key != key or change.action is not :unseal | :withdraw
  }

  decreases changes.size
  claim is_sealed_in(updated(contents, changes, settings), key, settings)

  if changes.size > since {
    earlier = changes[..changes.size - 1]
    seal_lasts(contents, earlier, since, key, settings)
    keys_stay(contents, earlier, records.id_of(key, settings), settings)
  }
}

spec fn is_sealed_in(contents: Filed, key: List<u8>, settings: Settings) -> Bool {
  contents.get(records.id_of(key, settings)) is some(record)
    and record.key == key
    and record.is_sealed
}

spec fn is_sealed_at(contents: Filed, id: RecordId) -> Bool {
  contents.get(id) is some(record) and record.is_sealed
}

spec fn value_of(change: Change) -> List<u8>? {
  if change.action is :put(value) | :put_sealed(value) { value } else { none }
}

// Whether a copy is to have this record.
pub spec fn is_asked_for(filed: Record?, selection: Selection) -> Bool {
  filed is some(record)
    and selection.prefix.is_prefix_of(record.key)
    and selection.kind != if record.is_sealed { Kind.public } else { Kind.sealed }
}

// Whether no key in the batch has the id of another, or of a different key that's filed.
pub spec fn keys_are_apart(contents: Filed, changes: [Change], settings: Settings) -> Bool {
  every change in changes { is_apart(change, contents, changes, settings) }
}

spec fn is_apart(change: Change, contents: Filed, changes: [Change], settings: Settings) -> Bool {
  id = records.id_of(change.key, settings)
  (if contents.get(id) is some(record) { record.key == change.key }) and every other in changes {
    if records.id_of(other.key, settings) == id { other.key == change.key }
  }
}

spec fn with_record(contents: Filed, id: RecordId, record: Record?) -> Filed {
  if record is some(filed) { contents.with_entry(id, filed) } else { contents.without(id) }
}

spec fn after_group(record: Record?, refs: [ChangeRef], changes: [Change]) -> Record? {
  decreases refs.size

  ref = refs.last() else return record
  after_change(after_group(record, refs[..refs.size - 1], changes), try changes.get(ref.1))
}

// Returns the records once those with these ids have had all of their changes.
spec fn partly_updated(
  contents: Filed,
  changes: [Change],
  done: [RecordId],
  settings: Settings,
) -> Filed {
  decreases done.size
  claim every id: RecordId {
    result.get(id)
      == if done.has(id) { updated(contents, changes, settings).get(id) } else { contents.get(id) }
  }

  id = done.last() else return contents
  earlier = partly_updated(contents, changes, done[..done.size - 1], settings)
  with_record(earlier, id, updated(contents, changes, settings).get(id))
}

// Whether the slots that have been read are from a table that holds these records.
spec fn reads_from(pieces: HashTable, table: [Piece?], contents: Filed) -> Bool {
  settings = pieces.slots.header.settings
  reads_match(table)
    and SlotFile.read never failed
    and placement.obeys_rule(table, pieces.capacity)
    and holds(table, contents, settings)
    and has_own_ids(contents, settings)
}

spec fn Scan.is_over(self, table: [Piece?], contents: Filed) -> Bool {
  header = @pieces.slots.header
  describes(header, table, contents)
    and @lookups.slots.header == header
    and @lookups.capacity == header.capacity()
    and @walk.position <= table.size
}

// Whether this record's first piece is in a slot before `end`.
spec fn begins_before(table: [Piece?], end: Int, id: RecordId) -> Bool {
  any i in 0..end {
    placement.slot_at(table, i) is some(piece) and piece.key.record == id and piece.key.number == 0
  }
}

// Whether a scan that went from `start` to `end` has met this record, and passed over none.
spec fn is_next_record(
  found: Found?,
  table: [Piece?],
  contents: Filed,
  start: Int,
  end: Int,
) -> Bool {
  (if found is some(next) { contents.get(next.id) == next.record } else { end == table.size })
    and every id: RecordId {
      begins_before(table, end, id) == (begins_before(table, start, id) or found?.id == id)
    }
}

// Whether a record has been chosen just if it should, given whether the scan has met it.
spec fn is_chosen_correctly(
  chosen: Chosen,
  id: RecordId,
  is_met: Bool,
  contents: Filed,
  selection: Selection,
) -> Bool {
  is_wanted = is_asked_for(contents.get(id), selection)
  chosen.ids.has(id) == (is_met and is_wanted) and if is_met and chosen.is_everything { is_wanted }
}

// Whether a plan has an edit for just the pieces that differ, and the right counts.
spec fn is_plan(plan: Plan, before: Filed, after: Filed, settings: Settings) -> Bool {
  opaque

  plan.added_records == after.size() - before.size()
    and plan.added_pieces == piece_total(after, settings) - piece_total(before, settings)
    and (if plan.edits.is_empty() { plan.added_records == 0 and plan.added_pieces == 0 })
    and every change: Edit {
      plan.edits.has(change) == is_needed(
        change,
        payloads_at(before, change.key.record, settings),
        payloads_at(after, change.key.record, settings),
      )
    }
}

// Takes the payloads of the edit's record.
spec fn is_needed(change: Edit, before: [List<u8>], after: [List<u8>]) -> Bool {
  number = change.key.number
  change.key == piece_key(change.key.record, number)
    and change.payload == after.get(number)
    and before.get(number) != after.get(number)
}

// Whether one plan is another with the edits and the counts for one more record.
spec fn adds_record(
  plan: Plan,
  earlier: Plan,
  id: RecordId,
  before: [List<u8>],
  after: [List<u8>],
) -> Bool {
  plan.added_records == earlier.added_records + Int(after.size > 0) - Int(before.size > 0)
    and plan.added_pieces == earlier.added_pieces + after.size - before.size
    and (if plan.edits.is_empty() { earlier.edits.is_empty() and after.size == before.size })
    and every change: Edit {
      plan.edits.has(change)
        == (earlier.edits.has(change)
          or (change.key.record == id and is_needed(change, before, after)))
    }
}

spec fn is_grouped(order: [ChangeRef]) -> Bool {
  (every ref in order { ref.0 == piece_key(ref.0.record, 0) }) and every j in 0..order.size {
    every i in 0..j { order[i] < order[j] }
  }
}

// Whether each change is listed, under its record's id.
spec fn refers_to_each_change(order: [ChangeRef], changes: [Change], settings: Settings) -> Bool {
  (every ref in order {
    ref.1 < changes.size and ref.0.record == records.id_of(changes[ref.1].key, settings)
  }) and every index in 0..changes.size { order.any(ref => ref.1 == index) }
}

// Whether the earlier edits have been joined by those that store the record's pieces below
// `stored`, and those that remove its spare pieces below `removed`.
spec fn has_edits(
  edits: [Edit],
  earlier: [Edit],
  id: RecordId,
  before: [List<u8>],
  after: [List<u8>],
  stored: Int,
  removed: Int,
) -> Bool {
  every change: Edit {
    number = change.key.number
    edits.has(change)
      == (earlier.has(change)
        or (change.key.record == id
          and is_needed(change, before, after)
          and (number < stored or after.size <= number < removed)))
  }
}

// Whether no record has changes on both sides of this place.
spec fn is_boundary(order: [ChangeRef], at: Int) -> Bool {
  at <= 0 or at >= order.size or order[at - 1].0 < order[at].0
}

spec fn is_group(order: [ChangeRef], start: Int, end: Int) -> Bool {
  0 <= start < end <= order.size and every i in 0..order.size {
    (order[i].0.record == order[start].0.record) == (start <= i < end)
  }
}

// Whether these are just the ids of the records that have these changes.
spec fn lists_records(ids: [RecordId], refs: [ChangeRef]) -> Bool {
  every id: RecordId { ids.has(id) == refs.any(ref => ref.0.record == id) }
}

proof fn records_begin_in_table(table: [Piece?], contents: Filed, settings: Settings) {
  require holds(table, contents, settings)
  claim every id: RecordId { begins_before(table, table.size, id) == contents.has(id) }

  prove every id: RecordId { begins_before(table, table.size, id) == contents.has(id) } by {
    if payloads_at(contents, id, settings).first() is some(payload) {
      prove table.has(Piece { key: piece_key(id, 0), payload })
    }
  }
}

// A record has the key that it had, or else one of the batch's.
proof fn keys_stay(contents: Filed, changes: [Change], id: RecordId, settings: Settings) {
  decreases changes.size
  claim if updated(contents, changes, settings).get(id) is some(record) {
    contents.get(id)?.key == record.key or changes.any(change => change.key == record.key)
  }

  if changes.size > 0 {
    keys_stay(contents, changes[..changes.size - 1], id, settings)
  }
}

// Only its own changes matter to a record. This is about the first `count` of the batch.
proof fn own_changes_give_record(
  contents: Filed,
  id: RecordId,
  refs: [ChangeRef],
  changes: [Change],
  count: Size,
  settings: Settings,
) {
  require count <= changes.size, every ref in refs { ref.1 < count }
  require every j in 0..refs.size {
    every i in 0..j { refs[i].1 < refs[j].1 }
  }

  require every index in 0..count {
    (records.id_of(changes[index].key, settings) == id) == refs.any(ref => ref.1 == index)
  }

  decreases count
  claim updated(contents, changes[..count], settings).get(id)
    == after_group(contents.get(id), refs, changes)

  if count > 0 {
    is_its_change = records.id_of(changes[count - 1].key, settings) == id
    own_changes_give_record(
      contents,
      id,
      refs[..refs.size - Int(is_its_change)],
      changes,
      count - 1,
      settings,
    )
  }
}

proof fn group_gives_record(
  contents: Filed,
  order: [ChangeRef],
  start: Size,
  end: Size,
  changes: [Change],
  settings: Settings,
) {
  require is_grouped(order),
    refers_to_each_change(order, changes, settings),
    is_group(order, start, end)
  require changes.size <= 1 << 48
  claim updated(contents, changes, settings).get(order[start].0.record)
    == after_group(contents.get(order[start].0.record), order[start..end], changes)

  id = order[start].0.record
  own_changes_give_record(contents, id, order[start..end], changes, changes.size, settings)
}

proof fn plan_grows(
  plan: Plan,
  earlier: Plan,
  contents: Filed,
  changes: [Change],
  done: [RecordId],
  id: RecordId,
  settings: Settings,
) {
  require is_plan(earlier, contents, partly_updated(contents, changes, done, settings), settings)
  require not done.has(id)
  require adds_record(
    plan,
    earlier,
    id,
    payloads_at(contents, id, settings),
    payloads_at(updated(contents, changes, settings), id, settings),
  )
  claim is_plan(plan, contents, partly_updated(contents, changes, done + [id], settings), settings)

  so_far = partly_updated(contents, changes, done, settings)
  record = updated(contents, changes, settings).get(id)
  next = with_record(so_far, id, record)

  prove every other: RecordId {
    if other != id {
      payloads_at(next, other, settings) == payloads_at(so_far, other, settings)
    }
  }

  meaning.total_follows(so_far, id, record, settings)
}

proof fn plan_is_whole(
  plan: Plan,
  contents: Filed,
  done: [RecordId],
  order: [ChangeRef],
  changes: [Change],
  settings: Settings,
) {
  require refers_to_each_change(order, changes, settings),
    lists_records(done, order),
    changes.size <= 1 << 48
  require is_plan(plan, contents, partly_updated(contents, changes, done, settings), settings)
  claim is_plan(plan, contents, updated(contents, changes, settings), settings)

  a = partly_updated(contents, changes, done, settings)
  b = updated(contents, changes, settings)
  prove every id: RecordId { a.get(id) == b.get(id) } by {
    if not done.has(id) {
      own_changes_give_record(contents, id, [], changes, changes.size, settings)
    }
  }

  meaning.same_totals(a, b, settings)
  prove every id: RecordId { payloads_at(a, id, settings) == payloads_at(b, id, settings) }
}

proof fn group_is_apart(
  contents: Filed,
  order: [ChangeRef],
  start: Size,
  end: Size,
  changes: [Change],
  key: [u8],
  settings: Settings,
) {
  require refers_to_each_change(order, changes, settings), is_group(order, start, end)
  require every ref in order[start..end] { changes[ref.1].key == key }
  require if contents.get(order[start].0.record) is some(record) { record.key == key }
  claim every i in start..end { is_apart(changes[order[i].1], contents, changes, settings) }
}

proof fn plan_is_carried_out(
  plan: Plan,
  edits: [Edit],
  before: Header,
  after: Header,
  table: [Piece?],
  writes: Writes,
  contents: Filed,
  changes: [Change],
) {
  require describes(before, table, contents), after.settings == before.settings
  require is_plan(plan, contents, updated(contents, changes, before.settings), before.settings)
  require is_permutation(edits, plan.edits)
  require keys_are_apart(contents, changes, before.settings)
  require if edits.is_empty() {
    after == before and writes.is_empty()
  } else {
    after.record_count == before.record_count + plan.added_records
      and after.piece_count == before.piece_count + plan.added_pieces
      and is_outcome(writes, after.slot_count, table, edits, after.capacity())
  }

  claim is_applied(changes, contents, table, writes, after)

  settings = before.settings
  final = updated(contents, changes, settings)
  next = rewritten(table, writes, after.slot_count)
  prove if edits.is_empty() { next == table }
  prove placement.is_canonical(next, after.capacity())
  prove placement.is_edited(next, table, edits)
  prove every piece: Piece {
    next.has(piece) == (meaning.payload_at(final, piece.key, settings) == piece.payload)
  } by {
    payloads = payloads_at(final, piece.key.record, settings)
    needed = Edit { key: piece.key, payload: payloads.get(piece.key.number) }
    prove edits.has(needed)
      == is_needed(needed, payloads_at(contents, piece.key.record, settings), payloads)
    prove every change in edits {
      if change.key == piece.key { change == needed }
    }
  }

  prove has_own_ids(final, settings)
}
