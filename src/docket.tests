import file_details
import random
import system { FakeDisk, FakeStdin }
import ./model { Contents }
import ./placement { Piece }

with Fs, Disk, FileInfo, FileControl = FakeDisk.new(), Stdin = FakeStdin.new("")

// A docket, and the records that it should have.
type Trial { docket: Docket, expected: Contents = Map() }

fn Trial.new(settings: Settings = Settings { slot_size: 64 }) -> Trial {
  create("d", settings)
  Trial { docket: open_to_change("d") }
}

// Makes the changes, and compares every byte of the file with the model's.
fn Trial.apply(edit self, changes: [Change]) {
  if after_changes(@expected, changes) is some(changed) {
    @docket.apply(changes)
    @expected = changed
  } else {
    expect @docket.apply(changes) fails Refusal.no_such_record(_)
  }

  settings = @docket.header.settings
  expect io.read("d") == model.file_bytes(@expected, settings.slot_size, settings.seed)
  expect io.list_names(".") == ["d"]
  for change in changes { expect @docket.get(change.key) == @expected.get(change.key) }

  var listed: Contents = Map()
  @docket.each_record(record => listed.put(record.key, record.value))
  expect listed == @expected
}

// Returns none if a change withdraws a record that isn't there.
fn after_changes(take contents: Contents, changes: [Change]) -> Contents? {
  for change in changes {
    match change.value {
      some(value) => contents[change.key] = value
      none => _ = try contents.swap_remove(change.key)
    }
  }

  contents
}

fn filing(key: Int, size: Size = 1, filler: u8 = 'x') -> Change {
  Change { key: "{key}".into_bytes(), value: List.filled(size, filler) }
}

fn withdrawal(key: Int) -> Change { Change { key: "{key}".into_bytes(), value: none } }

// Returns keys whose first pieces all have this home in a table of 16.
fn keys_at(home: Int, count: Int) -> List<Int> {
  var keys = List<Int>(), key = 0
  while keys.size < count {
    if piece_key(records.id_of("{key}", Settings {}), 0).home(16) == home { keys.push(key) }
    key += 1
  }

  keys
}

type FewKeys = Int where 0 <= it < 6
type SmallSlot = Int where 64 <= it <= 200
type Step = file(key: FewKeys, size: u8, filler: u8) | withdraw(FewKeys)

test "any history gives the model's file" (
  batches: List<List<Step>>,
  slot_size: SmallSlot,
  seed: u64,
) {
  var trial = Trial(Settings { slot_size, seed })
  for batch in batches {
    trial.apply(batch.map(step => match step {
      :file(key, size, filler) => filing(key, size, filler)
      :withdraw(key) => withdrawal(key)
    }))
  }
}

test "so does a long history, which fills the table and empties it again" {
  var rng = random.new(each(1, 2, 3)), trial = Trial()
  for _ in 0..150 {
    trial.apply(List.filled_by(1 + rng.below(4), _ => {
      change = withdrawal(rng.below(80))
      if trial.expected.has(change.key) and rng.below(3) == 0 { return change }
      Change { ..change, value: List.filled(rng.below(80), u8(rng.below(2))) }
    }))
  }

  for key in trial.expected.keys() { trial.apply([Change { key, value: none }]) }
}

test "so does a table that's resized in several bands" {
  var trial = Trial()
  trial.apply(List.filled_by(1536, key => filing(key)))
  trial.apply([filing(-1)])
  trial.apply([withdrawal(0)])
  trial.apply([filing(1, 500_000), withdrawal(2)])
  trial.apply([filing(1, 10), filing(2)])
}

test "so do records that all want one slot, even the last" {
  var trial = Trial()
  keys = keys_at(each(0, 14, 15), 14)
  for key in keys { trial.apply([filing(key)]) }
  for key in keys { trial.apply([withdrawal(key)]) }

  trial.apply(keys[..12].map(key => filing(key)))
  trial.apply([withdrawal(keys[0]), filing(keys[12]), withdrawal(keys[1])])
  trial.apply(keys[2..13].map(key => withdrawal(key)))
}

test "so do the largest slots, and a key that's longer than one" {
  var trial = Trial(Settings { slot_size: 65_536 })
  key = List.filled(100_000, u8('k'))
  trial.apply([Change { key, value: [] }, Change { key: [], value: key }])
  trial.apply([Change { key, value: none }])
}

test "a small change to a large table writes little" {
  var trial = Trial()
  trial.apply(List.filled_by(2000, key => filing(key)))
  earlier = Disk.write_at.calls.size
  trial.apply([filing(-1), withdrawal(7)])
  expect 0 < Disk.write_at.calls[earlier..].sum(call => call.args.data.size) < 2000
}

fn open_and_check() { open_to_read("d").check() }

test "a change to any byte is noticed, and never gives a wrong answer" {
  value = List.filled(50, u8('v'))
  good = model.file_bytes(Map.of_pairs([(['k'], value)]), 64, 0)
  for at in 0..good.size {
    var bytes = copy good
    bytes[at] ^= 0x10
    io.save("d", bytes)
    expect open_and_check() fails _
    found = open_to_read("d").get("k") catch _ { continue }
    expect found == value
  }
}

// Opens a file that has good checksums, whatever is wrong with these pieces and their positions.
fn forged(pieces: [(Int, Piece)], record_count: Count, slot_count: Count = 16) -> Docket {
  header = Header { settings: Settings {}, record_count, piece_count: pieces.size, slot_count }
  var bytes = List.filled(header.file_size(), u8(0))
  bytes[..file_format.mark_offset].copy_from(header.encode())
  for position in 0..slot_count {
    start = header.settings.slot_offset(position)
    content = pieces.first_where(entry => entry.0 == position).map(entry => entry.1)
    file_format.encode_slot(edit bytes[start..start + 128], position, content)
  }

  io.save("d", bytes)
  open_to_change("d")
}

fn piece_of(key: Int, number: Size = 0, value: Str = "v") -> Piece {
  Piece {
    key: piece_key(records.id_of("{key}", Settings {}), number),
    payload: records.divide("{key}", value, Settings {})[number],
  }
}

test "check refuses any arrangement but the one" {
  var pieces = keys_at(3, 2).map(key => piece_of(key))
  pieces.sort_by(piece => piece.key)
  forged([(3, pieces[0]), (4, pieces[1])], 2).check()
  expect forged([(3, pieces[1]), (4, pieces[0])], 2).check() fails Damage.misplaced_piece(4)
  expect forged([(4, pieces[1])], 1).check() fails Damage.misplaced_piece(4)
  expect forged([(2, pieces[1])], 1).check() fails Damage.misplaced_piece(2)
  expect forged([(3, pieces[1])], 2).check() fails Damage.wrong_counts
  expect forged([(3, pieces[1])], 1, slot_count: 17).check() fails Damage.wrong_counts
}

test "check refuses part of a record, or one that's under another's id" {
  long = "v".repeat(100)
  misfiled = Piece { key: piece_of(1).key, payload: piece_of(2).payload }
  piece = each(piece_of(1, 0, long), piece_of(1, 1, long), misfiled)
  expect forged([(piece.key.home(16), piece)], 1).check() fails Damage.bad_record
}

test "a copy that can't be written can still be read" {
  io.save("d", model.file_bytes(Map.of_pairs([(['k'], ['v'])]), 64, 0))
  file_details.chmod("d", 0o444)
  expect open_to_read("d").get("k") == ['v']
  expect open_to_change("d") fails io.Error { reason: :denied, .. }
}

test "a journal is found through a symbolic link" {
  create("d", Settings {})
  file_details.make_symlink("d", "link")
  io.save("d.docket-journal", "the start of a change")
  open_to_read("link").check()
  expect io.list_names(".") == ["d", "link"]
}
