import codec
import crc
import file_details
import random
import sha256
import system { FakeDisk, FakeStdin }
import ./model { Contents, Seals }
import ./placement { Piece }

with Fs, Disk, FileInfo, FileControl = FakeDisk.new(), Stdin = FakeStdin.new("")

// A docket, and the records and seals that it should have.
type Trial { docket: Docket, expected: Contents = Map(), sealed: Seals = Set() }

fn Trial.new(settings: Settings = Settings { slot_size: 64 }) -> Trial {
  create(NewName("d"), settings)
  Trial { docket: open_to_change("d") }
}

// Makes the changes, and compares every byte of the file with the model's.
fn Trial.apply(edit self, changes: [Change]) {
  if after_changes(@expected, @sealed, changes) is some((contents, sealed)) {
    @docket.apply(changes)
    (@expected, @sealed) = (contents, sealed)
  } else {
    expect @docket.apply(changes) fails Refusal.no_such_record(_)
  }

  settings = @docket.header.settings
  expect io.read("d")
    == model.file_bytes(@expected, settings.slot_size, settings.seed, sealed: @sealed)
  expect io.list_names(".") == ["d"]
  for change in changes { expect @docket.get(change.key) == @expected.get(change.key) }

  var listed: Contents = Map()
  @docket.each_record(record => {
    expect record.is_sealed == @sealed.has(record.key)
    listed.put(record.key, record.value)
  })

  expect listed == @expected
}

// Compares each kind of copy with the model's file for just the records that it should have. So
// too for one that replaces another docket.
fn Trial.check_copies(self, prefix: Str) {
  before = io.read("d")
  settings = @docket.header.settings
  for kind in [Kind.public, Kind.both] {
    selection = Selection { kind, prefix: copy prefix.bytes }
    @docket.copy_to(:new_file(NewName("copy")), selection)

    var wanted = copy @expected
    wanted.retain((key, _) => key.starts_with(prefix) and (kind is :both or not @sealed.has(key)))
    expect io.read("copy")
      == model.file_bytes(wanted, settings.slot_size, settings.seed, sealed: @sealed)
    expect io.read("d") == before and io.list_names(".") == ["copy", "d"]

    fresh = io.read("copy")
    io.save("copy", model.file_bytes(Map.of_pairs([(['k'], ['v'])]), 100, 9))
    @docket.copy_to(:earlier_copy(open_to_change("copy")), selection)
    expect io.read("copy") == fresh
    expect io.read("d") == before and io.list_names(".") == ["copy", "d"]
    io.remove("copy")
  }
}

// Returns none if a change needs a record that isn't there.
fn after_changes(
  take contents: Contents,
  take sealed: Seals,
  changes: [Change],
) -> (Contents, Seals)? {
  for change in changes {
    match change.action {
      :put(value) | :put_sealed(value) => contents[change.key] = value
      :seal | :unseal => if not contents.has(change.key) { return none }
      :withdraw => _ = try contents.swap_remove(change.key)
    }

    if change.action is :put_sealed(_) | :seal { sealed.add(change.key) }
    if change.action is :unseal | :withdraw { _ = sealed.swap_remove(change.key) }
  }

  (contents, sealed)
}

fn filing(key: Int, size: Size = 1, filler: u8 = 'x') -> Change {
  Change { key: "{key}".into_bytes(), action: :put(List.filled(size, filler)) }
}

fn change_to(key: Int, take action: Action) -> Change {
  Change { key: "{key}".into_bytes(), action }
}

fn withdrawal(key: Int) -> Change { change_to(key, :withdraw) }

fn Change.value(self) -> List<u8>? {
  if @action is :put(value) { value } else { none }
}

// Returns keys whose first pieces all have this home in a table of 16.
fn keys_at(home: Int, count: Int) -> List<Int> {
  var keys = List<Int>(), key = 0
  while keys.size < count {
    if piece_key(records.id_of("{key}", Settings {}), 0).home(16) == home { keys.push(key) }
    key += 1
  }

  keys
}

type FewKeys = Int where 0 <= it < 6
type SmallSlot = Int where 64 <= it <= 200

type Step =
  | file(key: FewKeys, size: u8, filler: u8)
  | file_sealed(key: FewKeys, size: u8, filler: u8)
  | seal(FewKeys)
  | unseal(FewKeys)
  | withdraw(FewKeys)

table MixedRun | size: Size {
  slot         | 512
  page         | 4096
  ragged       | 700
}

fn Step.change(self) -> Change {
  match self {
    :file(key, size, filler) => filing(key, size, filler)
    :file_sealed(key, size, filler) => change_to(key, :put_sealed(List.filled(size, filler)))
    :seal(key) => change_to(key, :seal)
    :unseal(key) => change_to(key, :unseal)
    :withdraw(key) => withdrawal(key)
  }
}

test "any history gives the model's file" (
  batches: List<List<Step>>,
  slot_size: SmallSlot,
  seed: u64,
) {
  var trial = Trial(Settings { slot_size, seed })
  for batch in batches { trial.apply(batch.map(step => step.change())) }
  for prefix in ["", "1", "none"] { trial.check_copies(prefix) }
}

test "a long history that fills the table and empties it again gives the model's file" {
  var rng = random.new(each(1, 2, 3)), trial = Trial()
  for _ in 0..150 {
    trial.apply(List.filled_by(1 + rng.below(4), _ => {
      change = withdrawal(rng.below(80))
      if trial.expected.has(change.key) and rng.below(3) == 0 { return change }
      Change { ..change, action: :put(List.filled(rng.below(80), u8(rng.below(2)))) }
    }))
  }

  for key in trial.expected.keys() { trial.apply([Change { key, action: :withdraw }]) }
}

test "every batch of three changes to one record gives the model's file" {
  // With this value, a seal takes one more piece.
  value = List.filled(29, u8('v'))
  actions: List<Action> = [:put(value), :put_sealed(value), :seal, :unseal, :withdraw]
  var trial = Trial()
  trial.apply([change_to(1, each(actions))])
  trial.apply([each(actions), each(actions), each(actions)].map(action => change_to(1, action)))
}

test "a seal that makes the table grow, and its removal, give the model's file" {
  var trial = Trial()
  trial.apply(List.filled_by(12, key => filing(key, 28)))
  trial.apply([change_to(11, :seal)])
  expect trial.docket.header.capacity() == 32
  trial.apply([change_to(11, each(Action.unseal, Action.withdraw))])
  expect trial.docket.header.capacity() == 16
}

test "resizing a table in several bands gives the model's file" {
  var trial = Trial()
  trial.apply(List.filled_by(1536, key => filing(key)))
  trial.apply([filing(-1)])
  trial.apply([withdrawal(0)])
  trial.apply([filing(1, 500_000), withdrawal(2)])
  expect trial.docket.header.levels().size == 3
  trial.apply([filing(3, 100), withdrawal(4)])
  trial.apply([filing(1, 10), filing(2)])
}

test "records that all want one slot, even the last, give the model's file" {
  // In the larger sizes, the slots past the last home have pages of their own, or share them.
  var trial = Trial(Settings { slot_size: each(64, 1500, 4096) })
  keys = keys_at(each(0, 14, 15), 14)
  for key in keys { trial.apply([filing(key)]) }
  for key in keys { trial.apply([withdrawal(key)]) }

  trial.apply(keys[..12].map(key => filing(key)))
  trial.apply([withdrawal(keys[0]), filing(keys[12]), withdrawal(keys[1])])
  trial.apply(keys[2..13].map(key => withdrawal(key)))
}

test "the largest slots, and a key that's longer than one, give the model's file" {
  var trial = Trial(Settings { slot_size: 65_536 })
  key = List.filled(100_000, u8('k'))
  trial.apply([Change { key, action: :put([]) }, Change { key: [], action: :put(key) }])
  trial.apply([Change { key, action: :withdraw }])
}

test "a copy has the model's file, though its table is smaller, or is written in several parts" {
  var trial = Trial(Settings { slot_size: 256, seed: 7 })
  trial.apply(List.filled_by(2100, key => filing(key, key % 300)))
  trial.apply(List.filled_by(300, n => change_to(7 * n, :seal)))
  for prefix in ["1", "2", "19", "199", "1999"] { trial.check_copies(prefix) }
}

test "a copy has the model's file, though its pieces are pushed past its last home" {
  var trial = Trial(Settings { slot_size: each(64, 1500, 4096) })
  trial.apply(keys_at(15, 60).map(key => filing(key)))
  for digit in 1..=9 { trial.check_copies("{digit}") }
}

test "a copy has the model's file, though it has more blank slots in a row than a patch can hold" {
  var trial = Trial(Settings { slot_size: 65_536 })
  trial.apply(keys_at(0, 25).map(key => filing(key)))
  trial.check_copies("")
}

test "a small change to a large table writes little" {
  var trial = Trial()
  trial.apply(List.filled_by(2000, key => filing(key)))
  earlier = Disk.write_at.calls.size
  trial.apply([filing(-1), withdrawal(7)])
  expect 0 < Disk.write_at.calls[earlier..].sum(call => call.args.data.size) < 2000
}

test "sealing or unsealing in a large table writes little, and repeating it writes nothing" {
  var trial = Trial()
  trial.apply(List.filled_by(2000, key => filing(key)))
  for action in [Action.seal, Action.unseal] {
    earlier = Disk.write_at.calls.size
    trial.apply([change_to(7, action)])
    expect 0 < Disk.write_at.calls[earlier..].sum(call => call.args.data.size) < 2000

    later = Disk.write_at.calls.size
    trial.apply([change_to(7, action)])
    expect Disk.write_at.calls.size == later
  }
}

fn open_and_check() { open_to_read("d").check() }

fn open_and_get(key: [u8]) -> List<u8>? { open_to_read("d").get(key) }

test "a change to any byte is noticed, and never gives a wrong answer" {
  value = List.filled(50, u8('v'))
  good = model.file_bytes(Map.of_pairs([(['k'], value)]), 64, 0)
  for at in 0..good.size {
    var bytes = copy good
    bytes[at] ^= 0x10
    io.save("d", bytes)
    expect open_and_check() fails _
    found = open_to_read("d").get("k") catch _ { continue }
    expect found == value
  }
}

// Returns the file's bytes before and after a change to 300 records, which have 512 slots.
fn two_states(change: Change, slot_size: file_format.SlotSize = 256) -> (List<u8>, List<u8>) {
  create(NewName("d"), Settings { slot_size })
  var opened = open_to_change("d")
  opened.apply(List.filled_by(299, key => filing(key)) + [filing(-1, 500, 'A')])
  earlier = io.read("d")
  opened.apply([change])
  (earlier, io.read("d"))
}

fn sample_changes() -> List<Change> {
  [filing(7, 1, 'y'), filing(-1, 500, 'B'), filing(1000), withdrawal(7), withdrawal(-1)]
}

test "a lost write is noticed, and never gives an earlier answer" {
  change = each(sample_changes())
  (earlier, later) = two_states(change)

  // That's the header, a slot or the tree.
  for end in 64..later.size + 256 by 256 {
    (from, to) = (max(end - 256, 0), min(end, later.size))
    if earlier[from..to] == later[from..to] { continue }
    io.save("d", concat([later[..from], earlier[from..to], later[to..]]))
    expect open_and_check() fails Damage.mixed_states
    found = open_and_get(change.key) catch Damage.mixed_states { continue }
    expect found == change.value()
  }
}

test "the loss of all of a record's writes is noticed, even with the digests above them" {
  change = each(sample_changes())
  (slot_size, height) = each((256, 2), (4096, 3))
  (earlier, later) = two_states(change, slot_size)
  levels = Header.decode(later).levels()
  expect levels.size == height

  for end in levels.map(level => level.offset) + [later.size] {
    io.save("d", concat([later[..64], earlier[64..end], later[end..]]))
    expect open_and_check() fails Damage.mixed_states
    expect open_and_get(change.key) fails Damage.mixed_states
  }
}

test "a later change doesn't make a stale slot pass" {
  (earlier, later) = two_states(filing(7, 1, 'y'))
  end = Header.decode(later).levels()[0].offset
  stale = concat([later[..64], earlier[64..end], later[end..]])

  // The last one makes the table grow.
  var made = 0, refused = 0
  for change in List.filled_by(60, key => filing(key, 2)) + [filing(-2, 30_000)] {
    io.save("d", stale)
    {
      var opened = open_to_change("d")
      opened.apply([change])
      made += 1
    } catch Damage.mixed_states {
      expect io.read("d") == stale
      refused += 1
    }

    expect open_and_get("7") fails Damage.mixed_states
  }

  expect made > 0 and refused > 1
}

test "any mix of two states is refused, or answers as its header's state does" (
  first: List<Step>,
  second: List<Step>,
  choices: u64,
  run: MixedRun,
) {
  var trial = Trial(Settings { slot_size: 512 })
  for step in first { trial.apply([step.change()]) }
  other = io.read("d")
  for step in second { trial.apply([step.change()]) }
  current = io.read("d")

  var mixed = copy current, rng = random.new(choices)
  for from in 64..min(other.size, current.size) by run.size {
    to = min(from + run.size, min(other.size, current.size))
    if rng.below(2) == 0 { mixed[from..to].copy_from(other[from..to]) }
  }

  _ = take trial.docket
  io.save("d", mixed)
  if mixed != current { expect open_and_check() fails Damage(_) }
  for key in 0..6 {
    found = open_and_get("{key}") catch Damage(_) { continue }
    expect found == trial.expected.get("{key}".bytes)
  }
}

fn open_and_publish() {
  open_to_read("d").copy_to(:new_file(NewName("copy")), Selection { kind: :public, prefix: [] })
}

test "no changed bit makes a sealed record public" {
  good = model.file_bytes(Map.of_pairs([(['k'], ['v'])]), 64, 0, sealed: Set.of([copy "k".bytes]))
  bit = each(0..8)
  for at in 0..good.size {
    var bytes = copy good
    bytes[at] ^= u8(1 << bit)
    io.save("d", bytes)
    expect open_and_publish() fails _
    expect not io.exists("copy")
  }
}

test "no part that's left from before a seal makes its record public, even after another change" {
  (earlier, later) = two_states(change_to(7, :seal))
  tree = Header.decode(later).levels()[0].offset
  parts = [(0, 64), (64, tree), (tree, later.size)]

  // Each bit stands for a part. All three would be the earlier state, whole.
  stale = each(1..7)
  var mixed = copy later
  for i, (from, to) in parts {
    if ((stale >> i) & 1) == 1 { mixed[from..to].copy_from(earlier[from..to]) }
  }

  io.save("d", mixed)
  expect open_and_publish() fails Damage.mixed_states
  {
    var opened = open_to_change("d")
    opened.apply([filing(each(7, 8), 2)])
  } catch Damage.mixed_states {}

  expect open_and_publish() fails Damage.mixed_states
  expect not io.exists("copy")
}

// Ways in which a value may carry a checksum of its own, which mustn't cancel out in the slot's.
type Trailer = absent | crc32c | crc32 | crc64 | sum | parity

fn Trailer.added_to(self, body: [u8]) -> List<u8> {
  var value = copy body
  match self {
    :absent => {}
    :crc32c => value.put_le32(crc.crc32c(0, body))
    :crc32 => value.put_le32(crc.crc32(0, body))
    :crc64 => value.put_le64(crc.crc64(0, body))
    :sum => value.push(u8.wrap(-body.sum(byte => Int(byte))))
    :parity => {
      value.push(0)
      for byte in body { value[body.size] ^= byte }
    }
  }

  value
}

test "any one stale slot is refused, whatever the record holds" (
  bodies: List<(u8, u8)>,
  trailer: Trailer,
  slot_size: SmallSlot,
) {
  create(NewName("d"), Settings { slot_size })
  var opened = open_to_change("d")
  opened.apply(List.filled_by(60, key => filing(key)))  // These give the table several pages.
  opened.apply([
    Change { key: ['k'], action: :put(trailer.added_to(bodies.map(pair => pair.0))) },
    filing(1),
  ])
  earlier = io.read("d")

  // Another record changes too, so that no mix is the whole of the earlier state.
  value = trailer.added_to(bodies.map(pair => pair.1))
  opened.apply([Change { key: ['k'], action: :put(value) }, filing(1, 1, 'y')])
  later = io.read("d")
  slot_count = opened.header.slot_count
  _ = take opened

  for position in 0..slot_count {
    (from, to) = (64 + position * slot_size, 64 + (position + 1) * slot_size)
    if earlier[from..to] == later[from..to] { continue }
    io.save("d", concat([later[..from], earlier[from..to], later[to..]]))
    expect open_and_check() fails Damage.mixed_states
    found = open_and_get("k") catch Damage.mixed_states { continue }
    expect found == value
  }
}

// Opens a file that has good checksums, whatever is wrong with these pieces and their positions.
fn forged(pieces: [(Int, Piece)], record_count: Count, slot_count: Count = 16) -> Docket {
  var slots = List.filled(slot_count * 128, u8(0))
  for position in 0..slot_count {
    content = pieces.first_where(entry => entry.0 == position).map(entry => entry.1)
    file_format.encode_slot(edit slots[position * 128..(position + 1) * 128], position, content)
  }

  io.save("d", model.file_around(slots, 128, 0, record_count, pieces.size))
  open_to_change("d")
}

fn piece_of(key: Int, number: Size = 0, value: Str = "v") -> Piece {
  Piece {
    key: piece_key(records.id_of("{key}", Settings {}), number),
    payload: records.divide(
      Record { key: "{key}".into_bytes(), value: copy value.bytes },
      Settings {},
    )[number],
  }
}

test "check refuses any arrangement but the one that the records fix" {
  var pieces = keys_at(3, 2).map(key => piece_of(key))
  pieces.sort_by(piece => piece.key)
  forged([(3, pieces[0]), (4, pieces[1])], 2).check()
  expect forged([(3, pieces[1]), (4, pieces[0])], 2).check() fails Damage.misplaced_piece(4)
  expect forged([(4, pieces[1])], 1).check() fails Damage.misplaced_piece(4)
  expect forged([(2, pieces[1])], 1).check() fails Damage.misplaced_piece(2)
  expect forged([(3, pieces[1])], 2).check() fails Damage.wrong_counts
  expect forged([(3, pieces[1])], 1, slot_count: 17).check() fails Damage.wrong_counts
}

test "check refuses part of a record, or one that's under another's id" {
  long = "v".repeat(100)
  misfiled = Piece { key: piece_of(1).key, payload: piece_of(2).payload }
  piece = each(piece_of(1, 0, long), piece_of(1, 1, long), misfiled)
  expect forged([(piece.key.home(16), piece)], 1).check() fails Damage.bad_record
}

test "a copy that can't be written can still be read" {
  io.save("d", model.file_bytes(Map.of_pairs([(['k'], ['v'])]), 64, 0))
  file_details.chmod("d", 0o444)
  expect open_to_read("d").get("k") == ['v']
  expect open_to_change("d") fails io.Error { reason: :denied, .. }
}

test "a journal is found through a symbolic link" {
  create(NewName("d"), Settings {})
  file_details.make_symlink("d", "link")
  io.save("d.docket-journal", "the start of a change")
  open_to_read("link").check()
  expect io.list_names(".") == ["d", "link"]
}

test "a link, a folder or an unreadable scrap that has the journal's name is removed" {
  create(NewName("d"), Settings {})
  match each(0..4) {
    0 => file_details.make_symlink("d", "d.docket-journal")
    1 => file_details.make_symlink("nowhere", "d.docket-journal")
    2 => io.make_folders("d.docket-journal")
    else => {
      io.save("d.docket-journal", "the start of a change")
      file_details.chmod("d.docket-journal", 0)
    }
  }

  open_to_read("d").check()
  expect io.list_names(".") == ["d"]
}

test "a docket that has the journal's name is kept, and stops even a reader who can't write" {
  create(NewName("d"), Settings {})
  io.copy_file("d", "d.docket-journal")
  file_details.chmod("d", each(0o644, 0o444))
  expect open_to_read("d") fails journal.Problem.foreign(_)
  expect io.read("d.docket-journal") == io.read("d")
}

test "the model's earlier versions are what earlier releases wrote" {
  contents: Contents = Map.of_pairs([(['1'], copy "Complaint".bytes)])
  expect codec.hex(sha256.sha256(model.file_bytes(contents, 64, 0, version: 1)))
    == "108c5e48a98b69bb31d48ad29bbea5dd7e5b02f4625bad53fc269803b332d851"
  expect codec.hex(sha256.sha256(model.file_bytes(contents, 64, 0, version: 2)))
    == "a0757d6d240fcacde2f22fab48aa672f66a37feb694e645560d264e5d081a496"
}

test "a docket whose last seal is gone has the bytes that builds without seals wrote" {
  var trial = Trial()
  trial.apply([change_to(1, :put_sealed(copy "Complaint".bytes)), change_to(2, :put_sealed([]))])
  trial.apply([change_to(1, :unseal), withdrawal(2)])
  expect codec.hex(sha256.sha256(io.read("d")))
    == "52d49d0c7f3d56f8148a6e0a25fbff79ad3ae81c97ac6041d7f6982bc8e31c61"
}

test "a file of an earlier version is converted when it's opened" (contents: Contents, seed: u64) {
  io.save("d", model.file_bytes(contents, 1000, seed, version: each(1, 2)))
  open_and_check()
  expect io.read("d") == model.file_bytes(contents, 1000, seed)
}

test "a damaged file of an earlier version is refused, and left alone" {
  var bytes = model.file_bytes(Map.of_pairs([(['k'], ['v'])]), 64, 0, version: each(1, 2))
  bytes[each(16, 100)] ^= 1
  io.save("d", bytes)
  expect open_to_read("d") fails Damage(_)
  expect io.read("d") == bytes
}

test "a file of version 2 with a stale slot is refused, and left alone" {
  earlier = model.file_bytes(Map.of_pairs([(['k'], ['v'])]), 64, 0, version: 2)
  later = model.file_bytes(Map.of_pairs([(['k'], ['w'])]), 64, 0, version: 2)
  end = 64 + 16 * 64
  mixed = concat([later[..64], earlier[64..end], later[end..]])
  io.save("d", mixed)
  expect open_to_read("d") fails Damage.mixed_states
  expect io.read("d") == mixed
}
