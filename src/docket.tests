import random
import system { FakeDisk, FakeStdin }
import ./model { Contents }

with Fs, Disk, FileInfo, FileControl = FakeDisk.new(), Stdin = FakeStdin.new("")

// A docket, and the records that it should have.
type Trial { docket: Docket, expected: Contents = Map() }

fn Trial.new(settings: Settings = Settings { slot_size: 64 }) -> Trial {
  create("d", settings)
  Trial { docket: open_to_change("d") }
}

// Makes the changes, and compares every byte of the file with the model's.
fn Trial.apply(edit self, changes: [Change]) {
  if after_changes(@expected, changes) is some(changed) {
    @docket.apply(changes)
    @expected = changed
  } else {
    expect @docket.apply(changes) fails Refusal.no_such_record(_)
  }

  settings = @docket.header.settings
  expect io.read("d") == model.file_bytes(@expected, settings.slot_size, settings.seed)
  expect io.list_names(".") == ["d"]
  for change in changes { expect @docket.get(change.key) == @expected.get(change.key) }
}

// Returns none if a change withdraws a record that isn't there.
fn after_changes(take contents: Contents, changes: [Change]) -> Contents? {
  for change in changes {
    match change.value {
      some(value) => contents[change.key] = value
      none => _ = try contents.swap_remove(change.key)
    }
  }

  contents
}

fn filing(key: Int, size: Size = 1, filler: u8 = 'x') -> Change {
  Change { key: "{key}".into_bytes(), value: List.filled(size, filler) }
}

fn withdrawal(key: Int) -> Change { Change { key: "{key}".into_bytes(), value: none } }

// Returns keys whose first pieces all have this home in a table of 16.
fn keys_at(home: Int, count: Int) -> List<Int> {
  var keys = List<Int>(), key = 0
  while keys.size < count {
    if piece_key(records.id_of("{key}", Settings {}), 0).home(16) == home { keys.push(key) }
    key += 1
  }

  keys
}

type FewKeys = Int where 0 <= it < 6
type SmallSlot = Int where 64 <= it <= 200
type Step = file(key: FewKeys, size: u8, filler: u8) | withdraw(FewKeys)

test "any history gives the model's file" (
  batches: List<List<Step>>,
  slot_size: SmallSlot,
  seed: u64,
) {
  var trial = Trial(Settings { slot_size, seed })
  for batch in batches {
    trial.apply(batch.map(step => match step {
      :file(key, size, filler) => filing(key, size, filler)
      :withdraw(key) => withdrawal(key)
    }))
  }
}

test "so does a long history, which fills the table and empties it again" {
  var rng = random.new(each(1, 2, 3)), trial = Trial()
  for _ in 0..150 {
    trial.apply(List.filled_by(1 + rng.below(4), _ => {
      change = withdrawal(rng.below(80))
      if trial.expected.has(change.key) and rng.below(3) == 0 { return change }
      Change { ..change, value: List.filled(rng.below(80), u8(rng.below(2))) }
    }))
  }

  for key in trial.expected.keys() { trial.apply([Change { key, value: none }]) }
}

test "so does a table that's resized in several bands" {
  var trial = Trial()
  trial.apply(List.filled_by(1536, key => filing(key)))
  trial.apply([filing(-1)])
  trial.apply([withdrawal(0)])
  trial.apply([filing(1, 500_000), withdrawal(2)])
  trial.apply([filing(1, 10), filing(2)])
}

test "so do records that all want one slot, even the last" {
  var trial = Trial()
  keys = keys_at(each(0, 14, 15), 14)
  for key in keys { trial.apply([filing(key)]) }
  for key in keys { trial.apply([withdrawal(key)]) }

  trial.apply(keys[..12].map(key => filing(key)))
  trial.apply([withdrawal(keys[0]), filing(keys[12]), withdrawal(keys[1])])
  trial.apply(keys[2..13].map(key => withdrawal(key)))
}

test "so do the largest slots, and a key that's longer than one" {
  var trial = Trial(Settings { slot_size: 65_536 })
  key = List.filled(100_000, u8('k'))
  trial.apply([Change { key, value: [] }, Change { key: [], value: key }])
  trial.apply([Change { key, value: none }])
}

test "a small change to a large table writes little" {
  var trial = Trial()
  trial.apply(List.filled_by(2000, key => filing(key)))
  earlier = Disk.write_at.calls.size
  trial.apply([filing(-1), withdrawal(7)])
  expect 0 < Disk.write_at.calls[earlier..].sum(call => call.args.data.size) < 2000
}
