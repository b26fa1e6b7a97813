import file_details
import system { FakeDisk, FakeStdin }
import ./file_format { Settings }

with Fs, Disk, FileInfo, FileControl = FakeDisk.new(), Stdin = FakeStdin.new("")

// The journal doesn't look inside slots, so these files just repeat one byte after their headers.
data Version { filler: u8, slot_count: u8 }

const original = Version { filler: 'a', slot_count: 70 }
const smaller = Version { filler: 'b', slot_count: 16 }
const larger = Version { filler: 'c', slot_count: 140 }

fn Version.header(self) -> Header { Header { settings: Settings {}, slot_count: @slot_count } }

fn Version.slots(self) -> List<u8> { List.filled(@header().file_size() - header_size, @filler) }

fn Version.bytes(self) -> List<u8> { concat([@header().encode(), no_mark, @slots()]) }

fn change_to(version: Version) {
  commit(io.open_to_write("d", create: false), "d", (edit writer) => {
    slots = version.slots()
    writer.patch(header_size + 1000, slots[1000..])
    writer.patch(header_size, slots[..500])
    writer.patch(header_size + 500, slots[500..1000])
    version.header()
  })
}

fn recovered() -> List<u8> {
  file = io.open_to_write("d", create: false)
  if needs_recovery(file, "d") { recover(file, "d") }
  expect io.list_names(".") == ["d"]
  io.read("d")
}

// Leaves the file marked, by failing each of a change's operations in turn until that happens.
fn interrupt_change_to(version: Version) {
  for passing in 0..20 {
    Fs.failing_changes = [passing]
    change_to(version) catch _ {
      if read_mark(io.open("d")) != no_mark { return }
      expect recovered() == original.bytes()
      continue
    }

    // A change goes on if its journal can't be given the file's attributes.
    expect recovered() == version.bytes()
    io.save("d", original.bytes())
  }

  panic("no failure left the file marked")
}

test "a change is made, and its journal is removed" {
  target = each(smaller, larger)
  io.save("d", original.bytes())
  change_to(target)
  expect io.read("d") == target.bytes() and io.list_names(".") == ["d"]
}

test "a power cut leaves the old file or the new one" {
  target = each(smaller, larger)
  io.save("d", original.bytes())
  Disk.power_loss_after = each(0..20)
  was_reported_done = {
    change_to(target)
    true
  } catch _ {
    false
  }

  Disk.restart(each(0..8))

  bytes = recovered()
  expect bytes == target.bytes() or (bytes == original.bytes() and not was_reported_done)
}

test "a change that finds no room is dropped at once" {
  io.save("d", original.bytes())
  Fs.free_bytes = each(0, 1000, larger.bytes().size + 1000)
  expect change_to(larger) fails io.Error { reason: :full, .. }
  expect io.read("d") == original.bytes() and io.list_names(".") == ["d"]
}

test "a torn mark still commits the change" {
  io.save("d", original.bytes())
  interrupt_change_to(smaller)
  io.open_to_write("d").write_at(mark_offset + each(0, 8), [0; 8])
  expect recovered() == smaller.bytes()
}

test "a marked file is refused without its own journal, and left alone" {
  io.save("d", original.bytes())
  interrupt_change_to(smaller)
  marked = io.read("d")

  io.open_to_write("d.docket-journal").write_at(100, "x")
  expect recovered() fails Problem.mismatched
  io.remove("d.docket-journal")
  expect recovered() fails Problem.missing
  expect io.read("d") == marked
}

test "a journal isn't applied to a file that has since been replaced" {
  io.save("d", original.bytes())
  interrupt_change_to(smaller)
  patches = io.read("d.docket-journal")
  io.save("d", larger.bytes())
  expect recovered() fails Problem.foreign(_)
  expect io.read("d") == larger.bytes() and io.read("d.docket-journal") == patches
}

test "a replaced file's journal isn't removed by a user who can't write it, or read it" {
  io.save("d", original.bytes())
  interrupt_change_to(smaller)
  io.save("d", original.bytes())
  file_details.chmod("d.docket-journal", each(0o444, 0))
  expect recovered() fails Problem.foreign(_)
}

test "a marked file recovers from a copy of its journal, even a read-only one or a link" {
  io.save("d", original.bytes())
  interrupt_change_to(smaller)
  io.save("d", io.read("d"))
  io.save("../patches", io.read("d.docket-journal"))
  io.remove("d.docket-journal")
  if each(true, false) {
    file_details.make_symlink("../patches", "d.docket-journal")
  } else {
    io.copy_file("../patches", "d.docket-journal")
    file_details.chmod("d.docket-journal", 0o444)
  }

  expect recovered() == smaller.bytes()
}

// Returns the journal that earlier builds wrote for a change, which has no label.
fn unlabeled_journal(version: Version) -> List<u8> {
  slots = version.slots()
  concat([
    u64(header_size).le_bytes(),
    u32(slots.size).le_bytes(),
    slots,
    u64(0).le_bytes(),
    u32(mark_offset).le_bytes(),
    version.header().encode(),
  ])
}

test "an earlier build's committed change is finished" {
  patches = unlabeled_journal(smaller)
  io.save("d.docket-journal", patches)
  io.save("d", concat([original.header().encode(), sha256.sha256(patches)[..16], original.slots()]))
  expect recovered() == smaller.bytes()
}

test "an unmarked file drops an earlier build's journal, unless that's finished" {
  patches = unlabeled_journal(smaller)
  io.save("d", original.bytes())
  io.save("d.docket-journal", patches[..each(0, 12, 100, patches.size - 1)])
  expect recovered() == original.bytes()

  io.save("d.docket-journal", patches)
  expect recovered() fails Problem.foreign(_)
}

test "a change to a file that was moved leaves the new file's journal alone" {
  io.save("d", original.bytes())
  moved = io.open_to_write("d", create: false)
  io.make_folders("../archive")
  io.rename("d", "../archive/d")
  io.save("d", original.bytes())
  interrupt_change_to(smaller)

  expect commit(moved, "d", (edit _writer) => original.header()) fails io.Error { .. }
  expect recovered() == smaller.bytes()
}

test "a journal is as private as its docket" {
  io.save_private("d", original.bytes())
  interrupt_change_to(smaller)
  expect file_details.metadata("d.docket-journal", follow: false)?.mode == 0o600
}
