// A slow and obvious model of the file. It's given the records and not their history, and it shares
// no code with the engine.
import crc
import sha256
import siphash

pub type Contents = Map<List<u8>, List<u8>>

data Entry { priority: (u64, u64, u64, Int), id: List<u8>, number: Int, payload: List<u8> }

pub fn file_bytes(contents: Contents, slot_size: Int, seed: u64) -> List<u8> {
  var entries = List<Entry>()
  for key, value in contents { entries.append(entries_of(key, value, slot_size, seed)) }
  slots = arrange(entries)

  var file = copy "DOCKET".bytes
  file.extend([0, 1])
  for number in [seed, u64(contents.size), u64(entries.size), u64(slots.size)] {
    file.put_le64(number)
  }

  file.put_le32(u32(slot_size))
  file.put_le32(crc.crc32c(0, file))
  file.grow_to(64, 0)

  for position, slot in slots {
    var body = List<u8>()
    if slot is some(entry) {
      body.put_le32(u32(entry.payload.size))
      body.extend(entry.id)
      body.put_le64(u64(entry.number))
      body.extend(entry.payload)
    }

    body.grow_to(slot_size - 4, 0)
    file.put_le32(crc.crc32c(0, concat([u64(position).le_bytes(), body])))
    file.extend(body)
  }

  file
}

fn entries_of(key: [u8], value: [u8], slot_size: Int, seed: u64) -> List<Entry> {
  var id = [u8(0); 16]
  id.copy_from(sha256.sha256(concat([seed.le_bytes(), key]))[..16])

  var entries = List<Entry>()
  for payload in concat([varint(key.size), varint(value.size), key, value]).chunks(slot_size - 32) {
    number = entries.size
    hash = siphash.siphash(id, u64(number).le_bytes())
    priority = (hash, id.load_le64(0), id.load_le64(8), number)
    entries.push(Entry { priority, id: copy id[..], number, payload })
  }

  entries
}

fn varint(n: Int) -> List<u8> {
  if n < 128 { [u8(n)] } else { [u8(128 + n % 128)] + varint(n / 128) }
}

// Linear probing, in which an entry takes the slot of any that it has priority over.
fn arrange(entries: [Entry]) -> List<Entry?> {
  var bits = 4
  while entries.size > (1 << bits) / 4 * 3 { bits += 1 }

  var slots: List<Entry?> = List.filled(1 << bits, none)
  for entry in entries {
    var position = Int(entry.priority.0 >> (64 - bits)), carried: Entry? = entry
    while carried?.priority is some(priority) {
      if position == slots.size { slots.push(none) }
      is_held = slots[position] is some(holder) and holder.priority < priority
      if not is_held { swap(edit carried, edit slots[position]) }
      position += 1
    }
  }

  slots
}
