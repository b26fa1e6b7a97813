// A slow and obvious model of the file. It's given the records and not their history, and it shares
// no code with the engine.
import crc
import sha256
import siphash

pub type Contents = Map<List<u8>, List<u8>>
pub type Seals = Set<List<u8>>  // the keys of the sealed records

data Entry { priority: (u64, u64, u64, Int), id: List<u8>, number: Int, payload: List<u8> }

pub fn file_bytes(
  contents: Contents,
  slot_size: Int,
  seed: u64,
  version: u8 = 3,
  sealed: Seals = Set(),
) -> List<u8> {
  var entries = List<Entry>()
  for key, value in contents {
    entries.append(entries_of(key, value, sealed.has(key), slot_size, seed))
  }

  slots = arrange(entries)

  var table_bytes = List<u8>()
  for position, slot in slots {
    var body = List<u8>()
    if slot is some(entry) {
      body.put_le32(u32(entry.payload.size))
      body.extend(entry.id)
      body.put_le64(u64(entry.number))
      body.extend(entry.payload)
    }

    body.grow_to(slot_size - 4, 0)
    table_bytes.put_le32(
      if version == 3 {
        u32.wrap(siphash.siphash13([0; 16], u64(position), body))
      } else {
        crc.crc32c(0, concat([u64(position).le_bytes(), body]))
      }
    )

    table_bytes.extend(body)
  }

  if version == 1 {
    return first_header(seed, [contents.size, entries.size, slots.size], slot_size) + table_bytes
  }

  file_around(table_bytes, slot_size, seed, contents.size, entries.size, version)
}

// Puts a header before the bytes of some slots, and their tree after them.
pub fn file_around(
  slots: [u8],
  slot_size: Int,
  seed: u64,
  records: Int,
  pieces: Int,
  version: u8 = 3,
) -> List<u8> {
  checksums = slots.chunks(slot_size).map(slot => copy slot[..4]).join([])
  var level = digests(checksums, 4 * 4096.ceil_div(slot_size)), tree = List<u8>()
  loop {
    tree.extend(level)
    level = digests(level, 128)
    if level.size == 8 { break }
  }

  var header = copy "DOCKET".bytes
  header.extend([0, version])
  header.put_le64(seed)
  for n in [records, pieces, slots.size / slot_size] { header.extend(u64(n).le_bytes()[..6]) }
  header.put_le16(u16(slot_size - 1))
  header.extend(level)
  header.put_le32(crc.crc32c(0, header))
  header.grow_to(64, 0)
  concat([header, slots, tree])
}

fn digests(bytes: [u8], run_size: Int) -> List<u8> {
  var joined = List<u8>()
  for run in bytes.chunks(run_size) { joined.put_le64(siphash.siphash13([0; 16], 0, run)) }
  joined
}

fn entries_of(key: [u8], value: [u8], is_sealed: Bool, slot_size: Int, seed: u64) -> List<Entry> {
  var id = [u8(0); 16]
  id.copy_from(sha256.sha256(concat([seed.le_bytes(), key]))[..16])

  var bytes = concat([varint(key.size), varint(value.size), key, value])
  if is_sealed { bytes = [0x80, 0] + bytes }

  var entries = List<Entry>()
  for payload in bytes.chunks(slot_size - 32) {
    number = entries.size
    hash = siphash.siphash(id, u64(number).le_bytes())
    priority = (hash, id.load_le64(0), id.load_le64(8), number)
    entries.push(Entry { priority, id: copy id[..], number, payload })
  }

  entries
}

fn varint(n: Int) -> List<u8> {
  if n < 128 { [u8(n)] } else { [u8(128 + n % 128)] + varint(n / 128) }
}

// Linear probing, in which an entry takes the slot of any that it has priority over.
fn arrange(entries: [Entry]) -> List<Entry?> {
  var bits = 4
  while entries.size > (1 << bits) / 4 * 3 { bits += 1 }

  var slots: List<Entry?> = List.filled(1 << bits, none)
  for entry in entries {
    var position = Int(entry.priority.0 >> (64 - bits)), carried: Entry? = entry
    while carried?.priority is some(priority) {
      if position == slots.size { slots.push(none) }
      is_held = slots[position] is some(holder) and holder.priority < priority
      if not is_held { swap(edit carried, edit slots[position]) }
      position += 1
    }
  }

  slots
}

fn first_header(seed: u64, counts: [Int], slot_size: Int) -> List<u8> {
  var header = copy "DOCKET".bytes
  header.extend([0, 1])
  header.put_le64(seed)
  for count in counts { header.put_le64(u64(count)) }
  header.put_le32(u32(slot_size))
  header.put_le32(crc.crc32c(0, header))
  header.grow_to(64, 0)
  header
}
