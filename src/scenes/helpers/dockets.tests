// The dockets that scenes begin with. The court's is named d, and its copy e.
import server/scenarios { write_file }
import ../../model
import ../../main { with_machine }
import ./commands { succeed }

// These are written out, and not imported, so that the tests notice if a format changes.
const mark_offset = 48
pub const header_size = 64
const smallest_slot = 64
pub const journal_flag_offset = 76

pub fn is_marked(bytes: [u8]) -> Bool { bytes[mark_offset..header_size].any(byte => byte != 0) }

// Flips a bit in a slot's last byte. The docket has the smallest slots.
pub fn with_damaged_slot(take bytes: List<u8>, position: Size) -> List<u8> {
  bytes[header_size + (position + 1) * smallest_slot - 1] ^= 1
  bytes
}

// Runs a scene on a machine that has an empty docket named d, with the smallest slots.
pub fn with_docket(scene: fn()) {
  with_machine(() => {
    succeed("d create --slot-size 64")
    scene()
  })
}

// Each starts from a docket with a short record a, and a record b of `size` bytes.
pub table Workload | size: Size | arguments: Str {
  insert           | 200        | "d put c 'An entry that is long enough for two pieces'"
  replace          | 200        | "d put b shorter"
  withdraw         | 200        | "d delete b"
  seal             | 200        | "d seal a b"
  put_sealed       | 200        | "d put --sealed b shorter"
  grow             | 340        | "d put c entry"
  shrink           | 400        | "d delete b"
}

pub fn with_records_for(workload: Workload, scene: fn()) {
  with_docket(() => {
    succeed("d apply", "put\ta\tentry\nput\tb\t{"x".repeat(workload.size)}\n")
    scene()
  })
}

// Returns a docket with the smallest slots, in which the records whose values begin with "secret"
// are sealed.
pub fn docket_of(filed: [(Str, Str)]) -> List<u8> {
  contents = Map.of(filed, ((key, value)) => (copy key.bytes, copy value.bytes))
  sealed = Set.of(contents.filter_map((key, value) => {
    if value.starts_with("secret") { some(copy key) } else { none }
  }))

  model.file_bytes(contents, 64, 0, sealed: sealed)
}

pub const cases: [(Str, Str)] = [
  ("cv-1/1", "Complaint"),
  ("cv-1/2", "secret informant"),
  ("cv-2/1", "secret petition"),
  ("cv-3/1", "Order"),
]

// A docket with other settings than d's, and one public record.
pub fn earlier_copy(slot_size: Int = 80, version: u8 = 3) -> List<u8> {
  model.file_bytes(Map.of_pairs([(copy "old".bytes, copy "stale".bytes)]), slot_size, 5, version)
}

// Runs a scene in which d has the cases, and e is an earlier copy.
pub fn with_copy(scene: fn()) {
  with_docket(() => {
    write_file("d", docket_of(cases))
    write_file("e", earlier_copy())
    scene()
  })
}

// A refresh of e from d, which has the cases and this many bytes of a public exhibit.
pub table Refresh | exhibit: Size {
  shrinks         | 0
  grows           | 400
}

// Gives the scene the bytes that e should end up with.
pub fn with_refresh(refresh: Refresh, scene: fn(List<u8>)) {
  with_copy(() => {
    succeed("d put exhibit", "x".repeat(refresh.exhibit))
    fresh = docket_of([cases[0], cases[3], ("exhibit", "x".repeat(refresh.exhibit))])
    expect (fresh.size > earlier_copy().size) == (refresh is :grows)
    scene(fresh)
  })
}
