// Stops a command partway, and changes the files under it.
import io
import sim
import server/scenarios { CommandResult, HostProcess, run_command, start_command, wait, write_file }
import ../../model
import ./commands { bytes_of, printed }
import ./dockets { header_size, is_marked }

// Runs a command, and kills it just before this file operation. Returns false if it ended first.
pub fn kill_before(operation: Int, arguments: Str) -> Bool {
  (_, killed) =
    sim.pause_at_file_operation(operation, 1s, () => run_command(arguments), id => sim.kill(id))
  killed is not none
}

// Kills a change as soon as it has overwritten a slot.
pub fn kill_once_half_changed(name: Str, command: Str) {
  before = bytes_of(name)
  for operation in 1..100 {
    expect kill_before(operation, "{name} {command}")
    if bytes_of(name)[header_size..before.size] != before[header_size..] { return }
    expect run_command("{name} check") == printed("ok\n")
    write_file(name, before)
  }

  panic("no kill left the file half changed")
}

// Returns false if the docket still isn't marked after a change has had plenty of time to mark it.
pub fn wait_for_mark(name: Str) -> Bool {
  for _ in 0..100 {
    if is_marked(bytes_of(name)) { return true }
    wait(1ms)
  }

  false
}

// Starts a command, and returns once it has committed a change to the docket with this name.
pub fn start_until_marked(arguments: Str, name: Str) -> HostProcess {
  process = start_command(arguments)
  expect wait_for_mark(name)
  process
}

// Runs `work`, and pauses it for `interfere`. The test is repeated with that pause before each file
// operation. Returns both results, or none if the work ended first.
pub fn pause_at_each_operation<A, B>(
  most_operations: Int,
  work: concurrent fn() -> A,
  interfere: concurrent fn() -> B,
) -> (A, B)? {
  operation = each(1..=most_operations)
  longest_pause = 5s  // A longer wait for a lock would be logged.
  (outcome, interference) =
    sim.pause_at_file_operation(operation, longest_pause, work, _ => interfere())
  if operation == most_operations { expect interference is none }  // So no operation was left out.
  (outcome, try interference)
}

// Pauses a command in that way. Returns none if it ended first, or if `interfere` returned false to
// pass over that moment.
pub fn interfere_with(
  arguments: Str,
  most_operations: Int,
  interfere: concurrent fn() -> Bool,
) -> CommandResult? {
  (outcome, has_acted) =
    try pause_at_each_operation(most_operations, () => run_command(arguments), interfere)
  if has_acted { outcome } else { none }
}

// Moves d aside, and puts an empty docket in its place.
pub fn move_aside(name: Path) {
  io.rename("d", name)
  write_file("d", model.file_bytes(Map(), 64, 0))
}

// Replaces a file's bytes and keeps its inode, as cp does.
pub fn overwrite(name: Path, bytes: [u8]) {
  file = io.open_to_write(name)
  file.resize(bytes.size)
  file.write_at(0, bytes)
  file.sync()
}
