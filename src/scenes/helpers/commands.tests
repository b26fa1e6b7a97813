// Runs commands in a scene, and looks at what they print and leave.
import server/scenarios { CommandResult, read_file_bytes, run_command }

pub fn succeed(arguments: Str, input: [u8] = []) {
  expect run_command(arguments, input) == CommandResult {}
}

pub fn printed(stdout: Str) -> CommandResult { CommandResult { stdout } }

pub fn refused(exit_code: Int, message: Str) -> CommandResult {
  CommandResult { exit_code, stderr: "docket: {message}\n" }
}

// What a command on d gets beside another docket's journal.
pub fn refused_for_journal() -> CommandResult {
  refused(
    4,
    "d: d.docket-journal may be another docket's journal. Move it beside the docket that it belongs to, or remove it if that docket is gone",
  )
}

pub fn bytes_of(name: Str) -> List<u8> { read_file_bytes(name) else panic("a file is missing") }

pub fn has_bytes(name: Str) -> Bool {
  read_file_bytes(name) is some(bytes) and not bytes.is_empty()
}
