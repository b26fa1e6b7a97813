// Dockets that are removed or replaced while a command is using them.
import file_details
import io
import server/scenarios {
  CommandResult, read_file_bytes, run_command, start_command, wait, write_file,
}
import ./helpers/commands { bytes_of, has_bytes, printed, succeed }
import ./helpers/dockets { earlier_copy, journal_flag_offset, with_copy }
import ./helpers/interruptions {
  interfere_with, kill_once_half_changed, overwrite, start_until_marked,
}

// Each writes e through a journal.
table Writing | arguments: Str {
  refresh     | "d export --replace e"
  growing     | "e put new {"x".repeat(700)}"
  withdrawal  | "e delete old"
  conversion  | "e info"
}

// How e's file loses that name, to nothing or to another docket. With `has_twin`, it keeps another.
type Removal = removed | moved_over | has_twin

fn remove_e(removal: Removal) {
  if removal is :has_twin { file_details.make_hard_link("e", "twin") }
  if removal is :removed { io.remove("e") } else { io.save("e", earlier_copy(64)) }
}

fn expect_no_trace_of(removal: Removal, outcome: CommandResult) {
  expect read_file_bytes("e.docket-journal") is none
  expect outcome.exit_code is 0 | 3 and not outcome.stderr.contains("the next command")
  if removal is :has_twin { expect run_command("twin check") == printed("ok\n") }
  if removal is not :removed { expect run_command("e check") == printed("ok\n") }
}

test "whenever its docket is removed, a command leaves no journal" with scenarios {
  set_time_limit(120s)
  (writing, removal) = (each(Writing.all), each(Removal.all))
  with_copy(() => {
    if writing is :conversion { write_file("e", earlier_copy(version: 1)) }
    outcome = interfere_with(writing.arguments, 170, () => {
      remove_e(removal)
      true
    }) else return

    expect_no_trace_of(removal, outcome)
  })
}

test "a recovery whose docket is removed once it has begun leaves no journal" with scenarios {
  set_time_limit(120s)
  (is_committed, removal) = (each(true, false), each(Removal.all))
  with_copy(() => {
    kill_once_half_changed("e", "put new {"x".repeat(700)}")
    if not is_committed {
      overwrite("e", earlier_copy() + [0])
      io.open_to_write("e.docket-journal").write_at(journal_flag_offset, [0])
    }

    left = (bytes_of("e"), bytes_of("e.docket-journal"))
    outcome = interfere_with("e info", 90, () => {
      if (bytes_of("e"), read_file_bytes("e.docket-journal") else []) == left { return false }
      remove_e(removal)
      true
    }) else return

    expect_no_trace_of(removal, outcome)
  })
}

test "removing a copy during its refresh doesn't lock anyone out of the next one" with scenarios {
  set_time_limit(120s)
  with_copy(() => {
    _ = interfere_with("d export --replace e", 170, () => {
      if not has_bytes("e.docket-journal") { return false }
      io.remove("e")
      succeed("d seal cv-1/1")
      succeed("d export e")
      true
    }) else return

    expect run_command("e get cv-3/1") == printed("Order")
    expect read_file_bytes("e.docket-journal") is none
    succeed("d export --replace e")
  })
}

test "a change that waited for a removed docket isn't told that it's damaged" with scenarios {
  with_copy(() => {
    first = start_until_marked("e delete old", "e")
    first.signal(:stop)
    second = start_command("e put new entry")
    wait(1s)
    remove_e(:moved_over)
    first.signal(:cont)

    expect first.wait_for_exit(1s) == 3 and second.wait_for_exit(1s) == 3
    expect first.stderr()
      == "docket: e: it was removed or replaced during a change, so the change was dropped\n"
    expect second.stderr() == "docket: e: it has changed since it was read\n"
    expect bytes_of("e") == earlier_copy(64) and read_file_bytes("e.docket-journal") is none
  })
}

test "a reader who can't write, and waited for a removed copy, reads the next one" with scenarios {
  with_copy(() => {
    refresh = start_until_marked("d export --replace e", "e")
    refresh.signal(:stop)
    reading = start_command("e get old")
    wait(1s)
    remove_e(:moved_over)
    file_details.chmod("e", 0o444)
    refresh.signal(:cont)

    expect refresh.wait_for_exit(1s) == 3 and reading.wait_for_exit(1s) == 0
    expect reading.stdout() == "stale"
  })
}
