// Dockets that are moved aside while a command is using them.
import io
import sim
import server/scenarios { CommandResult, read_file_bytes, run_command, start_command, write_file }
import ./helpers/commands { bytes_of, printed, refused_for_journal, succeed }
import ./helpers/dockets { is_marked, journal_flag_offset, with_docket, with_records_for }
import ./helpers/interruptions {
  interfere_with, kill_once_half_changed, move_aside, pause_at_each_operation, start_until_marked,
  wait_for_mark,
}

test "moving a docket aside during a command harms neither it nor its successor" with scenarios {
  set_time_limit(120s)
  with_docket(() => {
    succeed("d put a entry")
    if each(false, true) { write_file("d.docket-journal", "the start of a change") }
    first = interfere_with("d put b entry", 100, () => {
      move_aside("old")
      succeed("d put new entry")
      true
    }) else return

    // The first record goes to just one of the files, or is refused because of the move.
    keys = (run_command("old list"), run_command("d list"))
    if first == CommandResult {} {
      expect keys == (printed("a\nb\n"), printed("new\n"))
        or keys == (printed("a\n"), printed("b\nnew\n"))
    } else {
      expect first.exit_code == 3 and keys == (printed("a\n"), printed("new\n"))
    }

    expect read_file_bytes("d.docket-journal") is none
  })
}

test "a docket that's moved aside and its successor both survive pauses and kills" with scenarios {
  set_time_limit(120s)
  with_docket(() => {
    if each(false, true) { write_file("d.docket-journal", "the start of a change") }
    operation = each(1..=55)
    (_, second) = simulate(
      only: [:process_crash, :slow],
      () => sim.pause_at_file_operation(
        operation,
        10ms,
        () => run_command("d put b entry"),
        _ => {
          move_aside("old")
          run_command("d put new entry")
        },
      ),
    )

    if run_command("d check") == refused_for_journal() {
      io.rename("d.docket-journal", "old.docket-journal")
    }

    expect run_command("d check") == printed("ok\n")
    if second is not none { expect run_command("old check") == printed("ok\n") }
    if second?.exit_code == 0 { expect run_command("d get new") == printed("entry") }
  })
}

test "a command leaves the next journal alone if its own is moved with its docket" with scenarios {
  set_time_limit(120s)
  with_records_for(:replace, () => {
    succeed("d export next")
    kill_once_half_changed("next", "delete a b")
    if each(false, true) { kill_once_half_changed("d", "put b shorter") }
    first = interfere_with("d put c 3", 110, () => {
      // No system can check a name and remove it in one step, so this leaves out the last moment,
      // when the journal has its flag and the mark is gone.
      patches = read_file_bytes("d.docket-journal") else return false
      if patches.get(journal_flag_offset) == 1 and not is_marked(bytes_of("d")) { return false }

      io.rename("d", "old")
      io.rename("d.docket-journal", "old.docket-journal")

      // The successor is a docket whose change was cut off, with its journal.
      io.rename("next", "d")
      io.rename("next.docket-journal", "d.docket-journal")
      true
    }) else return

    // The record goes to just one of the files, or is refused because of the move.
    keys = (run_command("old list"), run_command("d list"))
    if first == CommandResult {} {
      expect keys == (printed("a\nb\nc\n"), printed(""))
        or keys == (printed("a\nb\n"), printed("c\n"))
    } else {
      expect first.exit_code is 3 | 4 and keys == (printed("a\nb\n"), printed(""))
    }
  })
}

test "three dockets that pass through one name each keep their change" with scenarios {
  set_time_limit(120s)
  with_docket(() => {
    first = start_until_marked("d put 1 entry", "d")
    first.signal(:stop)
    expect is_marked(bytes_of("d"))
    move_aside("one")

    second = start_command("d put 2 entry")
    expect second.wait_for_exit(100ms) is none  // It's waiting for the journal.
    second.signal(:stop)
    first.signal(:cont)
    expect first.wait_for_exit(1s) == 0

    (_, third) = pause_at_each_operation(
      70,
      () => {
        second.signal(:cont)
        second.wait_for_exit(100ms)
      },
      () => {
        move_aside("two")
        started = start_command("d put 3 entry")
        _ = wait_for_mark("d")
        started
      },
    ) else return

    // The second goes on while the third is halfway through its change, or is waiting.
    third.signal(:stop)
    _ = second.wait_for_exit(1s)
    third.signal(:cont)
    expect third.wait_for_exit(1s) == 0

    is_done = second.wait_for_exit(1s) == 0
    expect is_done or second.exit_code() == 3  // It may be refused because of the move.
    for (name, keys) in [("one", "1\n"), ("two", if is_done { "2\n" } else { "" }), ("d", "3\n")] {
      expect run_command("{name} check") == printed("ok\n")
      expect run_command("{name} list") == printed(keys)
    }
  })
}
