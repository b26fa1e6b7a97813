// What the next command makes of a change that was cut off, even if the docket has been moved
// since.
import io
import server/scenarios {
  check_all_or_nothing, power_loss, read_file_bytes, run_command, write_file,
}
import ../model
import ./helpers/commands { bytes_of, printed, refused_for_journal, succeed }
import ./helpers/dockets { Workload, header_size, is_marked, with_docket, with_records_for }
import ./helpers/interruptions { kill_before, kill_once_half_changed, overwrite }

test "whatever fails, even in recovery, a change is all or nothing" with scenarios {
  set_time_limit(120s)
  workload = each(Workload.all)
  with_records_for(workload, () => check_all_or_nothing(workload.arguments, reads: ["d dump"]))
}

test "recovery leaves exactly the old bytes or the new ones, and no journal" with scenarios {
  set_time_limit(120s)
  workload = each(Workload.all)
  with_records_for(workload, () => {
    before = bytes_of("d")
    succeed(workload.arguments)
    after = bytes_of("d")
    expect (after.size != before.size) == (workload is :grow | :shrink)
    write_file("d", before)

    outcome = simulate(() => run_command(workload.arguments))
    expect run_command("d get a") == printed("entry")
    recovered = bytes_of("d")
    expect recovered == after or (recovered == before and outcome.exit_code != 0)
    expect read_file_bytes("d.docket-journal") is none

    power_loss()
    expect bytes_of("d") == recovered
  })
}

test "a conversion from an earlier version survives whatever fails" with scenarios {
  set_time_limit(120s)
  with_docket(() => {
    contents = Map.of_pairs([(copy "a".bytes, copy "entry".bytes)])
    write_file("d", model.file_bytes(contents, 64, 0, version: each(1, 2)))
    _ = simulate(() => run_command("d info"))
    expect run_command("d get a") == printed("entry")
    expect bytes_of("d") == model.file_bytes(contents, 64, 0)
    expect read_file_bytes("d.docket-journal") is none
  })
}

test "a docket that's renamed with its journal recovers by itself" with scenarios {
  workload = each(Workload.grow, Workload.shrink)
  with_records_for(workload, () => {
    _ = simulate(only: [:crash, :power_loss], () => run_command(workload.arguments))
    io.rename("d", "e")
    if io.exists("d.docket-journal") { io.rename("d.docket-journal", "e.docket-journal") }
    expect run_command("e check") == printed("ok\n")
    expect read_file_bytes("e.docket-journal") is none
  })
}

test "a renamed docket works without its journal if the change hadn't reached it" with scenarios {
  with_records_for(:grow, () => {
    before = bytes_of("d")
    _ = kill_before(each(1..=55), "d put c entry")
    if bytes_of("d") != before { return }
    io.rename("d", "e")
    succeed("e delete b")
    expect run_command("e list") == printed("a\n")
  })
}

test "a half-changed docket keeps its journal when another takes its name" with scenarios {
  with_records_for(:replace, () => {
    succeed("d export backup")
    kill_once_half_changed("d", "delete a b")
    io.rename("d", "old")
    if each(true, false) { io.rename("backup", "d") } else { succeed("d create") }

    (successor, patches) = (bytes_of("d"), bytes_of("d.docket-journal"))
    for command in [
      "get a", "put c entry", "delete a", "apply", "list", "dump", "check", "export e", "info",
    ] {
      expect run_command("d {command}") == refused_for_journal()
    }

    expect bytes_of("d") == successor and bytes_of("d.docket-journal") == patches
    expect read_file_bytes("e") is none

    io.rename("d.docket-journal", "old.docket-journal")
    succeed("old list")
    expect run_command("d check") == printed("ok\n") and bytes_of("d") == successor
    expect read_file_bytes("old.docket-journal") is none
  })
}

test "an export leaves another docket's journal beside its copy alone" with scenarios {
  with_records_for(:replace, () => {
    succeed("d export source")
    kill_once_half_changed("d", "delete a b")
    io.rename("d", "old")
    patches = bytes_of("d.docket-journal")

    succeed("source export --prefix {each("''", "a")} d")
    expect run_command("d get a") == refused_for_journal()
    expect bytes_of("d.docket-journal") == patches

    io.rename("d.docket-journal", "old.docket-journal")
    succeed("old list")
    expect run_command("d get a") == printed("entry")
  })
}

// How a docket gives up its name. A copy leaves the inode to its successor, as a move to another
// disk may.
type Parting = renamed | copied

// What takes the name: the docket as it was before the change, as it would be after it, or another.
type Successor = backup | twin | stranger

test "however a change is cut off, no successor keeps its docket from recovering" with scenarios {
  set_time_limit(120s)
  workload = each(Workload.replace, Workload.grow, Workload.shrink)
  (parting, successor) = (each(Parting.all), each(Successor.all))
  with_records_for(workload, () => {
    before = bytes_of("d")
    succeed(workload.arguments)
    after = bytes_of("d")
    write_file("d", before)
    _ = simulate(only: [:crash, :power_loss], () => run_command(workload.arguments))

    left = bytes_of("d")
    replacement = match successor {
      :backup => copy before
      :twin => copy after
      :stranger => model.file_bytes(Map(), 64, 0)
    }

    if parting is :renamed {
      io.rename("d", "old")
      write_file("d", replacement)
    } else {
      // Nothing tells these from a docket that stayed in place, and d has all of old's records.
      if successor is :twin
          or (successor is :backup and left[header_size..].starts_with(before[header_size..])) {
        return
      }

      write_file("old", left)
      overwrite("d", replacement)
    }

    // Another power cut may follow the next command, and mustn't be what alters the journal.
    if io.exists("d.docket-journal") { io.sync("d.docket-journal") }
    patches = read_file_bytes("d.docket-journal")
    outcome = run_command("d check")
    expect bytes_of("d") == replacement
    if outcome != printed("ok\n") {
      expect outcome == refused_for_journal() and read_file_bytes("d.docket-journal") == patches
      io.rename("d.docket-journal", "old.docket-journal")
      expect run_command("d check") == printed("ok\n")

      // A copy that isn't marked can't show that the journal is its own.
      if parting is :copied and not is_marked(left) { write_file("old.docket-journal", "") }
    }

    expect run_command("old check") == printed("ok\n")
    expect bytes_of("old") == after or bytes_of("old") == before
    expect read_file_bytes("old.docket-journal") is none
  })
}
