// Refreshes that run at the same time as other commands.
import file_details
import io
import server/scenarios {
  CommandResult, check_concurrent, read_file_bytes, run_command, start_command, wait, write_file,
}
import ./helpers/commands { bytes_of, has_bytes, refused, succeed }
import ./helpers/dockets { cases, docket_of, earlier_copy, with_copy }
import ./helpers/interruptions { interfere_with }

test "a refresh takes turns with commands on either docket, and with other refreshes"
    with scenarios {
  set_time_limit(120s)
  refresh = "d export --replace e"
  other = each(
    "e dump",
    "e put --sealed new secret",
    "d seal cv-1/1",
    "d export --replace --prefix cv-3/ e",
  )
  (first, second) = each((refresh, other), (other, refresh))
  with_copy(() => check_concurrent(first, second))
}

test "two refreshes in opposite directions don't wait for each other forever" with scenarios {
  set_time_limit(120s)
  (from, to) = each(("d", "e"), ("e", "d"))
  with_copy(
    () => check_concurrent(
      "{from} export --replace --with-sealed {to}",
      "{to} export --replace --with-sealed {from}",
    )
  )
}

test "a copy can be read while its refresh waits for the original" with scenarios {
  with_copy(() => {
    if each(false, true) { io.save("d", bytes_of("d")) }
    busy = io.open_to_write("d")
    busy.lock()
    refresh = start_command("d export --replace e")
    wait(1s)
    expect start_command("e list").wait_for_exit(1s) == 0
    _ = take busy
    expect refresh.wait_for_exit(1s) == 0
  })
}

fn is_unlocked(name: Path) -> Bool {
  io.open(name).lock(0s, shared: true) catch io.Error { reason: :busy, .. } { return false }
  true
}

test "of two first refreshes at once, one replaces the other's copy" with scenarios {
  with_copy(() => {
    first = interfere_with("d export --replace --prefix cv-1/ new", 70, () => {
      // No system can make a file and lock it in one step, so this leaves out the moment between.
      if io.exists("new") and is_unlocked("new") and bytes_of("new").is_empty() { return false }
      succeed("d export --replace --prefix cv-3/ new")
      true
    }) else return

    expect first == CommandResult {}
    expect bytes_of("new") == docket_of([cases[0]]) or bytes_of("new") == docket_of([cases[3]])
  })
}

test "a slow refresh doesn't bring back a record that a later one left out" with scenarios {
  set_time_limit(120s)
  with_copy(() => {
    if each(false, true) { io.save("d", bytes_of("d")) }  // This reverses their inodes' order.
    slow = interfere_with("d export --replace e", 170, () => {
      succeed("d seal cv-1/1")
      succeed("d export --replace e")
      true
    }) else return

    expect slow == CommandResult {}
    expect bytes_of("e") == docket_of([cases[3]])
  })
}

test "a slow refresh doesn't bring back an entry that was sealed in a restored backup"
    with scenarios {
  set_time_limit(120s)
  with_copy(() => {
    succeed("d export --with-sealed backup")
    slow = interfere_with("d export --replace e", 170, () => {
      io.rename("backup", "d")
      succeed("d seal cv-1/1")
      succeed("d export --replace e")
      true
    }) else return

    expect run_command("e get cv-1/1") == refused(1, "no such record: cv-1/1")
    expect slow == CommandResult {} or slow == refused(3, "d: it has changed since it was read")
  })
}

// How the name court/current comes to lead to the docket in the folder restored.
type Restoring = file_moved | folder_moved | link_changed

fn restore(restoring: Restoring) {
  match restoring {
    :file_moved => io.rename("restored/d", "court/d")
    :folder_moved => {
      io.rename("court", "retired")
      io.rename("restored", "court")
    }
    :link_changed => {
      io.remove("court/current")
      file_details.make_symlink("../restored/d", "court/current")
    }
  }
}

// What has the name e. With `cleared`, nothing has at first, and the later copy is removed again.
type Target = older_file | newer_file | absent | cleared

test "however its original is replaced, a slow refresh brings back nothing" with scenarios {
  set_time_limit(120s)
  (restoring, target) = (each(Restoring.all), each(Target.all))
  refresh = "court/current export --replace e"
  with_copy(() => {
    for folder in ["court", "restored"] {
      io.make_folders("./{folder}")
      write_file("{folder}/d", docket_of(cases))
      file_details.make_symlink("d", "./{folder}/current")
    }

    if target is :newer_file { io.save("e", earlier_copy()) }
    if target is :absent | :cleared { io.remove("e") }
    slow = interfere_with(refresh, 190, () => {
      is_just_made = io.exists("e") and not has_bytes("e")
      restore(restoring)
      succeed("court/current seal cv-1/1")
      later = run_command(refresh)
      if is_just_made and later == refused(4, "e: not a docket file") { return false }

      expect later == CommandResult {}
      if target is :cleared { io.remove("e") }
      true
    }) else return

    expect slow.exit_code is 0 | 3
    expect read_file_bytes("e") == docket_of([cases[3]])
      or (target is :cleared and not io.exists("e"))
  })
}
