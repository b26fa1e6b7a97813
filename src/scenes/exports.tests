// Copying a docket to a new name.
import file_details
import io
import server/scenarios {
  CommandResult, count_files_containing, count_writes_containing, read_file_bytes, run_command,
  set_disk_fault, write_file,
}
import ./helpers/commands { bytes_of, has_bytes, printed, refused, succeed }
import ./helpers/dockets { cases, docket_of, earlier_copy, with_copy, with_docket }
import ./helpers/interruptions { interfere_with }

test "an export is an exact copy, and replaces nothing" with scenarios {
  with_docket(() => {
    succeed("d put a entry")
    succeed("d export e")
    for name in ["d", "e"] {
      expect run_command("d export {name}") == refused(3, "{name}: it already exists")
    }

    expect bytes_of("e") == bytes_of("d")

    set_disk_fault(:full)
    expect run_command("d export f").exit_code == 3
    expect read_file_bytes("f") is none
  })
}

test "a copy of one case is the docket in which only that was filed" with scenarios {
  with_docket(() => {
    succeed("d apply", "put\tcv-1/1\tComplaint\nput\tcv-10/1\tPetition\n")
    succeed("alone create --slot-size 64")
    succeed("d export --prefix cv-2/ nothing")
    expect bytes_of("nothing") == bytes_of("alone")

    succeed("alone put cv-1/1 Complaint")
    succeed("d export --prefix cv-1/ case")
    expect bytes_of("case") == bytes_of("alone")
    expect run_command("d export --prefix cv-2/ case") == refused(3, "case: it already exists")
    expect bytes_of("case") == bytes_of("alone")

    set_disk_fault(:full)
    expect run_command("d export --prefix cv-1/ f").exit_code == 3
    expect read_file_bytes("f") is none
  })
}

test "a copy only has sealed records if they're asked for, and they stay sealed" with scenarios {
  with_docket(() => {
    write_file("d", docket_of(cases))
    succeed("d export public")
    expect bytes_of("public") == docket_of([cases[0], cases[3]])
    succeed("d export --prefix cv-1/ case")
    expect bytes_of("case") == docket_of(cases[..1])
    succeed("d export --prefix cv-2/ sealed-case")
    expect bytes_of("sealed-case") == docket_of([])

    succeed("d export --with-sealed backup")
    expect bytes_of("backup") == docket_of(cases)
    succeed("d export --with-sealed --prefix cv-1/ appeal")
    expect bytes_of("appeal") == docket_of(cases[..2])
    expect bytes_of("d") == docket_of(cases)
  })
}

test "whatever fails, an export writes no sealed record, and no part passes for a copy"
    with scenarios {
  set_time_limit(120s)
  with_docket(() => {
    write_file("d", docket_of(cases))
    io.sync("d")
    writes = count_writes_containing("secret")
    outcome = simulate(() => run_command("d export e"))
    expect count_writes_containing("secret") == writes and count_files_containing("secret") == 1
    expect bytes_of("d") == docket_of(cases)

    left = read_file_bytes("e")
    if left != docket_of([cases[0], cases[3]]) {
      expect outcome.exit_code != 0
      expect run_command("e list").exit_code == if left is none { 3 } else { 4 }
    }
  })
}

test "an export leaves a docket that's moved over its copy alone" with scenarios {
  with_copy(() => {
    outcome = interfere_with("d export {each("", "--replace")} t", 60, () => {
      if not has_bytes("t") { return false }
      io.rename("e", "t")
      true
    }) else return

    expect run_command("t get old") == printed("stale")
    expect outcome == CommandResult {}
      or outcome == refused(3, "t: it was removed or replaced while the copy was being written")
  })
}

// How the name t passes to another file.
type Takeover = moved_over | exported_again | moved_aside

// Gives the name t to a docket that has e's bytes.
fn take_name(takeover: Takeover) {
  match takeover {
    :moved_over => io.rename("e", "t")
    :exported_again => {
      io.remove("t")
      succeed("e export t")
    }
    :moved_aside => {
      io.rename("t", "aside")
      io.rename("e", "t")
    }
  }
}

test "whenever another file takes its name, and however it ends, an export leaves that file"
    with scenarios {
  set_time_limit(120s)
  options = each("", "--with-sealed", "--replace")
  (takeover, fills_disk) = (each(Takeover.all), each(false, true))
  with_copy(() => {
    outcome = interfere_with("d export {options} t", 60, () => {
      if not io.exists("t") { return false }
      take_name(takeover)
      if fills_disk { set_disk_fault(:full, optional: true) }
      true
    }) else return

    expect outcome.exit_code is 0 | 3
    expect io.read("t") == earlier_copy()
  })
}

test "an export that fails doesn't remove a link to its own part of a copy" with scenarios {
  with_copy(() => {
    outcome = interfere_with("d export t", 60, () => {
      if not io.exists("t") or has_bytes("t") { return false }
      io.rename("t", "aside")
      file_details.make_symlink("aside", "t")
      set_disk_fault(:full)
      true
    }) else return

    expect outcome.exit_code == 3 and io.stat_no_follow("t")?.kind == :link
  })
}
