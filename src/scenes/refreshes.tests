// Replacing an earlier copy: what that leaves, what it refuses, and what a fault does to it.
import file_details
import io
import server/scenarios {
  check_all_or_nothing, count_files_containing, count_writes_containing, power_loss,
  read_file_bytes, run_command, set_disk_fault, write_file,
}
import ./helpers/commands { bytes_of, printed, refused, succeed }
import ./helpers/dockets {
  Refresh, cases, docket_of, earlier_copy, with_copy, with_damaged_slot, with_docket, with_refresh,
}
import ./helpers/interruptions { kill_once_half_changed }

test "a clerk refreshes the public copy, and is stopped from replacing other files" with scenarios {
  with_docket(() => {
    write_file("letter", "Dear counsel, the hearing has been moved to the ninth of February.\n")
    succeed("d apply", "put\tcv-1/1\tComplaint\nput\tcv-1/2\tWitness list\nput\tcv-2/1\tPetition\n")
    succeed("d export --replace public")
    expect bytes_of("public") == bytes_of("d")

    succeed("d apply", "seal\tcv-1/2\nput\tcv-1/1\tAmended complaint\nput\tcv-1/3\tAnswer\n")
    expect run_command("public export --replace d")
      == refused(2, "d: it has a sealed record, so it isn't a public copy")
    expect run_command("d export --replace letter") == refused(4, "letter: not a docket file")

    succeed("d export --replace --prefix cv-1/ public")
    expect run_command("public dump")
      == printed("put\tcv-1/1\tAmended complaint\nput\tcv-1/3\tAnswer\n")
    expect count_files_containing("Witness list") == 1
  })
}

test "a refreshed copy has a new one's bytes, and its own permissions" with scenarios {
  with_copy(() => {
    options = each("", "--with-sealed", "--prefix cv-1/", "--with-sealed --prefix cv-2/")
    write_file("e", earlier_copy(each(64, 1000), each(1, 3)))
    file_details.chmod("d", 0o400)
    file_details.chmod("e", 0o664)
    succeed("d export --replace {options} e")
    succeed("d export {options} fresh")
    expect bytes_of("e") == bytes_of("fresh") and bytes_of("d") == docket_of(cases)
    expect file_details.metadata("e", follow: false)?.mode == 0o664
    expect read_file_bytes("e.docket-journal") is none and count_files_containing("stale") == 0
  })
}

test "a refresh goes through a symbolic link, and reaches a hard link" with scenarios {
  with_copy(() => {
    file_details.make_symlink("e", "link")
    file_details.make_hard_link("e", "twin")
    succeed("d export --replace link")
    expect bytes_of("e") == docket_of([cases[0], cases[3]]) and io.read("twin") == bytes_of("e")
    expect io.stat_no_follow("link")?.kind == :link
  })
}

test "a docket isn't replaced by its own copy, under any name" with scenarios {
  with_copy(() => {
    file_details.make_symlink("d", "link")
    file_details.make_hard_link("d", "twin")
    (from, to) = (each("d", "link"), each("d", "./d", "link", "twin"))
    expect run_command("{from} export --replace {each("", "--with-sealed")} {to}")
      == refused(2, "{to}: it's the docket that's being exported")
    expect bytes_of("d") == docket_of(cases)
  })
}

test "a docket with any sealed record is only replaced by a copy with seals" with scenarios {
  with_copy(() => {
    file_details.chmod("d", each(0o444, 0o644))
    expect run_command("e export --replace --prefix {each("''", "cv-3/")} d")
      == refused(2, "d: it has a sealed record, so it isn't a public copy")
    expect bytes_of("d") == docket_of(cases)

    file_details.chmod("d", 0o644)
    succeed("e export --replace --with-sealed d")
    expect bytes_of("d") == earlier_copy() and count_files_containing("secret") == 0
  })
}

type Unfit = letter | empty | folder | unreadable | cut_short | bad_slot | half_changed | foreign

test "a refresh leaves a file that wouldn't pass check alone, with check's error" with scenarios {
  with_copy(() => {
    bytes = with_damaged_slot(docket_of(cases), 15)  // Its damage counts for more than its seals.
    unfit = each(Unfit.all)
    match unfit {
      :letter => write_file("e", "Dear clerk, ".repeat(10))
      :empty => write_file("e", "")
      :folder => {
        io.remove("e")
        io.make_folders("e")
      }
      :unreadable => file_details.chmod("e", 0)
      :cut_short => write_file("e", bytes[..500])
      :bad_slot => write_file("e", bytes)
      :half_changed => {
        kill_once_half_changed("e", "delete old")
        io.remove("e.docket-journal")
      }
      :foreign => write_file("e.docket-journal", earlier_copy())
    }

    if unfit is not :unreadable and each(true, false) { file_details.chmod("e", 0o555) }
    before = (read_file_bytes("e"), read_file_bytes("e.docket-journal"))
    outcome = run_command("d export --replace e")
    expect outcome == run_command("e check")
    expect outcome.exit_code is 3 | 4 and outcome.stderr.starts_with("docket: e: ")
    expect (read_file_bytes("e"), read_file_bytes("e.docket-journal")) == before
  })
}

test "a refresh refuses a link that leads nowhere, and names the link" with scenarios {
  with_copy(() => {
    file_details.make_symlink("nowhere", "link")
    expect run_command("d export --replace link")
      == refused(3, "link: nowhere: no such file or folder")
    expect not io.exists("nowhere")
  })
}

test "a copy is left alone if the original is damaged, or it can't be written" with scenarios {
  with_copy(() => {
    write_file("bad", with_damaged_slot(docket_of(cases), 15))
    expect run_command("bad export --replace e") == refused(4, "bad: slot 15 is damaged")
    expect run_command("gone export --replace e") == refused(3, "gone: no such file or folder")
    expect run_command("d export --replace e.docket-journal").exit_code == 2

    if each(true, false) { file_details.chmod("e", 0o444) } else { set_disk_fault(:full) }
    expect run_command("d export --replace e").exit_code == 3
    expect bytes_of("e") == earlier_copy()

    // A full disk may stop the cleaning up too, which the next command then does.
    set_disk_fault(:ok)
    expect run_command("e list") == printed("old\n") and read_file_bytes("e.docket-journal") is none
  })
}

test "neither docket is taken for the other's journal" with scenarios {
  with_copy(() => {
    (name, beside) = each(("d", "e"), ("e", "d"))
    file_details.make_hard_link("./{name}", "./{beside}.docket-journal")
    expect run_command("d export --replace e") == run_command("{beside} check")
    expect bytes_of("d") == docket_of(cases) and bytes_of("e") == earlier_copy()
    expect io.read("./{beside}.docket-journal") == bytes_of(name)
  })
}

test "whatever fails, even in recovery, a refresh is all or nothing" with scenarios {
  set_time_limit(120s)
  with_copy(() => check_all_or_nothing("d export --replace e", reads: [
    "e dump", "e info", "d dump",
  ]))
}

test "whatever fails, a refresh leaves one whole copy, no sealed record and the same original"
    with scenarios {
  set_time_limit(120s)
  with_refresh(each(Refresh.all), fresh => {
    (original, writes) = (bytes_of("d"), count_writes_containing("secret"))
    outcome = simulate(() => run_command("d export --replace e"))
    expect run_command("e check") == printed("ok\n")
    recovered = bytes_of("e")
    expect recovered == fresh or (recovered == earlier_copy() and outcome.exit_code != 0)
    expect read_file_bytes("e.docket-journal") is none
    expect bytes_of("d") == original and count_writes_containing("secret") == writes

    power_loss()
    expect bytes_of("e") == recovered
  })
}

test "a refresh first finishes an interrupted change to either docket" with scenarios {
  with_copy(() => {
    kill_once_half_changed("d", "seal cv-1/1")
    kill_once_half_changed("e", "delete old")
    succeed("d export --replace e")
    expect bytes_of("e") == docket_of([cases[3]])
    for name in ["d", "e"] { expect read_file_bytes("{name}.docket-journal") is none }
  })
}
