// Tests of the command line. Those in scenes/ also run the real main on a simulated machine, and
// have a file for each subject. What they share is in scenes/helpers/.
import file_details
import server/scenarios {
  CommandResult, check_all_or_nothing, check_concurrent, count_files_containing,
  count_writes_containing, power_loss, read_file_bytes, run_command, set_disk_fault, start_command,
  wait, write_file,
}
import ./scenes/helpers/commands { bytes_of, has_bytes, printed, refused, succeed }
import ./scenes/helpers/dockets {
  Refresh, cases, docket_of, earlier_copy, is_marked, with_copy, with_damaged_slot, with_docket,
  with_refresh,
}
import ./scenes/helpers/interruptions { interfere_with, kill_once_half_changed, start_until_marked }

// Runs a scene on a machine that has no files yet.
pub fn with_machine(scene: fn()) { scenarios.run(main, autostart: false, scene) }

test "a clerk refreshes the public copy, and is stopped from replacing other files" with scenarios {
  with_docket(() => {
    write_file("letter", "Dear counsel, the hearing has been moved to the ninth of February.\n")
    succeed("d apply", "put\tcv-1/1\tComplaint\nput\tcv-1/2\tWitness list\nput\tcv-2/1\tPetition\n")
    succeed("d export --replace public")
    expect bytes_of("public") == bytes_of("d")

    succeed("d apply", "seal\tcv-1/2\nput\tcv-1/1\tAmended complaint\nput\tcv-1/3\tAnswer\n")
    expect run_command("public export --replace d")
      == refused(2, "d: it has a sealed record, so it isn't a public copy")
    expect run_command("d export --replace letter") == refused(4, "letter: not a docket file")

    succeed("d export --replace --prefix cv-1/ public")
    expect run_command("public dump")
      == printed("put\tcv-1/1\tAmended complaint\nput\tcv-1/3\tAnswer\n")
    expect count_files_containing("Witness list") == 1
  })
}

test "a refreshed copy has a new one's bytes, and its own permissions" with scenarios {
  with_copy(() => {
    options = each("", "--with-sealed", "--prefix cv-1/", "--with-sealed --prefix cv-2/")
    write_file("e", earlier_copy(each(64, 1000), each(1, 3)))
    file_details.chmod("d", 0o400)
    file_details.chmod("e", 0o664)
    succeed("d export --replace {options} e")
    succeed("d export {options} fresh")
    expect bytes_of("e") == bytes_of("fresh") and bytes_of("d") == docket_of(cases)
    expect file_details.metadata("e", follow: false)?.mode == 0o664
    expect read_file_bytes("e.docket-journal") is none and count_files_containing("stale") == 0
  })
}

test "a refresh goes through a symbolic link, and reaches a hard link" with scenarios {
  with_copy(() => {
    file_details.make_symlink("e", "link")
    file_details.make_hard_link("e", "twin")
    succeed("d export --replace link")
    expect bytes_of("e") == docket_of([cases[0], cases[3]]) and io.read("twin") == bytes_of("e")
    expect io.stat_no_follow("link")?.kind == :link
  })
}

test "a docket isn't replaced by its own copy, under any name" with scenarios {
  with_copy(() => {
    file_details.make_symlink("d", "link")
    file_details.make_hard_link("d", "twin")
    (from, to) = (each("d", "link"), each("d", "./d", "link", "twin"))
    expect run_command("{from} export --replace {each("", "--with-sealed")} {to}")
      == refused(2, "{to}: it's the docket that's being exported")
    expect bytes_of("d") == docket_of(cases)
  })
}

test "a docket with any sealed record is only replaced by a copy with seals" with scenarios {
  with_copy(() => {
    file_details.chmod("d", each(0o444, 0o644))
    expect run_command("e export --replace --prefix {each("''", "cv-3/")} d")
      == refused(2, "d: it has a sealed record, so it isn't a public copy")
    expect bytes_of("d") == docket_of(cases)

    file_details.chmod("d", 0o644)
    succeed("e export --replace --with-sealed d")
    expect bytes_of("d") == earlier_copy() and count_files_containing("secret") == 0
  })
}

type Unfit = letter | empty | folder | unreadable | cut_short | bad_slot | half_changed | foreign

test "a refresh leaves a file that wouldn't pass check alone, with check's error" with scenarios {
  with_copy(() => {
    bytes = with_damaged_slot(docket_of(cases), 15)  // Its damage counts for more than its seals.
    unfit = each(Unfit.all)
    match unfit {
      :letter => write_file("e", "Dear clerk, ".repeat(10))
      :empty => write_file("e", "")
      :folder => {
        io.remove("e")
        io.make_folders("e")
      }
      :unreadable => file_details.chmod("e", 0)
      :cut_short => write_file("e", bytes[..500])
      :bad_slot => write_file("e", bytes)
      :half_changed => {
        kill_once_half_changed("e", "delete old")
        io.remove("e.docket-journal")
      }
      :foreign => write_file("e.docket-journal", earlier_copy())
    }

    if unfit is not :unreadable and each(true, false) { file_details.chmod("e", 0o555) }
    before = (read_file_bytes("e"), read_file_bytes("e.docket-journal"))
    outcome = run_command("d export --replace e")
    expect outcome == run_command("e check")
    expect outcome.exit_code is 3 | 4 and outcome.stderr.starts_with("docket: e: ")
    expect (read_file_bytes("e"), read_file_bytes("e.docket-journal")) == before
  })
}

test "a refresh refuses a link that leads nowhere, and names the link" with scenarios {
  with_copy(() => {
    file_details.make_symlink("nowhere", "link")
    expect run_command("d export --replace link")
      == refused(3, "link: nowhere: no such file or folder")
    expect not io.exists("nowhere")
  })
}

test "a copy is left alone if the original is damaged, or it can't be written" with scenarios {
  with_copy(() => {
    write_file("bad", with_damaged_slot(docket_of(cases), 15))
    expect run_command("bad export --replace e") == refused(4, "bad: slot 15 is damaged")
    expect run_command("gone export --replace e") == refused(3, "gone: no such file or folder")
    expect run_command("d export --replace e.docket-journal").exit_code == 2

    if each(true, false) { file_details.chmod("e", 0o444) } else { set_disk_fault(:full) }
    expect run_command("d export --replace e").exit_code == 3
    expect bytes_of("e") == earlier_copy()

    // A full disk may stop the cleaning up too, which the next command then does.
    set_disk_fault(:ok)
    expect run_command("e list") == printed("old\n") and read_file_bytes("e.docket-journal") is none
  })
}

test "neither docket is taken for the other's journal" with scenarios {
  with_copy(() => {
    (name, beside) = each(("d", "e"), ("e", "d"))
    file_details.make_hard_link("./{name}", "./{beside}.docket-journal")
    expect run_command("d export --replace e") == run_command("{beside} check")
    expect bytes_of("d") == docket_of(cases) and bytes_of("e") == earlier_copy()
    expect io.read("./{beside}.docket-journal") == bytes_of(name)
  })
}

test "whatever fails, even in recovery, a refresh is all or nothing" with scenarios {
  set_time_limit(120s)
  with_copy(() => check_all_or_nothing("d export --replace e", reads: [
    "e dump", "e info", "d dump",
  ]))
}

test "whatever fails, a refresh leaves one whole copy, no sealed record and the same original"
    with scenarios {
  set_time_limit(120s)
  with_refresh(each(Refresh.all), fresh => {
    (original, writes) = (bytes_of("d"), count_writes_containing("secret"))
    outcome = simulate(() => run_command("d export --replace e"))
    expect run_command("e check") == printed("ok\n")
    recovered = bytes_of("e")
    expect recovered == fresh or (recovered == earlier_copy() and outcome.exit_code != 0)
    expect read_file_bytes("e.docket-journal") is none
    expect bytes_of("d") == original and count_writes_containing("secret") == writes

    power_loss()
    expect bytes_of("e") == recovered
  })
}

test "a refresh first finishes an interrupted change to either docket" with scenarios {
  with_copy(() => {
    kill_once_half_changed("d", "seal cv-1/1")
    kill_once_half_changed("e", "delete old")
    succeed("d export --replace e")
    expect bytes_of("e") == docket_of([cases[3]])
    for name in ["d", "e"] { expect read_file_bytes("{name}.docket-journal") is none }
  })
}

test "a refresh takes turns with commands on either docket, and with other refreshes"
    with scenarios {
  set_time_limit(120s)
  refresh = "d export --replace e"
  other = each(
    "e dump",
    "e put --sealed new secret",
    "d seal cv-1/1",
    "d export --replace --prefix cv-3/ e",
  )
  (first, second) = each((refresh, other), (other, refresh))
  with_copy(() => check_concurrent(first, second))
}

test "two refreshes in opposite directions don't wait for each other forever" with scenarios {
  set_time_limit(120s)
  (from, to) = each(("d", "e"), ("e", "d"))
  with_copy(
    () => check_concurrent(
      "{from} export --replace --with-sealed {to}",
      "{to} export --replace --with-sealed {from}",
    )
  )
}

test "a slow refresh doesn't bring back a record that a later one left out" with scenarios {
  set_time_limit(120s)
  with_copy(() => {
    if each(false, true) { io.save("d", bytes_of("d")) }  // This reverses their inodes' order.
    slow = interfere_with("d export --replace e", 170, () => {
      succeed("d seal cv-1/1")
      succeed("d export --replace e")
      true
    }) else return

    expect slow == CommandResult {}
    expect bytes_of("e") == docket_of([cases[3]])
  })
}

test "a copy can be read while its refresh waits for the original" with scenarios {
  with_copy(() => {
    if each(false, true) { io.save("d", bytes_of("d")) }
    busy = io.open_to_write("d")
    busy.lock()
    refresh = start_command("d export --replace e")
    wait(1s)
    expect start_command("e list").wait_for_exit(1s) == 0
    _ = take busy
    expect refresh.wait_for_exit(1s) == 0
  })
}

test "of two first refreshes at once, one replaces the other's copy" with scenarios {
  with_copy(() => {
    first = interfere_with("d export --replace --prefix cv-1/ new", 70, () => {
      // No system can make a file and lock it in one step, so this leaves out the moment between.
      if io.exists("new") and is_unlocked("new") and bytes_of("new").is_empty() { return false }
      succeed("d export --replace --prefix cv-3/ new")
      true
    }) else return

    expect first == CommandResult {}
    expect bytes_of("new") == docket_of([cases[0]]) or bytes_of("new") == docket_of([cases[3]])
  })
}

fn is_unlocked(name: Path) -> Bool {
  io.open(name).lock(0s, shared: true) catch io.Error { reason: :busy, .. } { return false }
  true
}

// Takes away the permission to write a docket, and so that to write any journal of its own.
fn set_mode(name: Path, mode: u32) {
  file_details.chmod(name, mode)
  if io.exists("{name}.docket-journal") { file_details.chmod("{name}.docket-journal", mode) }
}

const reads: [Str] = ["dump", "get cv-1/1", "get old", "info", "check"]

test "however a refresh ends, a reader who can't write finds one whole copy" with scenarios {
  set_time_limit(120s)
  with_refresh(each(Refresh.all), fresh => {
    write_file("earlier", earlier_copy())
    write_file("fresh", fresh)
    answers =
      reads.map(command => ["earlier", "fresh"].map(name => run_command("{name} {command}")))

    outcome = simulate(() => run_command("d export --replace e"))
    set_mode("e", 0o444)
    for i, command in reads {
      seen = run_command("e {command}")
      expect seen == answers[i][1] or (seen == answers[i][0] and outcome.exit_code != 0)
    }
  })
}

// Such a reader can't make a refresh that failed last, so a later power cut could still drop it.
test "while the power stays on, a reader who can't write finds what recovery leaves"
    with scenarios {
  set_time_limit(120s)
  with_refresh(each(Refresh.all), fresh => {
    _ = simulate(except: [:power_loss], () => run_command("d export --replace e"))
    set_mode("e", 0o444)
    left = (bytes_of("e"), read_file_bytes("e.docket-journal"))
    seen = reads.map(command => run_command("e {command}"))
    succeed("e export handout")
    expect (bytes_of("e"), read_file_bytes("e.docket-journal")) == left

    set_mode("e", 0o644)
    expect reads.map(command => run_command("e {command}")) == seen
    expect bytes_of("e") == fresh or bytes_of("e") == earlier_copy()
    expect bytes_of("handout") == bytes_of("e")
  })
}

test "a reader who can't write finds a new copy that takes several patches" with scenarios {
  with_copy(() => {
    exhibit = List.filled_by(500_000, n => "{n % 997} ").join("")
    succeed("big create --slot-size 5000")
    succeed("big put exhibit", exhibit)
    refresh = start_until_marked("big export --replace e", "e")
    refresh.signal(:kill)
    expect refresh.wait_for_exit(1s) != 0 and is_marked(bytes_of("e"))

    set_mode("e", 0o444)
    expect run_command("e get exhibit") == printed(exhibit)
  })
}

test "a reader who can't write is refused if the journal is missing, damaged or only a part"
    with scenarios {
  with_copy(() => {
    match each(0..3) {
      0 => kill_once_half_changed("e", "delete old")
      1 => {
        kill_once_half_changed("e", "put grown {"x".repeat(700)}")
        io.remove("e.docket-journal")
      }
      else => {
        kill_once_half_changed("e", "put grown {"x".repeat(700)}")
        io.open_to_write("e.docket-journal").write_at(100, "?")
      }
    }

    set_mode("e", 0o444)
    expect run_command("e info") == refused(3, "e: access is denied")
  })
}

test "a slow refresh doesn't bring back an entry that was sealed in a restored backup"
    with scenarios {
  set_time_limit(120s)
  with_copy(() => {
    succeed("d export --with-sealed backup")
    slow = interfere_with("d export --replace e", 170, () => {
      io.rename("backup", "d")
      succeed("d seal cv-1/1")
      succeed("d export --replace e")
      true
    }) else return

    expect run_command("e get cv-1/1") == refused(1, "no such record: cv-1/1")
    expect slow == CommandResult {} or slow == refused(3, "d: it has changed since it was read")
  })
}

// How the name court/current comes to lead to the docket in the folder restored.
type Restoring = file_moved | folder_moved | link_changed

fn restore(restoring: Restoring) {
  match restoring {
    :file_moved => io.rename("restored/d", "court/d")
    :folder_moved => {
      io.rename("court", "retired")
      io.rename("restored", "court")
    }
    :link_changed => {
      io.remove("court/current")
      file_details.make_symlink("../restored/d", "court/current")
    }
  }
}

// What has the name e. With `cleared`, nothing has at first, and the later copy is removed again.
type Target = older_file | newer_file | absent | cleared

test "however its original is replaced, a slow refresh brings back nothing" with scenarios {
  set_time_limit(120s)
  (restoring, target) = (each(Restoring.all), each(Target.all))
  refresh = "court/current export --replace e"
  with_copy(() => {
    for folder in ["court", "restored"] {
      io.make_folders("./{folder}")
      write_file("{folder}/d", docket_of(cases))
      file_details.make_symlink("d", "./{folder}/current")
    }

    if target is :newer_file { io.save("e", earlier_copy()) }
    if target is :absent | :cleared { io.remove("e") }
    slow = interfere_with(refresh, 190, () => {
      is_just_made = io.exists("e") and not has_bytes("e")
      restore(restoring)
      succeed("court/current seal cv-1/1")
      later = run_command(refresh)
      if is_just_made and later == refused(4, "e: not a docket file") { return false }

      expect later == CommandResult {}
      if target is :cleared { io.remove("e") }
      true
    }) else return

    expect slow.exit_code is 0 | 3
    expect read_file_bytes("e") == docket_of([cases[3]])
      or (target is :cleared and not io.exists("e"))
  })
}

const clerk = 101
const clerks = 201
const terminals = 202

// Gives e these permissions, and has the clerk run the next commands. This disk has no ACLs.
fn act_as_clerk(user: Int, group: Int, mode: Int) {
  file_details.chown("d", clerk, clerks)
  file_details.chown("../here", clerk, clerks)
  file_details.chown("e", user, group)
  file_details.chmod("e", mode)
  scenarios.main_host().edit_disk(disk => (disk.user, disk.group) = (clerk, clerks))
}

test "without ACLs, a refresh whose journal would keep a reader out is refused" with scenarios {
  with_copy(() => {
    act_as_clerk(clerk, terminals, each(0o640, 0o660, 0o604))
    before = io.stat("e")
    expect run_command("d export --replace e") == refused(
      3,
      "e: its journal can't be given its group, so an interrupted refresh would lock readers out. Join that group, or give it to the folder and make that setgid (chmod g+s)",
    )

    expect io.stat("e") == before and bytes_of("e") == earlier_copy()
    expect read_file_bytes("e.docket-journal") is none

    // Other changes go ahead.
    kill_once_half_changed("e", "delete old")
    expect file_details.metadata("e.docket-journal", follow: false)?.mode == 0o600
    succeed("e list")
  })
}

// The copy's permissions, and its journal's.
table Sharing  | user: Int | group: Int | mode: Int | journal_group: Int | journal_mode: Int {
  private      | clerk     | terminals  | 0o600     | clerks             | 0o600
  public       | clerk     | terminals  | 0o644     | clerks             | 0o644
  group_writes | clerk     | terminals  | 0o664     | clerks             | 0o644
  setgid       | clerk     | terminals  | 0o640     | terminals          | 0o640
  colleagues   | clerk + 1 | clerks     | 0o660     | clerks             | 0o660
}

test "without ACLs, a refresh that keeps every reader works, and its journal lets in nobody new"
    with scenarios {
  sharing = each(Sharing.all)
  with_copy(() => {
    act_as_clerk(sharing.user, sharing.group, sharing.mode)
    if sharing is :setgid { pass_on_group(terminals) }
    refresh = start_until_marked("d export --replace e", "e")
    made = file_details.metadata("e.docket-journal", follow: false) else panic("no journal")
    expect (made.group, made.mode) == (sharing.journal_group, sharing.journal_mode)
    expect refresh.wait_for_exit(1s) == 0 and refresh.stderr() == ""
    expect bytes_of("e") == docket_of([cases[0], cases[3]])
  })
}

fn pass_on_group(group: Int) {
  scenarios.main_host().edit_disk(disk => disk.user = 0)
  file_details.chown("../here", none, group)
  file_details.chmod("../here", 0o2755)
  scenarios.main_host().edit_disk(disk => disk.user = clerk)
}

test "a disk whose modes are fixed takes changes and refreshes" with scenarios {
  with_machine(() => {
    scenarios.main_host().edit_disk(disk => disk.fixed_mode = 0o755)
    succeed("d create")
    succeed("d export e")
    succeed("d put a entry")
    succeed("d export --replace e")
    expect run_command("e get a") == printed("entry")
  })
}

test "an option that takes a value is refused if it's given twice" with scenarios {
  with_docket(() => {
    succeed("d apply", "put\tcv-1/1\tComplaint\nput\tcv-2/1\tPetition\nput\t--prefix/1\tOdd key\n")
    succeed("d export --prefix cv-1/ t")
    (listed, earlier) = (io.list_names("."), bytes_of("t"))
    for (arguments, option) in [
      ("d export --prefix cv-1/ --prefix cv-2/ new", "--prefix"),
      ("d export --replace --prefix cv-1/ --prefix=cv-2/ t", "--prefix"),
      ("d list --prefix cv-1/ --public --prefix cv-1/", "--prefix"),
      ("d dump --prefix '' --prefix --prefix", "--prefix"),
      ("e create --seed 7 --seed 7", "--seed"),
      ("e create --slot-size=64 --slot-size 128", "--slot-size"),
    ] {
      expect run_command(arguments) == refused(2, "{option} was given twice (see --help)")
    }

    expect io.list_names(".") == listed and bytes_of("t") == earlier
    expect run_command("t dump") == printed("put\tcv-1/1\tComplaint\n")
    expect run_command("d list --prefix --prefix") == printed("--prefix/1\n")
    succeed("d export --replace --replace t")  // A flag loses nothing by it.
  })
}
