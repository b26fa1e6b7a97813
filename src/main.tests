// Tests of the command line. Those in scenes/ also run the real main on a simulated machine, and
// have a file for each subject. What they share is in scenes/helpers/.
import file_details
import server/scenarios { read_file_bytes, run_command, write_file }
import ./scenes/helpers/commands { bytes_of, printed, refused, succeed }
import ./scenes/helpers/dockets {
  Refresh, cases, docket_of, earlier_copy, is_marked, with_copy, with_docket, with_refresh,
}
import ./scenes/helpers/interruptions { kill_once_half_changed, start_until_marked }

// Runs a scene on a machine that has no files yet.
pub fn with_machine(scene: fn()) { scenarios.run(main, autostart: false, scene) }

// Takes away the permission to write a docket, and so that to write any journal of its own.
fn set_mode(name: Path, mode: u32) {
  file_details.chmod(name, mode)
  if io.exists("{name}.docket-journal") { file_details.chmod("{name}.docket-journal", mode) }
}

const reads: [Str] = ["dump", "get cv-1/1", "get old", "info", "check"]

test "however a refresh ends, a reader who can't write finds one whole copy" with scenarios {
  set_time_limit(120s)
  with_refresh(each(Refresh.all), fresh => {
    write_file("earlier", earlier_copy())
    write_file("fresh", fresh)
    answers =
      reads.map(command => ["earlier", "fresh"].map(name => run_command("{name} {command}")))

    outcome = simulate(() => run_command("d export --replace e"))
    set_mode("e", 0o444)
    for i, command in reads {
      seen = run_command("e {command}")
      expect seen == answers[i][1] or (seen == answers[i][0] and outcome.exit_code != 0)
    }
  })
}

// Such a reader can't make a refresh that failed last, so a later power cut could still drop it.
test "while the power stays on, a reader who can't write finds what recovery leaves"
    with scenarios {
  set_time_limit(120s)
  with_refresh(each(Refresh.all), fresh => {
    _ = simulate(except: [:power_loss], () => run_command("d export --replace e"))
    set_mode("e", 0o444)
    left = (bytes_of("e"), read_file_bytes("e.docket-journal"))
    seen = reads.map(command => run_command("e {command}"))
    succeed("e export handout")
    expect (bytes_of("e"), read_file_bytes("e.docket-journal")) == left

    set_mode("e", 0o644)
    expect reads.map(command => run_command("e {command}")) == seen
    expect bytes_of("e") == fresh or bytes_of("e") == earlier_copy()
    expect bytes_of("handout") == bytes_of("e")
  })
}

test "a reader who can't write finds a new copy that takes several patches" with scenarios {
  with_copy(() => {
    exhibit = List.filled_by(500_000, n => "{n % 997} ").join("")
    succeed("big create --slot-size 5000")
    succeed("big put exhibit", exhibit)
    refresh = start_until_marked("big export --replace e", "e")
    refresh.signal(:kill)
    expect refresh.wait_for_exit(1s) != 0 and is_marked(bytes_of("e"))

    set_mode("e", 0o444)
    expect run_command("e get exhibit") == printed(exhibit)
  })
}

test "a reader who can't write is refused if the journal is missing, damaged or only a part"
    with scenarios {
  with_copy(() => {
    match each(0..3) {
      0 => kill_once_half_changed("e", "delete old")
      1 => {
        kill_once_half_changed("e", "put grown {"x".repeat(700)}")
        io.remove("e.docket-journal")
      }
      else => {
        kill_once_half_changed("e", "put grown {"x".repeat(700)}")
        io.open_to_write("e.docket-journal").write_at(100, "?")
      }
    }

    set_mode("e", 0o444)
    expect run_command("e info") == refused(3, "e: access is denied")
  })
}

const clerk = 101
const clerks = 201
const terminals = 202

// Gives e these permissions, and has the clerk run the next commands. This disk has no ACLs.
fn act_as_clerk(user: Int, group: Int, mode: Int) {
  file_details.chown("d", clerk, clerks)
  file_details.chown("../here", clerk, clerks)
  file_details.chown("e", user, group)
  file_details.chmod("e", mode)
  scenarios.main_host().edit_disk(disk => (disk.user, disk.group) = (clerk, clerks))
}

test "without ACLs, a refresh whose journal would keep a reader out is refused" with scenarios {
  with_copy(() => {
    act_as_clerk(clerk, terminals, each(0o640, 0o660, 0o604))
    before = io.stat("e")
    expect run_command("d export --replace e") == refused(
      3,
      "e: its journal can't be given its group, so an interrupted refresh would lock readers out. Join that group, or give it to the folder and make that setgid (chmod g+s)",
    )

    expect io.stat("e") == before and bytes_of("e") == earlier_copy()
    expect read_file_bytes("e.docket-journal") is none

    // Other changes go ahead.
    kill_once_half_changed("e", "delete old")
    expect file_details.metadata("e.docket-journal", follow: false)?.mode == 0o600
    succeed("e list")
  })
}

// The copy's permissions, and its journal's.
table Sharing  | user: Int | group: Int | mode: Int | journal_group: Int | journal_mode: Int {
  private      | clerk     | terminals  | 0o600     | clerks             | 0o600
  public       | clerk     | terminals  | 0o644     | clerks             | 0o644
  group_writes | clerk     | terminals  | 0o664     | clerks             | 0o644
  setgid       | clerk     | terminals  | 0o640     | terminals          | 0o640
  colleagues   | clerk + 1 | clerks     | 0o660     | clerks             | 0o660
}

test "without ACLs, a refresh that keeps every reader works, and its journal lets in nobody new"
    with scenarios {
  sharing = each(Sharing.all)
  with_copy(() => {
    act_as_clerk(sharing.user, sharing.group, sharing.mode)
    if sharing is :setgid { pass_on_group(terminals) }
    refresh = start_until_marked("d export --replace e", "e")
    made = file_details.metadata("e.docket-journal", follow: false) else panic("no journal")
    expect (made.group, made.mode) == (sharing.journal_group, sharing.journal_mode)
    expect refresh.wait_for_exit(1s) == 0 and refresh.stderr() == ""
    expect bytes_of("e") == docket_of([cases[0], cases[3]])
  })
}

fn pass_on_group(group: Int) {
  scenarios.main_host().edit_disk(disk => disk.user = 0)
  file_details.chown("../here", none, group)
  file_details.chmod("../here", 0o2755)
  scenarios.main_host().edit_disk(disk => disk.user = clerk)
}

test "a disk whose modes are fixed takes changes and refreshes" with scenarios {
  with_machine(() => {
    scenarios.main_host().edit_disk(disk => disk.fixed_mode = 0o755)
    succeed("d create")
    succeed("d export e")
    succeed("d put a entry")
    succeed("d export --replace e")
    expect run_command("e get a") == printed("entry")
  })
}

test "an option that takes a value is refused if it's given twice" with scenarios {
  with_docket(() => {
    succeed("d apply", "put\tcv-1/1\tComplaint\nput\tcv-2/1\tPetition\nput\t--prefix/1\tOdd key\n")
    succeed("d export --prefix cv-1/ t")
    (listed, earlier) = (io.list_names("."), bytes_of("t"))
    for (arguments, option) in [
      ("d export --prefix cv-1/ --prefix cv-2/ new", "--prefix"),
      ("d export --replace --prefix cv-1/ --prefix=cv-2/ t", "--prefix"),
      ("d list --prefix cv-1/ --public --prefix cv-1/", "--prefix"),
      ("d dump --prefix '' --prefix --prefix", "--prefix"),
      ("e create --seed 7 --seed 7", "--seed"),
      ("e create --slot-size=64 --slot-size 128", "--slot-size"),
    ] {
      expect run_command(arguments) == refused(2, "{option} was given twice (see --help)")
    }

    expect io.list_names(".") == listed and bytes_of("t") == earlier
    expect run_command("t dump") == printed("put\tcv-1/1\tComplaint\n")
    expect run_command("d list --prefix --prefix") == printed("--prefix/1\n")
    succeed("d export --replace --replace t")  // A flag loses nothing by it.
  })
}
