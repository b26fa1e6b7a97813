// A journal's permissions on a disk without ACLs. test/permissions.py tries one that has them.
import file_details
import io
import server/scenarios { read_file_bytes, run_command }
import ../main { with_machine }
import ./helpers/commands { bytes_of, printed, refused, succeed }
import ./helpers/dockets { cases, docket_of, earlier_copy, with_copy }
import ./helpers/interruptions { kill_once_half_changed, start_until_marked }

const clerk = 101
const clerks = 201
const terminals = 202

// Gives e these permissions, and has the clerk run the next commands. This disk has no ACLs.
fn act_as_clerk(user: Int, group: Int, mode: Int) {
  file_details.chown("d", clerk, clerks)
  file_details.chown("../here", clerk, clerks)
  file_details.chown("e", user, group)
  file_details.chmod("e", mode)
  scenarios.main_host().edit_disk(disk => (disk.user, disk.group) = (clerk, clerks))
}

fn pass_on_group(group: Int) {
  scenarios.main_host().edit_disk(disk => disk.user = 0)
  file_details.chown("../here", none, group)
  file_details.chmod("../here", 0o2755)
  scenarios.main_host().edit_disk(disk => disk.user = clerk)
}

test "without ACLs, a refresh whose journal would keep a reader out is refused" with scenarios {
  with_copy(() => {
    act_as_clerk(clerk, terminals, each(0o640, 0o660, 0o604))
    before = io.stat("e")
    expect run_command("d export --replace e") == refused(
      3,
      "e: its journal can't be given its group, so an interrupted refresh would lock readers out. Join that group, or give it to the folder and make that setgid (chmod g+s)",
    )

    expect io.stat("e") == before and bytes_of("e") == earlier_copy()
    expect read_file_bytes("e.docket-journal") is none

    // Other changes go ahead.
    kill_once_half_changed("e", "delete old")
    expect file_details.metadata("e.docket-journal", follow: false)?.mode == 0o600
    succeed("e list")
  })
}

// The copy's permissions, and its journal's.
table Sharing  | user: Int | group: Int | mode: Int | journal_group: Int | journal_mode: Int {
  private      | clerk     | terminals  | 0o600     | clerks             | 0o600
  public       | clerk     | terminals  | 0o644     | clerks             | 0o644
  group_writes | clerk     | terminals  | 0o664     | clerks             | 0o644
  setgid       | clerk     | terminals  | 0o640     | terminals          | 0o640
  colleagues   | clerk + 1 | clerks     | 0o660     | clerks             | 0o660
}

test "without ACLs, a refresh that keeps every reader works, and its journal lets in nobody new"
    with scenarios {
  sharing = each(Sharing.all)
  with_copy(() => {
    act_as_clerk(sharing.user, sharing.group, sharing.mode)
    if sharing is :setgid { pass_on_group(terminals) }
    refresh = start_until_marked("d export --replace e", "e")
    made = file_details.metadata("e.docket-journal", follow: false) else panic("no journal")
    expect (made.group, made.mode) == (sharing.journal_group, sharing.journal_mode)
    expect refresh.wait_for_exit(1s) == 0 and refresh.stderr() == ""
    expect bytes_of("e") == docket_of([cases[0], cases[3]])
  })
}

test "a disk whose modes are fixed takes changes and refreshes" with scenarios {
  with_machine(() => {
    scenarios.main_host().edit_disk(disk => disk.fixed_mode = 0o755)
    succeed("d create")
    succeed("d export e")
    succeed("d put a entry")
    succeed("d export --replace e")
    expect run_command("e get a") == printed("entry")
  })
}
