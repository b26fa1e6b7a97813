// The settings and the names that a new docket can have.
import io
import server/scenarios { CommandResult, run_command }
import ./helpers/commands { printed, refused, succeed }
import ./helpers/dockets { with_docket }

test "a new docket has its settings and no records" with scenarios {
  with_docket(() => {
    succeed("e create --seed 7")
    expect run_command("e info")
      == printed("slot size: 128\nseed: 7\nrecords: 0\npieces: 0\nslots: 16\n")
    expect run_command("f create --slot-size 63").exit_code == 2
  })
}

test "a name that can't work is refused, and one of 240 bytes isn't" with scenarios {
  with_docket(() => {
    succeed("d put 1 Complaint")
    listed = io.list_names(".")
    for (name, message) in [
      ("d.docket-journal", "a docket's name can't end in .docket-journal"),
      ("e.docket-journal", "a docket's name can't end in .docket-journal"),
      ("n".repeat(241), "a docket's name can't have over 240 bytes"),
      ("é".repeat(120) + "n", "a docket's name can't have over 240 bytes"),
    ] {
      expect run_command("d export {name}") == refused(2, "{name}: {message}")
      expect run_command("{name} create") == refused(2, "{name}: {message}")
    }

    expect io.list_names(".") == listed

    longest = "n".repeat(240)
    succeed("d export ./{longest}")
    expect run_command("{longest} get 1") == printed("Complaint")
  })
}

type NameSize = Int where 0 <= it <= 260

table Ending | text: Str {
  plain      | ".docket"
  journal    | ".docket-journal"
  similar    | "-docket-journal"
  inside     | ".docket-journal.1"
  accented   | "é"
}

test "a docket that's reported as made can be used, and one that isn't leaves nothing" (
  size: NameSize,
  ending: Ending,
  is_exported: Bool,
) with scenarios {
  with_docket(() => {
    // Only the last part of a path counts.
    folder: Path = "x.docket-journal"
    io.make_folders(folder)
    stem = "n".repeat(size)
    name = "{stem}{ending.text}"
    path = "{folder}/{name}"
    made = run_command(if is_exported { "d export {path}" } else { "{path} create" })
    if made != CommandResult {} {
      expect made.exit_code == 2 and io.list_names(folder).is_empty()
      expect name.size > 240 or ending is :journal
      return
    }

    succeed("{path} put 1 Complaint")

    // Nor is it in the way of a docket beside it.
    if size > 0 {
      succeed("{folder}/{stem} create")
      succeed("{folder}/{stem} put 2 Answer")
    }

    expect run_command("{path} dump") == printed("put\t1\tComplaint\n")
  })
}
