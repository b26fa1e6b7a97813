// Files that are damaged, or aren't dockets at all.
import server/scenarios { read_file, read_file_bytes, run_command, write_file }
import ./helpers/commands { bytes_of, printed, refused, succeed }
import ./helpers/dockets { header_size, with_damaged_slot, with_docket }

test "a file that isn't a docket is left alone" with scenarios {
  with_docket(() => {
    letter = "Dear clerk, ".repeat(each(0, 1, 10))
    write_file("letter", letter)
    expect run_command("letter create") == refused(3, "letter: it already exists")
    expect run_command("letter info") == refused(4, "letter: not a docket file")
    expect read_file("letter") == letter
    expect run_command("absent info") == refused(3, "absent: no such file or folder")
  })
}

test "a docket that was cut short or added to is refused" with scenarios {
  with_docket(() => {
    var bytes = bytes_of("d")
    if each(true, false) { bytes.push(0) } else { bytes.truncate(bytes.size - 64) }
    write_file("d", bytes)
    expect run_command("d info") == refused(4, "d: the file isn't the size that its header gives")
  })
}

test "nothing is listed or exported from a damaged file" with scenarios {
  with_docket(() => {
    succeed("d put a entry")
    expect run_command("d check") == printed("ok\n")

    write_file("d", with_damaged_slot(bytes_of("d"), 15))
    for command in ["check", "list", "dump", "export e", "list --prefix b", "export --prefix b e"] {
      expect run_command("d {command}") == refused(4, "d: slot 15 is damaged")
    }

    expect read_file_bytes("e") is none
  })
}

test "a backup that was taken during a change is refused" with scenarios {
  with_docket(() => {
    succeed("e create")
    succeed("e apply", List.filled_by(100, key => "put\t{key}\tEntry\n").join(""))
    succeed("e put order", "A".repeat(500))
    earlier = bytes_of("e")
    succeed("e put order", "B".repeat(500))
    backup = concat([earlier[..8192], bytes_of("e")[8192..]])
    write_file("e", backup)

    for command in [
      "check", "get order", "list", "dump", "export f", "info", "put a b", "delete 1",
    ] {
      expect run_command("e {command}")
        == refused(4, "e: part of the file is damaged, or is from another of its states")
    }

    expect bytes_of("e") == backup
  })
}

test "a lost write is noticed in a record that's a docket itself" with scenarios {
  with_docket(() => {
    succeed("case create")
    succeed("archive create")
    succeed("case put 1 Complaint")
    succeed("archive put case", bytes_of("case"))
    earlier = bytes_of("archive")
    succeed("case put 2 Answer")
    succeed("archive put case", bytes_of("case"))
    later = bytes_of("archive")

    // This slot has the record's first piece, and so the inner docket's header.
    at = header_size + 11 * 128
    expect earlier[at..at + 128] != later[at..at + 128]
    write_file("archive", concat([later[..at], earlier[at..at + 128], later[at + 128..]]))
    for command in ["check", "get case"] {
      expect run_command("archive {command}")
        == refused(4, "archive: part of the file is damaged, or is from another of its states")
    }
  })
}
