// Filing, withdrawing and listing records.
import server/scenarios {
  count_files_containing, count_writes_containing, read_file_bytes, run_command,
}
import ./helpers/commands { bytes_of, printed, refused, succeed }
import ./helpers/dockets { with_docket }

test "a record reads back until it's replaced" with scenarios {
  with_docket(() => {
    expect run_command("d get 17") == refused(1, "no such record: 17")
    succeed("d put 17 'Motion to dismiss'")
    expect run_command("d get 17") == printed("Motion to dismiss")

    for value in ["Order.\n".repeat(200), "", "\0"] {
      succeed("d put 17", value)
      expect run_command("d get 17") == printed(value)
    }
  })
}

test "the order of filings doesn't show" with scenarios {
  with_docket(() => {
    succeed("e create --slot-size 64")
    for n in 0..14 { succeed("d put {n} entry") }
    for n in reverse 0..14 { succeed("e put {n} entry") }
    expect bytes_of("d") == bytes_of("e")
  })
}

test "a withdrawn record leaves nothing behind" with scenarios {
  with_docket(() => {
    for n in 0..8 { succeed("d put {n} entry") }
    before = bytes_of("d")

    // The longer one makes the table grow.
    succeed("d put motion", "secret ".repeat(each(10, 100)))
    expect bytes_of("d").contains("secret") and read_file_bytes("d.docket-journal") is none
    writes = count_writes_containing("secret")

    succeed("d delete motion")
    expect bytes_of("d") == before and read_file_bytes("d.docket-journal") is none
    expect count_files_containing("secret") == 0 and count_writes_containing("secret") == writes
  })
}

test "a filed record is only in the docket, and a replaced one is nowhere" with scenarios {
  with_docket(() => {
    succeed("d put motion", "secret ".repeat(each(10, 100)))

    // The disk keeps a file that was removed while it was open until the next sync.
    expect run_command("d check") == printed("ok\n")
    expect count_files_containing("secret") == 1

    succeed("d put motion secret")
    succeed("d put motion redacted")
    expect count_files_containing("secret") == 0
  })
}

test "nothing is withdrawn if one key is mistyped" with scenarios {
  with_docket(() => {
    succeed("d put a entry")
    expect run_command("d delete a b") == refused(1, "no such record: b")
    expect run_command("d get a") == printed("entry")
  })
}

test "a batch is applied in order, or not at all" with scenarios {
  with_docket(() => {
    succeed("d apply", "put\ta\t1\nput\tb\t2\ndelete\ta\nput\tb\ttwo\\nlines\n")
    expect run_command("d get a").exit_code == 1
    expect run_command("d get b") == printed("two\nlines")

    before = bytes_of("d")
    expect run_command("d apply", "put\tc\t3\ndelete\ta\n") == refused(1, "no such record: a")
    expect run_command("d apply", "delete\tb\nput\tc\t3")
      == refused(2, "line 2: it has no line break, so the input may have been cut short")
    expect bytes_of("d") == before
  })
}

test "a dump is in key order, and makes the same file again" with scenarios {
  with_docket(() => {
    succeed("d put b", "two\nlines")
    succeed("d put 'c\td'", [0xff])
    succeed("d put a ''")
    expect run_command("d list") == printed("a\nb\nc\\td\n")

    dump = "put\ta\t\nput\tb\ttwo\\nlines\nput\tc\\td\t\\xff\n"
    expect run_command("d dump") == printed(dump)
    succeed("e create --slot-size 64")
    succeed("e apply", dump)
    expect bytes_of("e") == bytes_of("d")
  })
}

test "a prefix matches the keys that begin with exactly its bytes" with scenarios {
  with_docket(() => {
    keys = ["-a", "CV-1", `a\tb`, "cv-1", "cv-1/1", "cv-10/1", "x/cv-1"]
    succeed("d apply", keys.map(key => "put\t{key}\tentry\n").join(""))
    expect run_command("d list --prefix cv-1") == printed("cv-1\ncv-1/1\ncv-10/1\n")
    expect run_command("d dump --prefix cv-1/") == printed("put\tcv-1/1\tentry\n")
    expect run_command("d list --prefix -a") == printed("-a\n")
    expect run_command("d list --prefix 'a\t'") == printed("a\\tb\n")
    expect run_command("d list --prefix ''") == printed("{keys.join("\n")}\n")
    for prefix in ["cv-2", "cv-1/1/", `'a\t'`] { succeed("d dump --prefix {prefix}") }
  })
}
