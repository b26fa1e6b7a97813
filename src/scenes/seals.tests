// Sealing records, and what the clerk sees of them.
import server/scenarios { run_command, write_file }
import ./helpers/commands { bytes_of, printed, refused, succeed }
import ./helpers/dockets { cases, docket_of, with_docket }

test "a record stays sealed until it's unsealed or withdrawn" with scenarios {
  with_docket(() => {
    succeed("d put a entry")
    if each(true, false) { succeed("d put --sealed a", "secret") } else { succeed("d seal a a") }
    succeed("d put a 'secret, amended'")
    succeed("d seal a")
    expect bytes_of("d") == docket_of([("a", "secret, amended")])

    succeed("d {each("unseal", "delete")} a")
    succeed("d put a entry")
    succeed("d unseal a")
    expect bytes_of("d") == docket_of([("a", "entry")])
  })
}

test "nothing is sealed or unsealed if one key is mistyped" with scenarios {
  with_docket(() => {
    write_file("d", docket_of(cases))
    command = each("seal", "unseal")
    expect run_command("d {command} cv-1/1 cv-1/2 cv-1/9") == refused(1, "no such record: cv-1/9")
    expect run_command("d apply", "{command}\tnew\nput\tnew\tentry\n")
      == refused(1, "no such record: new")
    expect run_command("d {command}").exit_code == 2
    expect bytes_of("d") == docket_of(cases)
  })
}

test "a clerk seals entries in a batch and alone, and hands out one case" with scenarios {
  with_docket(() => {
    succeed(
      "d apply",
      """
        put\tcv-1/1\tComplaint
        put-sealed\tcv-1/2\tInformant\\tA
        put\tcv-1/3\tAnswer
        seal\tcv-1/3
        put\tcv-1/3\tAmended answer
        put-sealed\tcv-1/4\tDraft
        delete\tcv-1/4
        put\tcv-1/4\tOrder
        put-sealed\tcv-1/5\tExhibit
        unseal\tcv-1/5
        unseal\tcv-1/1
        put\tcv-10/1\tPetition
        put\tcv-10/2\tReport

        """,
    )
    succeed("d put --sealed cv-10/2 'Medical report'")
    expect run_command("d unseal cv-1/2 cv-1/9") == refused(1, "no such record: cv-1/9")

    succeed("d export --prefix cv-1/ public")
    expect run_command("public dump")
      == printed("put\tcv-1/1\tComplaint\nput\tcv-1/4\tOrder\nput\tcv-1/5\tExhibit\n")
    expect run_command("d dump") == printed("""
      put\tcv-1/1\tComplaint
      put-sealed\tcv-1/2\tInformant\\tA
      put-sealed\tcv-1/3\tAmended answer
      put\tcv-1/4\tOrder
      put\tcv-1/5\tExhibit
      put\tcv-10/1\tPetition
      put-sealed\tcv-10/2\tMedical report

      """)
    expect run_command("d list --sealed --prefix cv-1") == printed("cv-1/2\ncv-1/3\ncv-10/2\n")
  })
}

test "the clerk sees sealed records, and can list either kind" with scenarios {
  with_docket(() => {
    write_file("d", docket_of(cases))
    expect run_command("d get cv-1/2") == printed("secret informant")
    expect run_command("d info").stdout.contains("records: 4\n")
    expect run_command("d list") == printed("cv-1/1\ncv-1/2\ncv-2/1\ncv-3/1\n")
    expect run_command("d list --public") == printed("cv-1/1\ncv-3/1\n")
    expect run_command("d list --sealed") == printed("cv-1/2\ncv-2/1\n")
    expect run_command("d dump --public --prefix cv-1") == printed("put\tcv-1/1\tComplaint\n")
    expect run_command("d dump --sealed --prefix cv-1")
      == printed("put-sealed\tcv-1/2\tsecret informant\n")
    succeed("d list --public --prefix cv-2")

    for command in ["list", "dump"] {
      both = run_command("d {command} --public --sealed")
      expect both.exit_code == 2 and both.stdout == "" and both.stderr.contains("but not both")
    }
  })
}

test "a dump with sealed records makes the same file again" with scenarios {
  with_docket(() => {
    write_file("e", docket_of(cases))
    succeed("d apply", run_command("e dump").stdout)
    expect bytes_of("d") == docket_of(cases)
  })
}
