// Tests of the command line. Those in scenes/ also run the real main on a simulated machine, and
// have a file for each subject. What they share is in scenes/helpers/.
import server/scenarios { run_command }
import ./scenes/helpers/commands { bytes_of, printed, refused, succeed }
import ./scenes/helpers/dockets { with_docket }

// Runs a scene on a machine that has no files yet.
pub fn with_machine(scene: fn()) { scenarios.run(main, autostart: false, scene) }

test "an option that takes a value is refused if it's given twice" with scenarios {
  with_docket(() => {
    succeed("d apply", "put\tcv-1/1\tComplaint\nput\tcv-2/1\tPetition\nput\t--prefix/1\tOdd key\n")
    succeed("d export --prefix cv-1/ t")
    (listed, earlier) = (io.list_names("."), bytes_of("t"))
    for (arguments, option) in [
      ("d export --prefix cv-1/ --prefix cv-2/ new", "--prefix"),
      ("d export --replace --prefix cv-1/ --prefix=cv-2/ t", "--prefix"),
      ("d list --prefix cv-1/ --public --prefix cv-1/", "--prefix"),
      ("d dump --prefix '' --prefix --prefix", "--prefix"),
      ("e create --seed 7 --seed 7", "--seed"),
      ("e create --slot-size=64 --slot-size 128", "--slot-size"),
    ] {
      expect run_command(arguments) == refused(2, "{option} was given twice (see --help)")
    }

    expect io.list_names(".") == listed and bytes_of("t") == earlier
    expect run_command("t dump") == printed("put\tcv-1/1\tComplaint\n")
    expect run_command("d list --prefix --prefix") == printed("--prefix/1\n")
    succeed("d export --replace --replace t")  // A flag loses nothing by it.
  })
}

test "a clerk's odd bytes reach a backup, and none of three mistakes does" with scenarios {
  with_machine(() => {
    succeed("d create --slot-size 64 --seed 7")
    succeed(
      "d apply",
      "put\tb\ttwo\\nlines\r\nput-sealed\ta\\tz\tOrder granting the motion.\n"
        + "put\t2\t\nput\t10\t\\xFF\\x00\n",
    )

    expect run_command("d apply", "delete\tb\nput\tc\tcut sh")
      == refused(2, "line 2: it has no line break, so the input may have been cut short")
    expect run_command("d delete 2 absent") == refused(1, "no such record: absent")
    expect run_command("d export --replace --with-sealed ./d")
      == refused(2, "./d: it's the docket that's being exported")

    succeed("d export --with-sealed backup")
    expect run_command("backup dump") == printed("""
      put\t10\t\\xff\\x00
      put\t2\t
      put-sealed\ta\\tz\tOrder granting the motion.
      put\tb\ttwo\\nlines

      """)
    expect run_command("backup info")
      == printed("slot size: 64\nseed: 7\nrecords: 4\npieces: 5\nslots: 16\n")
  })
}
