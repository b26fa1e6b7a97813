// Tests of the command line. Those in scenes/ also run the real main on a simulated machine, and
// have a file for each subject. What they share is in scenes/helpers/.
import server/scenarios { run_command }
import ./scenes/helpers/commands { bytes_of, printed, refused, succeed }
import ./scenes/helpers/dockets { with_docket }

// Runs a scene on a machine that has no files yet.
pub fn with_machine(scene: fn()) { scenarios.run(main, autostart: false, scene) }

test "an option that takes a value is refused if it's given twice" with scenarios {
  with_docket(() => {
    succeed("d apply", "put\tcv-1/1\tComplaint\nput\tcv-2/1\tPetition\nput\t--prefix/1\tOdd key\n")
    succeed("d export --prefix cv-1/ t")
    (listed, earlier) = (io.list_names("."), bytes_of("t"))
    for (arguments, option) in [
      ("d export --prefix cv-1/ --prefix cv-2/ new", "--prefix"),
      ("d export --replace --prefix cv-1/ --prefix=cv-2/ t", "--prefix"),
      ("d list --prefix cv-1/ --public --prefix cv-1/", "--prefix"),
      ("d dump --prefix '' --prefix --prefix", "--prefix"),
      ("e create --seed 7 --seed 7", "--seed"),
      ("e create --slot-size=64 --slot-size 128", "--slot-size"),
    ] {
      expect run_command(arguments) == refused(2, "{option} was given twice (see --help)")
    }

    expect io.list_names(".") == listed and bytes_of("t") == earlier
    expect run_command("t dump") == printed("put\tcv-1/1\tComplaint\n")
    expect run_command("d list --prefix --prefix") == printed("--prefix/1\n")
    succeed("d export --replace --replace t")  // A flag loses nothing by it.
  })
}
