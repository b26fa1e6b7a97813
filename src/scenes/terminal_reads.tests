// What a reader who can't write, such as a public terminal, finds after an interruption.
import file_details
import io
import server/scenarios { read_file_bytes, run_command, write_file }
import ./helpers/commands { bytes_of, printed, refused, succeed }
import ./helpers/dockets { Refresh, earlier_copy, is_marked, with_copy, with_refresh }
import ./helpers/interruptions { kill_once_half_changed, start_until_marked }

// Takes away the permission to write a docket, and so that to write any journal of its own.
fn set_mode(name: Path, mode: u32) {
  file_details.chmod(name, mode)
  if io.exists("{name}.docket-journal") { file_details.chmod("{name}.docket-journal", mode) }
}

const reads: [Str] = ["dump", "get cv-1/1", "get old", "info", "check"]

test "however a refresh ends, a reader who can't write finds one whole copy" with scenarios {
  set_time_limit(120s)
  with_refresh(each(Refresh.all), fresh => {
    write_file("earlier", earlier_copy())
    write_file("fresh", fresh)
    answers =
      reads.map(command => ["earlier", "fresh"].map(name => run_command("{name} {command}")))

    outcome = simulate(() => run_command("d export --replace e"))
    set_mode("e", 0o444)
    for i, command in reads {
      seen = run_command("e {command}")
      expect seen == answers[i][1] or (seen == answers[i][0] and outcome.exit_code != 0)
    }
  })
}

// Such a reader can't make a refresh that failed last, so a later power cut could still drop it.
test "while the power stays on, a reader who can't write finds what recovery leaves"
    with scenarios {
  set_time_limit(120s)
  with_refresh(each(Refresh.all), fresh => {
    _ = simulate(except: [:power_loss], () => run_command("d export --replace e"))
    set_mode("e", 0o444)
    left = (bytes_of("e"), read_file_bytes("e.docket-journal"))
    seen = reads.map(command => run_command("e {command}"))
    succeed("e export handout")
    expect (bytes_of("e"), read_file_bytes("e.docket-journal")) == left

    set_mode("e", 0o644)
    expect reads.map(command => run_command("e {command}")) == seen
    expect bytes_of("e") == fresh or bytes_of("e") == earlier_copy()
    expect bytes_of("handout") == bytes_of("e")
  })
}

test "a reader who can't write finds a new copy that takes several patches" with scenarios {
  with_copy(() => {
    exhibit = List.filled_by(500_000, n => "{n % 997} ").join("")
    succeed("big create --slot-size 5000")
    succeed("big put exhibit", exhibit)
    refresh = start_until_marked("big export --replace e", "e")
    refresh.signal(:kill)
    expect refresh.wait_for_exit(1s) != 0 and is_marked(bytes_of("e"))

    set_mode("e", 0o444)
    expect run_command("e get exhibit") == printed(exhibit)
  })
}

test "a reader who can't write is refused if the journal is missing, damaged or only a part"
    with scenarios {
  with_copy(() => {
    match each(0..3) {
      0 => kill_once_half_changed("e", "delete old")
      1 => {
        kill_once_half_changed("e", "put grown {"x".repeat(700)}")
        io.remove("e.docket-journal")
      }
      else => {
        kill_once_half_changed("e", "put grown {"x".repeat(700)}")
        io.open_to_write("e.docket-journal").write_at(100, "?")
      }
    }

    set_mode("e", 0o444)
    expect run_command("e info") == refused(3, "e: access is denied")
  })
}
