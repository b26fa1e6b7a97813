// Commands that use one docket at the same time. refresh_races.tests has those with a refresh.
import io
import server/scenarios {
  HostProcess, check_concurrent, run_command, start_command, wait, write_file,
}
import ../model
import ./helpers/commands { printed }
import ./helpers/dockets { with_docket, with_records_for }

test "two commands at once act as if one ran after the other" with scenarios {
  set_time_limit(120s)
  commands = ["d put a amended", "d put c entry", "d delete b", "d dump"]
  first = each(commands)
  second = each(commands)
  with_records_for(:grow, () => check_concurrent(first, second))
}

test "two commands that both find version 1 convert it once" with scenarios {
  set_time_limit(120s)
  (first, second) = (each("d get a", "d put b entry"), each("d dump", "d delete a"))
  with_docket(() => {
    contents = Map.of_pairs([(copy "a".bytes, copy "entry".bytes)])
    write_file("d", model.file_bytes(contents, 64, 0, version: 1))
    check_concurrent(first, second)
  })
}

test "an export never catches a change halfway" with scenarios {
  (first, second) = each(("d export e", "d delete b"), ("d delete b", "d export e"))
  with_records_for(:shrink, () => check_concurrent(first, second))
}

test "a seal takes turns with other changes, and with an export" with scenarios {
  set_time_limit(120s)
  sealing = each("d seal a b", "d put --sealed b secret")
  other = each("d put b amended", "d unseal b", "d delete b", "d export e")
  (first, second) = each((sealing, other), (other, sealing))
  with_records_for(:seal, () => check_concurrent(first, second))
}

// Stands for a read of d that runs until the result is dropped.
fn long_read() -> io.File {
  file = io.open("d")
  file.lock(shared: true)
  file
}

test "a read that begins while a withdrawal is waiting doesn't have the record" with scenarios {
  command = each("d delete b", "d seal b")  // A seal withdraws it from public copies.
  with_records_for(:withdraw, () => {
    reading = long_read()
    expect run_command("d list") == printed("a\nb\n")  // Reads run side by side.
    withdrawal = start_command(command)
    wait(3s)
    exporting = start_command("d export e")
    wait(1s)
    _ = take reading

    expect withdrawal.wait_for_exit(1s) == 0 and exporting.wait_for_exit(1s) == 0
    expect run_command("e list") == printed("a\n")
  })
}

test "a command says once, after 10 s, that it's waiting" with scenarios {
  with_records_for(:withdraw, () => {
    busy = io.open_to_write(each("d", "d.docket-journal"))
    busy.lock()
    processes = ["d delete b", "d get a"].map(arguments => start_command(arguments))
    wait(9s)
    for process in processes { expect process.stderr() == "" }
    wait(16s)
    _ = take busy

    for process in processes {
      expect process.wait_for_exit(1s) == 0
      expect process.stderr() == "docket: d: another command is using it\n"
    }
  })
}

type Arrival = read | change | killed_read | killed_change
type Arrivals = List<Arrival> where it.size <= 8

// The commands arrive in this order while d is in use.
fn check_order_of(arrivals: [Arrival], begins_with_read: Bool) {
  with_docket(() => {
    running = io.open_to_write("d")
    running.lock(shared: begins_with_read)
    var processes = List<HostProcess>()
    for n, arrival in arrivals {
      is_read = arrival is :read | :killed_read
      processes.push(start_command(if is_read { "d list" } else { "d put {n} entry" }))
      wait(20ms)
    }

    for n, arrival in arrivals {
      if arrival is :killed_read | :killed_change { processes[n].signal(:kill) }
    }

    // This one never takes its turn, like the last of a stream of changes that never ends.
    wait(20ms)
    latecomer = start_command("d put late entry")
    wait(20ms)
    latecomer.signal(:stop)
    _ = take running

    for n, arrival in arrivals {
      if arrival is :read | :change { expect processes[n].wait_for_exit(1s) == 0 }
      if arrival is not :read { continue }
      for earlier in 0..n {
        if arrivals[earlier] is :change { expect processes[n].stdout().contains("{earlier}\n") }
      }
    }

    latecomer.signal(:kill)
    expect run_command("d check") == printed("ok\n")
  })
}

test "a read waits for the changes that came before it, and for no others" (
  arrivals: Arrivals,
  begins_with_read: Bool,
) with scenarios {
  set_time_limit(120s)
  check_order_of(arrivals, begins_with_read)
}

test "a read doesn't wait for a later change that takes a killed one's place" with scenarios {
  check_order_of([:change, :killed_change, :read], each(true, false))
}
