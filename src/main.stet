// The command that drives the storage engine in docket.stet.

import cli
import io
import system { raw_name_bytes }
import ./docket { Action, Change, Refusal, TargetError }
import ./file_format { Damage, Header, Settings, SlotSize }
import ./journal
import ./lines
import ./names { BadName, NewName }
import ./records { Record }
import ./selection { Selection }

// Keeps records in a file whose bytes depend only on what it holds now.
data Options { file: cli.File, command: Command }

type Command =
  | create(Create)                     // make an empty docket file
  | put(key: Text, value: Text?, Put)  // file or replace a record. With no VALUE, read stdin
  | get(key: Text)                     // print a record's value
  | delete(keys: KeyNames)             // withdraw all of these records, or none if one is absent
  | seal(keys: KeyNames)               // seal all of these records, or none if one is absent
  | unseal(keys: KeyNames)             // unseal all of these records, or none if one is absent
  | apply                              // make all of the changes on standard input, or none
  | list(Listing)                      // print the keys in order
  | dump(Listing)                      // print the records in order, as lines for apply
  | check                              // confirm that the file is the one that its records make
  | export(to: cli.File, Export)       // make a checked copy of the public records
  | info                               // print the settings and the table's size

type KeyNames = List<Text> where it.size > 0

data Create {
  slot_size: SlotSize = 128,  // the size of each slot, 32 bytes of which are overhead
  seed: u64 = 0,              // varies where the records are placed
}

data Put {
  sealed: Bool,  // seal the record too. Without this, it keeps any seal that it has
}

data Listing {
  public: Bool,          // show only the public records
  sealed: Bool,          // show only the sealed records
  prefix: cli.AnyText?,  // show only the keys that begin with this
} where not (public and sealed), "give --public or --sealed, but not both"

data Export {
  with_sealed: Bool,     // keep the sealed records, so the copy is NOT for the public
  prefix: cli.AnyText?,  // copy only the keys that begin with this
  replace: Bool,         // if TO is a docket, replace all that it has
}

Options is cli.Cli { file as "FILE", command as "COMMAND" }
Create is cli.Cli { slot_size as "--slot-size BYTES", seed as "--seed NUMBER" }
Put is cli.Cli
Listing is cli.Cli { prefix as "--prefix TEXT" }
Export is cli.Cli { prefix as "--prefix TEXT" }

const exit_refused = 1
const exit_bad_input = 2
const exit_io_error = 3
const exit_damaged = 4

fn main() -> u8 {
  options = cli.read<Options>("docket", reject_repeats: true) catch e { return cli.report(e) }
  path = options.file.path()
  run(path, options.command) catch failure {
    (code, message) = match failure {
      Refusal(e) => (exit_refused, explain(e))
      lines.BadLine(e) => (exit_bad_input, "line {e.number}: {e.mistake.message}")
      BadName(e) => (exit_bad_input, "{e}")
      io.Error(e) => (exit_io_error, e.unquoted())
      journal.Problem(e) => (code_for_journal(e), "{path}: {e}")
      Damage(e) => (exit_damaged, "{path}: {e}")
      TargetError(e) => (code_for_target(e.cause), "{e}")
    }

    return io.report(u8(code), "docket: {system.unquoted_line(message)}")
  }

  0
}

fn code_for_journal(problem: journal.Problem) -> Int {
  match problem {
    :unfinished(_) | :removed | :locks_out => exit_io_error
    :missing | :mismatched | :foreign(_) => exit_damaged
  }
}

fn code_for_target(cause: docket.Cause) -> Int {
  match cause {
    :is_original | :has_sealed_record => exit_bad_input
    :damage(_) => exit_damaged
    :journal(problem) => code_for_journal(problem)
    :removed | :io(_) => exit_io_error
  }
}

fn run(path: Path, command: Command) {
  match command {
    :create(options) =>
      docket.create(NewName(path), Settings { slot_size: options.slot_size, seed: options.seed })
    :put(key, given, options) => {
      value = if given is some(text) { raw_name_bytes(text) } else { io.read_stdin() }
      action: Action = if options.sealed { :put_sealed(value) } else { :put(value) }
      make_changes(path, [Change { key: raw_name_bytes(key), action }])
    }
    :get(name) => {
      key = raw_name_bytes(name)
      value = docket.open_to_read(path).get(key) else fail Refusal.no_such_record(key)
      io.with_stdout(add => add(value))
    }
    :delete(keys) => change_each(path, keys, :withdraw)
    :seal(keys) => change_each(path, keys, :seal)
    :unseal(keys) => change_each(path, keys, :unseal)
    :apply => make_changes(path, lines.parse(io.read_stdin()))
    :list(options) =>
      print_records(path, options.selection(), record => "{lines.escape(record.key)}\n")
    :dump(options) => print_records(path, options.selection(), record => lines.put_line(record))
    :check => {
      docket.open_to_read(path).check()
      io.with_stdout(add => add("ok\n"))
    }
    :export(destination, options) => {
      name = NewName(destination.path())  // Opening the docket may wait, or convert it.
      if options.replace {
        docket.refresh(path, name, options.selection())
      } else {
        docket.open_to_read(path).copy_to(:new_file(name), options.selection())
      }
    }
    :info => {
      header = docket.open_to_read(path).header
      io.with_stdout(add => add(describe(header)))
    }
  }
}

fn Listing.selection(self) -> Selection {
  Selection {
    kind: if @public { :public } else if @sealed { :sealed } else { :both },
    prefix: prefix_bytes(@prefix),
  }
}

fn Export.selection(self) -> Selection {
  Selection { kind: if @with_sealed { :both } else { :public }, prefix: prefix_bytes(@prefix) }
}

fn prefix_bytes(given: cli.AnyText?) -> List<u8> { raw_name_bytes(given?.text() else "") }

fn change_each(path: Path, keys: [Text], action: Action) {
  make_changes(path, keys.map(key => Change { key: raw_name_bytes(key), action }))
}

fn make_changes(path: Path, changes: [Change]) {
  var opened = docket.open_to_change(path)
  opened.apply(changes)
}

// Prints a line for each selected record, in the order of their keys. The file is unlocked by then,
// so a script can change it as it reads them.
fn print_records(path: Path, selection: Selection, line_for: fn(Record) -> Text) {
  var rows = List<(List<u8>, Text)>()
  docket.open_to_read(path).each_record(record => {
    if selection.has(record) { rows.push((record.key, line_for(record))) }
  })

  rows.sort_by(row => row.0[..])
  io.with_stdout(add => for (_, line) in rows { add(line) })
}

fn explain(refusal: Refusal) -> Text {
  match refusal {
    :no_such_record(key) => "no such record: {lines.escape(key)}"
    :id_is_taken(key) => "another key has the same hash as this one: {lines.escape(key)}"
  }
}

fn describe(header: Header) -> Text {
  """
    slot size: {header.settings.slot_size}
    seed: {header.settings.seed}
    records: {header.record_count}
    pieces: {header.piece_count}
    slots: {header.slot_count}

    """
}
