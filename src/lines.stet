// Changes as lines of text, with tabs between the fields: `put KEY VALUE`, `put-sealed KEY VALUE`,
// `delete KEY`, `seal KEY` or `unseal KEY`.
//
// In a field, \t, \n, \r and \\ have their usual meanings, and \x with two hex digits is any byte.

part lines_proofs

import ./docket { Change }
import ./records { Record }

pub data BadLine { number: Int, mistake: Mistake }

pub table Mistake | message: Str {
  unfinished      | "it has no line break, so the input may have been cut short"
  not_a_change    | "expected put or put-sealed, a key and a value, or delete, seal or unseal and a key, with tabs between them"
  bad_escape      | `a backslash has to begin \t, \n, \r, \\ or \xHH`
}

pub fn parse(input: [u8]) -> List<Change> fails BadLine {
  claim every meant: List<Change> {
    if is_dump(input, meant) { succeeds and result == meant }
  }

  var changes = List<Change>(), rest = input
  while not rest.is_empty() {
    invariant every meant: List<Change> {
      if is_dump(input, meant) {
        changes.is_prefix_of(meant) and is_dump(rest, meant[changes.size..])
      }
    }

    number = changes.size + 1
    (line, some(after)) = rest.cut('\n') else fail BadLine { number, mistake: :unfinished }
    change = parse_line(line.strip_suffix("\r") else line) catch mistake {
      fail BadLine { number, mistake }
    }

    changes.push(change)
    rest = after
  }

  changes
}

fn parse_line(line: [u8]) -> Change fails Mistake {
  claim every meant: Change {
    if is_put_line(line, meant) { succeeds and result == meant }
  }

  match line.split('\t').list() {
    ["put", key, value] => Change { key: unescape(key), action: :put(unescape(value)) }
    ["put-sealed", key, value] => Change {
      key: unescape(key),
      action: :put_sealed(unescape(value)),
    }
    ["delete", key] => Change { key: unescape(key), action: :withdraw }
    ["seal", key] => Change { key: unescape(key), action: :seal }
    ["unseal", key] => Change { key: unescape(key), action: :unseal }
    else => fail :not_a_change
  }
}

pub fn put_line(record: Record) -> Text {
  claim result.size > 0 and result[result.size - 1] == '\n'
  claim is_put_line(result.bytes[..result.size - 1], filing_of(record))

  (key_field, value_field) = (escape(record.key), escape(record.value))
  word = if record.is_sealed { "put-sealed" } else { "put" }
  "{word}\t{key_field}\t{value_field}\n"
}

// The result is safe to show on a terminal.
pub fn escape(field: [u8]) -> Text {
  claim spells(result.bytes, field)

  var text = "", at = 0
  while at < field.size {
    invariant 0 <= at <= field.size and spells(text.bytes, field[..at])

    spec before = text.bytes
    if field.decode_char(at) is some((char, size)) and is_plain(char) {
      text.push_char(char)
      prove text.bytes == before + field[at..at + size]
      prove every c in field[at..at + size] { c >= ' ' and c != '\\' }
      proof plain_spells_itself(field[at..at + size])
      proof unescaped_joins(before, field[at..at + size])
      at += size
      continue
    }

    code = escape_byte(field[at])
    text.add(code)
    proof unescaped_joins(before, code.bytes)
    at += 1
  }

  text
}

fn escape_byte(byte: u8) -> Text {
  claim spells(result.bytes, [byte])

  match byte {
    '\t' => `\t`
    '\n' => `\n`
    '\r' => `\r`
    '\\' => `\\`
    else => "\\x{byte.hex(2)}"
  }
}

fn is_plain(char: Char) -> Bool {
  char >= ' ' and char != '\\' and not char.is_unsafe_to_print()
}

fn unescape(field: [u8]) -> List<u8> fails Mistake {
  claim if unescaped(field) is some(meant) { succeeds and result == meant } else { fails }

  var bytes = List<u8>(), rest = field
  loop {
    invariant if unescaped(rest) is some(more) {
      unescaped(field) == bytes + more
    } else {
      unescaped(field) is none
    }

    (plain, after) = rest.cut('\\')
    proof plain_spells_itself(plain)
    proof unescaped_joins(plain, rest[plain.size..])
    bytes.extend(plain)
    code = after else return bytes
    (byte, size) = read_escape(code) else fail :bad_escape
    bytes.push(byte)
    rest = code[size..]
  }
}

// Reads what follows a backslash. Returns the byte that it stands for, and its own size.
fn read_escape(code: [u8]) -> (u8, Size)? {
  claim if escape_at(code) is some((byte, size)) {
    result is some(found) and found.0 == byte and found.1 == size
  } else {
    result is none
  }

  match code {
    ['t', ..] => ('\t', 1)
    ['n', ..] => ('\n', 1)
    ['r', ..] => ('\r', 1)
    ['\\', ..] => ('\\', 1)
    ['x', high, low, ..] => (u8(16 * (try high.to_digit(16)) + (try low.to_digit(16))), 3)
    else => none
  }
}
