// Changes as lines of text, with tabs between the fields: `put KEY VALUE` or `delete KEY`.
//
// In a field, \t, \n, \r and \\ have their usual meanings, and \x with two hex digits is any byte.

import ./docket { Change }

pub data BadLine { number: Int, mistake: Mistake }

pub table Mistake | message: Str {
  unfinished      | "it has no line break, so the input may have been cut short"
  not_a_change    | "expected put, a key and a value, or delete and a key, with tabs between them"
  bad_escape      | `a backslash has to begin \t, \n, \r, \\ or \xHH`
}

pub fn parse(input: [u8]) -> List<Change> fails BadLine {
  var changes = List<Change>(), rest = input
  while not rest.is_empty() {
    number = changes.size + 1
    (line, some(after)) = rest.cut('\n') else fail BadLine { number, mistake: :unfinished }
    change = parse_line(line.strip_suffix("\r") else line) catch mistake {
      fail BadLine { number, mistake }
    }

    changes.push(change)
    rest = after
  }

  changes
}

fn parse_line(line: [u8]) -> Change fails Mistake {
  match line.split('\t').list() {
    ["put", key, value] => Change { key: unescape(key), value: unescape(value) }
    ["delete", key] => Change { key: unescape(key), value: none }
    else => fail :not_a_change
  }
}

pub fn put_line(key: [u8], value: [u8]) -> Text { "put\t{escape(key)}\t{escape(value)}\n" }

// The result is safe to show on a terminal.
pub fn escape(field: [u8]) -> Text {
  var text = "", at = 0
  while at < field.size {
    if field.decode_char(at) is some((char, size)) and is_plain(char) {
      text.push_char(char)
      at += size
      continue
    }

    match field[at] {
      '\t' => text.add(`\t`)
      '\n' => text.add(`\n`)
      '\r' => text.add(`\r`)
      '\\' => text.add(`\\`)
      else => text.add("\\x{field[at].hex(2)}")
    }

    at += 1
  }

  text
}

fn is_plain(char: Char) -> Bool {
  char >= ' ' and char != '\\' and not char.is_unsafe_to_print()
}

fn unescape(field: [u8]) -> List<u8> fails Mistake {
  var bytes = List<u8>(), rest = field
  loop {
    (plain, after) = rest.cut('\\')
    bytes.extend(plain)
    code = after else return bytes
    (byte, size) = read_escape(code) else fail :bad_escape
    bytes.push(byte)
    rest = code[size..]
  }
}

// Reads what follows a backslash. Returns the byte that it stands for, and its own size.
fn read_escape(code: [u8]) -> (u8, Size)? {
  match code {
    ['t', ..] => ('\t', 1)
    ['n', ..] => ('\n', 1)
    ['r', ..] => ('\r', 1)
    ['\\', ..] => ('\\', 1)
    ['x', high, low, ..] => (u8(16 * (try high.to_digit(16)) + (try low.to_digit(16))), 3)
    else => none
  }
}
