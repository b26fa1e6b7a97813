// The round trip from `dump` to `apply`, then the terms that its claims use, and then lemmas.

part of lines

// The lines that are printed for any records are read as filings of just those records, in order,
// and sealed if they were.
pub proof fn dump_reads_back(dumped: [Record], printed: [Text], input: [u8]) {
  require printed.size == dumped.size, input == printed.flat_map(line => line.bytes)
  require every i, record in dumped {
    put_line(record) returns _ and put_line(record) == printed[i]
  }

  claim parse(input) == dumped.map(record => filing_of(record))

  lines_make_dump(dumped.map(record => filing_of(record)), printed)
}

spec fn filing_of(record: Record) -> Change {
  Change {
    key: record.key,
    action: if record.is_sealed { :put_sealed(record.value) } else { :put(record.value) },
  }
}

spec fn is_dump(input: [u8], filings: [Change]) -> Bool {
  decreases filings.size

  if filings.size == 0 { return input.size == 0 }
  input.cut('\n') is (line, some(rest))
    and is_put_line(line, filings[0])
    and is_dump(rest, filings[1..])
}

// Whether this line, without its line break, makes this filing.
spec fn is_put_line(line: [u8], filing: Change) -> Bool {
  fields = line.parts('\t')
  not line.has('\n')
    and not line.has('\r')
    and fields.size == 3
    and spells(fields[1], filing.key)
    and match filing.action {
      :put(value) => fields[0] == "put".bytes and spells(fields[2], value)
      :put_sealed(value) => fields[0] == "put-sealed".bytes and spells(fields[2], value)
      :seal | :unseal | :withdraw => false
    }
}

// Whether this text is a field that stands for these bytes, and that nothing in it can end it
// early.
spec fn spells(text: [u8], bytes: [u8]) -> Bool {
  unescaped(text) == bytes and every c in text { c >= ' ' }
}

// What a field stands for, or none if it has a bad escape.
spec fn unescaped(text: [u8]) -> [u8]? {
  decreases text.size

  if text.size == 0 { return [] }
  if text[0] != '\\' { return [text[0]] + (try unescaped(text[1..])) }
  (byte, size) = try escape_at(text[1..])
  [byte] + (try unescaped(text[1 + size..]))
}

spec fn escape_at(code: [u8]) -> (u8, Int)? {
  claim if result is some((_, size)) { 1 <= size <= code.size }

  if code.size == 0 { return none }
  if code[0] == 't' { return ('\t', 1) }
  if code[0] == 'n' { return ('\n', 1) }
  if code[0] == 'r' { return ('\r', 1) }
  if code[0] == '\\' { return ('\\', 1) }
  if code[0] != 'x' or code.size < 3 { return none }
  (u8(16 * (try code[1].to_digit(16)) + (try code[2].to_digit(16))), 3)
}

proof fn plain_spells_itself(text: [u8]) {
  require not text.has('\\')
  claim unescaped(text) == text

  if text.size > 0 { plain_spells_itself(text[1..]) }
}

proof fn unescaped_joins(a: [u8], b: [u8]) {
  decreases a.size
  claim if unescaped(a) is some(first) {
    if unescaped(b) is some(second) {
      unescaped(a + b) == first + second
    } else {
      unescaped(a + b) is none
    }
  }

  if a.size > 0 and a[0] != '\\' {
    unescaped_joins(a[1..], b)
  } else if a.size > 0 and escape_at(a[1..]) is some((_, size)) {
    prove escape_at((a + b)[1..]) == escape_at(a[1..])
    unescaped_joins(a[1 + size..], b)
  }
}

proof fn lines_make_dump(filings: [Change], printed: [Text]) {
  require printed.size == filings.size
  require every i, line in printed {
    line.size > 0
      and line[line.size - 1] == '\n'
      and is_put_line(line.bytes[..line.size - 1], filings[i])
  }

  claim is_dump(printed.flat_map(line => line.bytes), filings)

  if printed.size > 0 {
    first = printed[0].bytes
    rest = printed[1..].flat_map(line => line.bytes)
    lines_make_dump(filings[1..], printed[1..])
    prove printed.flat_map(line => line.bytes) == first + rest
  }
}
