test "any key and value survive a line" (key: List<u8>, value: List<u8>) {
  expect parse("{put_line(Record { key, value })}delete\t{escape(key)}\r\n")
    == [Change { key, action: :put(value) }, Change { key, action: :withdraw }]
}

test "a sealed filing, a seal and an unsealing each survive a line" (
  key: List<u8>,
  value: List<u8>,
) {
  line = put_line(Record { key, value, is_sealed: true })
  expect parse("{line}unseal\t{escape(key)}\nseal\t{escape(key)}\r\n") == [
    Change { key, action: :put_sealed(value) },
    Change { key, action: :unseal },
    Change { key, action: :seal },
  ]
}

test "every byte survives a field" {
  bytes = List.filled_by(256, byte => u8(byte))
  expect unescape(escape(bytes)) == bytes
}

test "text stays readable, and the rest is escaped" {
  expect escape("Müller v. State, § 12") == "Müller v. State, § 12"
  expect escape("a\tb\r\n\\") == `a\tb\r\n\\`
  expect escape([0x1b, 0x7f, 0xff, 0xc2, 0x9b]) == `\x1b\x7f\xff\xc2\x9b`
}

test "a mistake is reported with its line" {
  expect parse("") == []
  expect parse("delete\ta\nput\tb\tcut sh") fails BadLine { number: 2, mistake: :unfinished }

  for line in [
    "", "put a b", "put\ta", "put\ta\tb\tc", "delete\ta\tb", "get\ta", "put-sealed\ta", "seal",
    "seal\ta\tb", "unseal\ta\tb",
  ] {
    expect parse("{line}\n") fails BadLine { number: 1, mistake: :not_a_change }
  }

  for field in [`a\`, `\q`, `\x4`, `\x4g`] {
    expect parse("delete\t{field}\n") fails BadLine { number: 1, mistake: :bad_escape }
  }
}
