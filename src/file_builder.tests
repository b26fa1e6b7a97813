import ./model { Contents }
import ./records { Record }

type SmallSlot = Int where 64 <= it <= 5000

fn built(contents: Contents, settings: Settings) -> List<u8> {
  var pieces = List<Piece>()
  for key, value in contents {
    for number, payload in records.divide(Record { key, value }, settings) {
      id = records.id_of(key, settings)
      pieces.push(Piece { key: file_format.piece_key(id, number), payload })
    }
  }

  var builder = FileBuilder(settings, contents.size, pieces.size), bytes = List<u8>()
  for piece in pieces.sorted_by(piece => piece.key) {
    builder.add(piece)
    bytes.extend(builder.take_bytes())
  }

  builder.finish()
  bytes.extend(builder.take_bytes())
  concat([builder.header.encode(), [0; mark_size], bytes])
}

test "a file that's built from any records is the model's" (
  contents: Contents,
  slot_size: SmallSlot,
  seed: u64,
) {
  expect built(contents, Settings { slot_size, seed })
    == model.file_bytes(contents, slot_size, seed)
}

test "a file that's built with a tree of three levels is the model's" {
  contents = Map.of(List.filled_by(200, n => [u8(n)]), key => (copy key[..], copy key[..]))
  expect built(contents, Settings { slot_size: 4096 }) == model.file_bytes(contents, 4096, 0)
}

test "an empty file is the model's" {
  slot_size = each(64, 256, 1000, 65_536)
  expect empty_file(Settings { slot_size }) == model.file_bytes(Map(), slot_size, 0)
}
