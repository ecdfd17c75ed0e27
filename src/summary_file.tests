import codec
import ./ground { Ground }

test "a summary reads back for its own source only" (
  source: Source,
  other: Source,
  ends: List<Int>,
  other_ends: List<Int>,
  summary: Summary,
) {
  file = encode(source, ends, summary)
  expect decode(source, ends, file) == summary
  expect other == source or decode(other, ends, file) is none
  expect other_ends == ends or decode(source, other_ends, file) is none
}

test "a damaged summary is never used" (source: Source, summary: Summary, position: u16, bit: u8) {
  var file = encode(source, [], summary)
  at = Int(position) % file.size
  expect decode(source, [], file[..at]) is none

  file[at] ^= 1 << (bit % 8)
  expect decode(source, [], file) is none
}

// Its tile had one cell, of -9999.900390625, which was taken for ground though NODATA was -9999.9.
const first_reading =
  "882a25c36cbaaa53c1c0fbc721facb5a800ad2ff01916c9c3a3e2acb60b00acc821732b75783295daca387ab"
    + "48723063302e617363845d23e54447a37bfe39e703828f90af9901010019e803582022f5715c0a7d929701b4"
    + "66d89c60a79ccadbdf0635c18d77ac6df9bf40e440d6820b23a68583cd2386ea09ee0160a102f215ff6e003a35420fe0"

test "a summary from when tiles were read differently is never used" {
  file = codec.from_hex(first_reading) else panic("it's hex")
  saved = bytes.try_decode<SavedSummary>(file[checksum_size..]) else panic("it's intact")
  expect decode(saved.source, [], file) is none
}

// The last version without drains saved this, for a tile of two valleys.
const before_drains =
  "9b07646358109c33f8311ca41c6895fdb2e7f0736ffad5335d52b3b4ec691fae831732b757ae8d83295daca3"
    + "87ab48723063302e617363845d23e54447a37bfe00828f90af9903030019e8035820be62f4e548b405671cb1"
    + "d0f631bf20e43f33853ac56d5619673227cd99b5d80b820b23a68583cd2386ea09ee02a103610ab815447c01"
    + "0019f401a802f215ff6e0019200300198403001920030018640118c8001920030019840300192003e002"

test "a summary from before there were drains is used for a tile that has none" {
  file = codec.from_hex(before_drains) else panic("it's hex")
  saved = bytes.try_decode<SavedSummary>(file[checksum_size..]) else panic("it's intact")
  ground = Ground {
    shape: saved.source.frame.shape,
    heights: [800, 900, 800, 100, 500, 200, 800, 900, 800],
  }

  expect decode(saved.source, [], file) == Summary.of(ground, [])
  expect decode(saved.source, [4], file) is none
}
