import codec

test "a summary reads back for its own source only" (
  source: Source,
  other: Source,
  summary: Summary,
) {
  file = encode(source, summary)
  expect decode(source, file) == summary
  expect other == source or decode(other, file) is none
}

test "a damaged summary is never used" (source: Source, summary: Summary, position: u16, bit: u8) {
  var file = encode(source, summary)
  at = Int(position) % file.size
  expect decode(source, file[..at]) is none

  file[at] ^= 1 << (bit % 8)
  expect decode(source, file) is none
}

// Its tile had one cell, of -9999.900390625, which was taken for ground though NODATA was -9999.9.
const first_reading =
  "882a25c36cbaaa53c1c0fbc721facb5a800ad2ff01916c9c3a3e2acb60b00acc821732b75783295daca387ab"
    + "48723063302e617363845d23e54447a37bfe39e703828f90af9901010019e803582022f5715c0a7d929701b4"
    + "66d89c60a79ccadbdf0635c18d77ac6df9bf40e440d6820b23a68583cd2386ea09ee0160a102f215ff6e003a35420fe0"

test "a summary from when tiles were read differently is never used" {
  file = codec.from_hex(first_reading) else panic("it's hex")
  saved = bytes.try_decode<SavedSummary>(file[checksum_size..]) else panic("it's intact")
  expect decode(saved.source, file) is none
}
