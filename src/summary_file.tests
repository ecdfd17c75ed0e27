test "a summary reads back for its own source only" (
  source: Source,
  other: Source,
  summary: Summary,
) {
  file = encode(source, summary)
  expect decode(source, file) == summary
  expect other == source or decode(other, file) is none
}

test "a damaged summary is never used" (source: Source, summary: Summary, position: u16, bit: u8) {
  var file = encode(source, summary)
  at = Int(position) % file.size
  expect decode(source, file[..at]) is none

  file[at] ^= 1 << (bit % 8)
  expect decode(source, file) is none
}
