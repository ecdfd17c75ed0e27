// A saved summary: a checksum, and then the summary with the version of the tile and the ends of
// drains that it's for.
import bytes { Bytes }
import sha256
import ./ascii_grid
import ./catalog { Source }
import ./summary { Summary }

data SavedSummary {
  source: Source,
  summary: Summary,
  reader_version: Int = 1,
  ends: List<Int> = [],
}

SavedSummary is Bytes { is_saved = true }

const checksum_size = 32

pub fn encode(source: Source, ends: [Int], summary: Summary) -> List<u8> {
  claim decode(source, ends, result) == summary
  claim every other: Source {
    every other_ends: List<Int> {
      (other == source and other_ends == ends) or decode(other, other_ends, result) is none
    }
  }

  reader_version = ascii_grid.reader_version
  body = bytes.encode(SavedSummary { source, summary, reader_version, ends })
  var file = List<u8>()
  file.extend(sha256.sha256(body))
  file.extend(body)
  file
}

// Returns none if the file is damaged, is for any other source or ends, or is from a version of the
// program that read tiles differently.
pub fn decode(source: Source, ends: [Int], file: [u8]) -> Summary? {
  if file.size < checksum_size { return none }
  body = file[checksum_size..]
  if file[..checksum_size] != sha256.sha256(body) { return none }

  saved = try bytes.try_decode<SavedSummary>(body)
  if saved.reader_version != ascii_grid.reader_version { return none }
  if saved.source == source and saved.ends == ends { saved.summary } else { none }
}
