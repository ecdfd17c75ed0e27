// Reads one copy of SHA256SUMS.
import codec
import ./file_names { kind_of }
import ./layout { Layout }
import ./store { Unavailable }

pub type Checksum = [u8; 32]

// The names that are of no interest to a run, whose kind is `other`, are left out.
pub type Checksums = Map<Text, Checksum>

// Reads what sha256sum prints: on each line a checksum, a space, a space or a star, and a name.
pub fn parse_checksums(file: [u8], layout: Layout) -> Checksums {
  var checksums: Checksums = Map()
  text = file.utf8_lossy()
  for index, line in text.lines() {
    if line.is_blank() { continue }
    (name, checksum) = parse_checksum_line(line)
      else fail Unavailable { reason: "line {index + 1} isn't a checksum and a name" }
    kind = kind_of(name)
    if kind is :other { continue }
    if checksums.get_or_insert(name, checksum) != checksum and kind.is_fetched() {
      fail Unavailable { reason: "line {index + 1} contradicts an earlier line about {name}" }
    }
  }

  if may_end_within_name(text) and not has_every_tile(checksums, layout) {
    fail Unavailable { reason: "it's cut short" }
  }

  checksums
}

// This file has no checksum of its own, and it still parses if it breaks off within a name. A list
// that was written by hand may just lack its last line ending. That's believed if it ends in .asc,
// since no tile's name goes on after that, and so none has been cut in two.
fn may_end_within_name(text: Str) -> Bool { not (text.ends_with("\n") or text.ends_with(".asc")) }

// Any further space or star is part of the name. A line begins with a backslash if its name has
// escapes, which needn't be undone, since only other files' names have any.
fn parse_checksum_line(line: Str) -> (Str, Checksum)? {
  (digits, some(rest)) = line.trim_prefix("\\").trim_suffix("\r").cut(' ') else return none
  name = rest.strip_prefix(" ") else rest.trim_prefix("*")
  if name.is_empty() { return none }

  decoded = try codec.from_hex(digits)
  var checksum: Checksum = [0; 32]
  if decoded.size != checksum.size { return none }
  checksum.copy_from(decoded)
  (name.trim_prefix("./"), checksum)
}

pub fn has_every_tile(checksums: Checksums, layout: Layout) -> Bool {
  for number in 0..layout.tile_count() {
    if not checksums.has(layout.tile(number).file_name()) { return false }
  }

  true
}

// How many of the names bear on the answer, since a run either fetches them or is refused for them.
pub fn count_relevant(checksums: Checksums, layout: Layout) -> Int {
  checksums.count((name, _) => {
    kind = kind_of(name)
    kind.is_fetched() or kind.is_beyond(layout)
  })
}
