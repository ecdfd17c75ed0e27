// What the store says that it holds: where the map lies, and each tile's checksum.
import codec
import sha256
import ./ascii_grid { Frame }
import ./file_names { kind_of }
import ./layout { Layout, Tile }
import ./store { Store, Unavailable }
import ./survey { Survey, parse_survey }

pub type Checksum = [u8; 32]

// No file is read beyond a size that's ample for what it has to hold. The lowest 32-bit float, a
// common NODATA, takes 47 bytes when it's written out in full. SHA256SUMS may list other files too.
const max_header_bytes = 1 << 20
const max_bytes_per_cell = 64
const max_other_checksum_bytes = 16 << 20
const max_checksum_bytes_per_tile = 1024

// One version of one tile.
pub data Source { file_name: Text, checksum: Checksum, frame: Frame }

pub fn Source.matches(self, file: [u8]) -> Bool { sha256.sha256(file) == @checksum }

pub fn Source.max_bytes(self) -> Int {
  max_header_bytes + max_bytes_per_cell * @frame.shape.cell_count()
}

// Only map.json and the names that are like a tile's are here.
type Checksums = Map<Text, Checksum>

pub data Catalog { survey: Survey, checksums: Checksums }

// SHA256SUMS lists this tile, and map.json has no place for it.
pub data BeyondMap { file_name: Text }

pub fn Catalog.fetch(store: Store) -> Catalog {
  // No listed tile is left out, where the edge of the map would drain the water that it holds back.
  claim if succeeds {
    every name, _ in result.checksums { not kind_of(name).is_beyond(result.survey.layout()) }
  }

  var (survey, checksum) = fetch_survey(store, expected: none)
  checksums = fetch_checksums(store, survey.layout())

  // SHA256SUMS can't be judged without the map, so the map can only be checked afterward.
  if checksums.get("map.json") is some(listed) and listed != checksum {
    survey = fetch_survey(store, expected: listed).0
  }

  // This waits until both files are settled, since an earlier copy of either may have been garbled.
  beyond = checksums.keys().filter(name => kind_of(name).is_beyond(survey.layout()))
  if beyond.min_by(name => kind_of(name).reading_order()) is some(file_name) {
    fail BeyondMap { file_name }
  }

  Catalog { survey, checksums }
}

// Returns the survey, and the checksum of its file.
fn fetch_survey(store: Store, expected: Checksum?) -> (Survey, Checksum) {
  fetch_file(store, "map.json", max_header_bytes, file => {
    checksum = sha256.sha256(file)
    if expected is some(listed) and listed != checksum {
      fail Unavailable { reason: "it doesn't match its checksum" }
    }

    (parse_survey(file), checksum)
  })
}

// A list that lacks a tile may have broken off between lines. So it's only believed once no attempt
// has brought a longer one.
fn fetch_checksums(store: Store, layout: Layout) -> Checksums {
  max_bytes = layout.tile_count() * max_checksum_bytes_per_tile + max_other_checksum_bytes
  var longest: Checksums? = none
  fetch_file(store, "SHA256SUMS", max_bytes, file => {
    checksums = parse_checksums(file, layout)
    if has_every_tile(checksums, layout) { return checksums }
    if length(checksums, layout) >= (longest.map(kept => length(kept, layout)) else 0) {
      longest = checksums
    }

    fail Unavailable { reason: "it lacks a tile" }
  }) catch Unavailable(e) {
    longest else fail e
  }
}

// How many of its names bear on the answer.
fn length(checksums: Checksums, layout: Layout) -> Int {
  checksums.count((name, _) => {
    kind = kind_of(name)
    kind.is_fetched() or kind.is_beyond(layout)
  })
}

fn has_every_tile(checksums: Checksums, layout: Layout) -> Bool {
  for number in 0..layout.tile_count() {
    if not checksums.has(layout.tile(number).file_name()) { return false }
  }

  true
}

fn fetch_file<T: Owned>(
  store: Store,
  name: Str,
  max_bytes: Int,
  parse: fn([u8]) -> T fails Unavailable,
) -> T {
  store.fetch(name, max_bytes, file => parse(file)) catch Unavailable(e) {
    fail Unavailable { reason: "{name}: {e.reason}" }
  }
}

pub fn Catalog.source(self, tile: Tile) -> Source {
  file_name = tile.file_name()
  checksum = @checksums.get(file_name) else fail Unavailable { reason: "it isn't in SHA256SUMS" }
  Source { file_name, checksum, frame: @survey.frame(tile) }
}

// Reads what sha256sum prints: on each line a checksum, a space, a space or a star, and a name.
fn parse_checksums(file: [u8], layout: Layout) -> Checksums {
  var checksums: Checksums = Map()
  text = file.utf8_lossy()
  for index, line in text.lines() {
    if line.is_blank() { continue }
    (name, checksum) = parse_checksum_line(line)
      else fail Unavailable { reason: "line {index + 1} isn't a checksum and a name" }
    kind = kind_of(name)
    if kind is :other { continue }
    if checksums.get_or_insert(name, checksum) != checksum and kind.is_fetched() {
      fail Unavailable { reason: "line {index + 1} contradicts an earlier line about {name}" }
    }
  }

  // This file has no checksum of its own, and it still parses if it breaks off within a name.
  is_ended = text.ends_with("\n") or text.ends_with(".asc")
  if not is_ended and not has_every_tile(checksums, layout) {
    fail Unavailable { reason: "it's cut short" }
  }

  checksums
}

// Any further space or star is part of the name. A line begins with a backslash if its name has
// escapes, which needn't be undone, since only other files' names have any.
fn parse_checksum_line(line: Str) -> (Str, Checksum)? {
  (digits, some(rest)) = line.trim_prefix("\\").trim_suffix("\r").cut(' ') else return none
  name = rest.strip_prefix(" ") else rest.trim_prefix("*")
  if name.is_empty() { return none }

  decoded = try codec.from_hex(digits)
  var checksum: Checksum = [0; 32]
  if decoded.size != checksum.size { return none }
  checksum.copy_from(decoded)
  (name.trim_prefix("./"), checksum)
}
