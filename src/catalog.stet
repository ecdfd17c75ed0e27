// Fetches map.json and SHA256SUMS, which say what the store holds, and checks them against each
// other.
import sha256
import ./ascii_grid { Frame }
import ./checksums { Checksum, Checksums, count_relevant, has_every_tile, parse_checksums }
import ./file_names { kind_of }
import ./layout { Layout, Tile }
import ./store { Store, Unavailable }
import ./survey { Survey, parse_survey }

// No file is read beyond a size that's ample for what it has to hold. The lowest 32-bit float, a
// common NODATA, takes 47 bytes when it's written out in full. SHA256SUMS may list other files too.
const max_header_bytes = 1 << 20
const max_bytes_per_cell = 64
const max_other_checksum_bytes = 16 << 20
const max_checksum_bytes_per_tile = 1024

// One version of one tile.
pub data Source { file_name: Text, checksum: Checksum, frame: Frame }

pub fn Source.matches(self, file: [u8]) -> Bool { sha256.sha256(file) == @checksum }

pub fn Source.max_bytes(self) -> Int {
  max_header_bytes + max_bytes_per_cell * @frame.shape.cell_count()
}

pub data Catalog { survey: Survey, checksums: Checksums }

// SHA256SUMS lists this tile, and map.json has no place for it.
pub data BeyondMap { file_name: Text }

pub fn Catalog.fetch(store: Store) -> Catalog {
  // No listed tile is left out, where the edge of the map would drain the water that it holds back.
  claim if succeeds {
    every name, _ in result.checksums { not kind_of(name).is_beyond(result.survey.layout()) }
  }

  var (survey, checksum) = fetch_survey(store, expected: none)
  checksums = fetch_checksums(store, survey.layout())

  // SHA256SUMS can't be judged without the map, so the map can only be checked afterward.
  if checksums.get("map.json") is some(listed) and listed != checksum {
    survey = fetch_survey(store, expected: listed).0
  }

  // This waits until both files are settled, since an earlier copy of either may have been garbled.
  beyond = checksums.keys().filter(name => kind_of(name).is_beyond(survey.layout()))
  if beyond.min_by(name => kind_of(name).reading_order()) is some(file_name) {
    fail BeyondMap { file_name }
  }

  Catalog { survey, checksums }
}

// Returns the survey, and the checksum of its file.
fn fetch_survey(store: Store, expected: Checksum?) -> (Survey, Checksum) {
  fetch_file(store, "map.json", max_header_bytes, file => {
    checksum = sha256.sha256(file)
    if expected is some(listed) and listed != checksum {
      fail Unavailable { reason: "it doesn't match its checksum" }
    }

    (parse_survey(file), checksum)
  })
}

// A list that lacks a tile may have broken off between lines. So it's only believed once no attempt
// has brought a longer one.
fn fetch_checksums(store: Store, layout: Layout) -> Checksums {
  max_bytes = layout.tile_count() * max_checksum_bytes_per_tile + max_other_checksum_bytes
  var longest: Checksums? = none
  fetch_file(store, "SHA256SUMS", max_bytes, file => {
    checksums = parse_checksums(file, layout)
    if has_every_tile(checksums, layout) { return checksums }
    most_so_far = longest.map(kept => count_relevant(kept, layout)) else 0
    if count_relevant(checksums, layout) >= most_so_far { longest = checksums }

    fail Unavailable { reason: "it lacks a tile" }
  }) catch Unavailable(e) {
    longest else fail e
  }
}

fn fetch_file<T: Owned>(
  store: Store,
  name: Str,
  max_bytes: Int,
  parse: fn([u8]) -> T fails Unavailable,
) -> T {
  store.fetch(name, max_bytes, file => parse(file)) catch Unavailable(e) {
    fail Unavailable { reason: "{name}: {e.reason}" }
  }
}

pub fn Catalog.source(self, tile: Tile) -> Source {
  file_name = tile.file_name()
  checksum = @checksums.get(file_name) else fail Unavailable { reason: "it isn't in SHA256SUMS" }
  Source { file_name, checksum, frame: @survey.frame(tile) }
}
