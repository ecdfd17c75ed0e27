// A map.json that's too small for the store's tiles, or too large for a run.
import random
import server/scenarios { CommandResult, Peers, read_file }
import ../fixtures { Tiling }
import ../model { Extent, Recipe }
import ./harness {
  FakeStore, checksum_line, expect_certain_report, expect_whole_valley, files_in_out,
  list_in_folder, list_map_checksum, refusal_of, replace_in_folder, reply_once, run_drain,
  run_folder, stored, strip, thirds, valley, with_folder, with_store,
}

with scenarios
with Peers = FakeStore {}

// ## Tiles beyond the map

test "a tile beyond the map refuses the run, until map.json is enlarged" {
  with_folder(strip, () => {
    replace_in_folder("map.json", `"columns": 4`, `"columns": 2`)
    expect run_folder() == refusal_of("r0c1.asc")
    expect files_in_out().is_empty()

    replace_in_folder("map.json", `"columns": 2`, `"columns": 4`)
    run = run_folder()
    expect_certain_report(run, tiles: 2, ponds: 1, water_m3: "7")
  })
}

test "the tile that's named is the first by row number, and then by column number" {
  with_folder(strip, () => {
    list_in_folder(["r10c0.asc", "r2c10.asc", "*./r2c3.asc"])
    expect run_folder() == refusal_of("r2c3.asc")
  })
}

test "whatever size map.json gives, a listed tile is in the results or the run is refused" (
  recipe: Recipe,
  tiling: Tiling,
  rows: Extent,
  columns: Extent,
  seed: u16,
) {
  survey = fixtures.survey(recipe, tiling, :nothing)
  with_store(survey, tiling, () => {
    expect run_drain().exit_code == 0
    before = files_in_out()

    var rng = random.new(seed)
    listed = tiling.layout(recipe).tiles().filter(tile => tile.number == 0 or rng.below(4) > 0)
    var lines = listed.map(tile => {
      checksum_line(
        ["", "*", "./", "*./"][rng.below(4)] + tile.file_name(),
        stored(tile.file_name()),
      )
    })

    rng.shuffle(edit lines)
    Peers.files["SHA256SUMS"] = lines.join("")
    Peers.files["map.json"] = stored("map.json")
      .replace("\"rows\": {recipe.rows}", "\"rows\": {rows}")
      .replace("\"columns\": {recipe.columns}", "\"columns\": {columns}")

    run = run_drain("--attempts 1")
    outside = listed.filter(tile => tile.origin.row >= rows or tile.origin.column >= columns)
    if outside.first() is some(first) {
      expect run == refusal_of(first.file_name())
      expect files_in_out() == before
    } else {
      expect run.exit_code is 0 | 3
      expect listed.all(tile => read_file("out/depths/{tile.file_name()}") is not none)
    }
  })
}

test "a tile's number is judged by its value, however many digits it has" {
  with_folder(strip, () => {
    nines = "9".repeat(30)
    ascending = [
      "r0c02.asc",
      "r0c3.asc",
      "r0c{nines}.asc",
      "r001c0.asc",
      "r2c0.asc",
      "r{nines}c1.asc",
      "r1{nines}c0.asc",
    ]
    first = each(0..ascending.size)
    names = ascending[first..].reversed() + ["r00c0{"0".repeat(30)}1.asc"]
    list_in_folder(names)
    expect run_folder() == refusal_of(ascending[first])
  })
}

test "a copy that a later attempt makes good doesn't refuse the run" {
  with_store(valley, thirds, () => {
    list_map_checksum()
    if each(true, false) {
      reply_once("map.json", stored("map.json").replace(`"columns": 9`, `"columns": 3`))
    }

    garbled = stored("SHA256SUMS").replace("r0c0", "r0c7")
    reply_once("SHA256SUMS", garbled.first_bytes(garbled.size - each(0, 2, 75)))
    expect run_drain().exit_code == 0
    expect_whole_valley()
  })
}

test "a garbled map.json that has room for a tile doesn't save the run from being refused" {
  with_store(valley, thirds, () => {
    whole = stored("map.json")
    Peers.files["map.json"] = whole.replace(`"columns": 9`, `"columns": 6`)
    list_map_checksum()
    reply_once("map.json", whole)
    expect run_drain() == refusal_of("r0c2.asc")
  })
}

// ## Too many tiles

test "a map.json that's garbled into too many tiles is fetched again" {
  with_store(valley, thirds, () => {
    reply_once("map.json", stored("map.json").replace(`"columns": 9`, `"columns": 9000000`))
    expect run_drain().exit_code == 0
    expect_whole_valley()
  })
}

test "a map of more than a million tiles is invalid" {
  with_folder(strip, () => {
    expect run_folder().exit_code == 0
    before = files_in_out()

    (rows, columns) = each((1_000_000_000, 1_000_000_000), (301, 19_801))
    size = "\"rows\": {rows}, \"columns\": {columns}"
    replace_in_folder("map.json", `"rows": 3, "columns": 4`, size)
    expect run_folder() == CommandResult {
      exit_code: 1,
      stderr: "drain: can't read the store's map.json: it makes more than 1000000 tiles\n",
    }

    expect files_in_out() == before
  })
}
